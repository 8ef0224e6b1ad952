// What the page asks about, beside its findings.
import json
import random
import test_tabs { BrowserTab, css, wait }

import ./helpers {
  finding_rows, notices, open_page, paste_log, reading_rows, shown_time, temperatures, timing_rows,
  verdict,
}
import ./logs { climb, hourly_log }

with test_tabs

// High follows Low by an hour, and stalls at 700 degrees. At hour 5 it really read 500.
fn mistyped(at_hour_5: Int) -> Text {
  high = [100, 100, 200, 300, 400, at_hour_5, 600, 700, 700, 700, 1000, 1100, 1200]
  hourly_log(climb(100, 1300), high)
}

test "a wild reading is asked about, and still counts" {
  tab = open_page()
  paste_log(tab, mistyped(1500))
  expect verdict(tab)
    == "The heat took 1 h to climb from Low to High. No stall shows in the readable time."
  expect finding_rows(tab)[1].ends_with("1500°C at 5 h None seen")
  expect timing_rows(tab, 1200)[1] == "High ≈4 h 44 min −6 h 16 min at least 36 min"
  expect notices(tab) == [
    "Is this a slip? High's 1500°C at 5 h is far from the readings before and after. It still counts, and may have changed the delays and stalls, and the arrivals, lags and soaks too. To set it aside, put a question mark after it in the log.",
  ]
}

test "with the slip mended, there's no notice, and the stall shows" {
  tab = open_page()
  paste_log(tab, mistyped(500))
  expect notices(tab).is_empty() and verdict(tab).ends_with("High stalled.")
}

test "a reading beside a gap is asked about once that gap is no longer ash" {
  tab = open_page()
  paste_log(tab, mistyped(1500).replace("3,400,300\n4,500,400", "3,400\n4,500"))
  expect notices(tab).is_empty()
  tab.type("A gap is ash if it's longer than", "3 h")
  expect notices(tab)[0].contains("High's 1500°C at 5 h is")
}

test "a line that runs backward is named, and is read as it was written" {
  (times, in_order) = each(
    (["Day 1 22:00", "Day 1 23:00", "Day 1 00:10", "Day 2 01:40"], [2, 0, 1, 3]),
    (
      ["2027-10-31 01:20", "2027-10-31 01:50", "2027-10-31 01:10", "2027-10-31 01:40"],
      [2, 0, 3, 1],
    ),
  )
  var log = "Time,Firebox,Top"
  for i, time in times { log.add("\n{time},{500 + i},{400 + i}") }

  tab = open_page()
  paste_log(tab, log)
  tab.click("Pause")
  for i in in_order {
    expect shown_time(tab) == times[i] and temperatures(tab) == ["{500 + i}°C", "{400 + i}°C"]
    if i != in_order[3] { tab.click("Next reading") }
  }

  expect notices(tab) == [
    "Time runs backward at line 4 (“{times[2]}”). Times are taken as written, so check for a wrong day or a change of the clocks.",
  ]
}

test "a late entry sets the day of the times below it, and only it is named" {
  tab = open_page()
  paste_log(tab, "Time,A,B\nDay 2 08:00,900,800\nDay 1 10:00,200,100\n11:00,300,200")
  expect reading_rows(tab).has("Day 1 11:00 A 300°C")
  expect notices(tab) == [
    "Time runs backward at line 3 (“Day 1 10:00”). Times are taken as written, so check for a wrong day or a change of the clocks.",
  ]
}

// High follows Low by an hour, and the lines come in this order.
fn shuffled(hours: [Int]) -> Text {
  lines = hours.map(hour => "{hour},{20 + 100 * hour},{20 + 100 * max(hour - 1, 0)}")
  "Hours,Low,High\n{lines.join("\n")}"
}

test "a log that's newest first throughout has no notice" {
  tab = open_page()
  paste_log(tab, shuffled([8, 7, 6, 5, 4, 3, 2, 1, 0]))
  expect notices(tab).is_empty() and verdict(tab).starts_with("The heat took 1 h to climb")
}

test "the first five lines that run backward are named, and the rest are counted" {
  tab = open_page()
  paste_log(tab, shuffled([0, 8, 7, 6, 5, 4, 3, 2, 1]))
  expect verdict(tab).starts_with("The heat took 1 h to climb")
  expect notices(tab)
    .join("")
    .starts_with(
      "Time runs backward at line 4 (“7”), line 5 (“6”), line 6 (“5”), line 7 (“4”), line 8 (“3”) and 2 more."
    )
}

// Saves a log as another tab would, which is quicker than pasting it.
fn show(tab: BrowserTab, log: Text, scale: Str = "celsius") {
  tab.store(:local, "log", "\{\"text\":{json.encode(log)},\"scale\":\"{scale}\"}")
  wait(400ms)
  expect tab.count(css(".unread-log")) == 0
}

// Of all the `names`, the page has to give the first five that are `doubted`, and count the rest.
fn expect_named(tab: BrowserTab, names: [Text], doubted: [Text]) {
  shown = notices(tab)
  expect shown.size == min(doubted.size, 1)
  notice = shown.join("").replace(",", "")
  expect names.filter(name => notice.contains(name)) == doubted.first_items(5)
  expect notice.contains(" more") == (doubted.size > 5)
  expect doubted.size <= 5 or notice.contains(" and {doubted.size - 5} more")
}

test "in any log, in either scale, just the wild readings are named" {
  set_time_limit(3m)
  (scale, symbol, far) = each(("celsius", "°C", 300), ("fahrenheit", "°F", 540))
  var rng = random.new(far)
  tab = open_page()
  tab.set_reduced_motion(true)
  for size in 3..33 {
    var log = "Minutes,A,B", minute = 0, readings = List<(Text, Int, Int)>()
    for _ in 0..size {
      minute += [1, 60, 60, 60, 120, 121][rng.below(6)]
      log.add("\n{minute}")
      for section in ["A", "B"] {
        log.add(",")
        if rng.below(8) == 0 { continue }
        degrees = [20, 20, 20 + far, 21 + far, 1500][rng.below(5)]
        log.add("{degrees}")
        readings.push((section, minute, degrees))
      }
    }

    var names = List<Text>(), wild = List<Text>()
    for (section, at, degrees) in readings {
      name = "{section}'s {degrees}{symbol} at minute {at} "
      names.push(name)
      near = readings.filter(other => other.0 == section and (other.1 - at).abs() <= 120)
      (_, _, before) = near.last_where(other => other.1 < at) else continue
      (_, _, after) = near.first_where(other => other.1 > at) else continue
      if degrees > max(before, after) + far or degrees < min(before, after) - far {
        wild.push(name)
      }
    }

    show(tab, log, scale)
    expect_named(tab, names, wild)
  }
}

test "in any log, whatever lies between its lines, just those that run backward are named" {
  set_time_limit(3m)
  var rng = random.new(1)
  tab = open_page()
  tab.set_reduced_motion(true)
  for size in 2..32 {
    var minutes = List.filled_by(size, i => 10 + i)
    rng.shuffle(edit minutes)
    if size % 5 == 0 { minutes.sort() }
    is_newest_first = size % 5 == 2
    if is_newest_first { minutes.sort_by(minute => -minute) }

    var lines: List<Text> = ["Time,A,B,Notes"], last_read = 0
    var names = List<Text>(), backward = List<Text>()
    for i, minute in minutes {
      if rng.below(4) == 0 { lines.push(["", "# Aside", ",,,"][rng.below(3)]) }
      kind = if i == 0 { 0 } else { rng.below(5) }
      lines.push("day 2 9:{minute} PM,{["50,40", "50", "-,40", ",,Rain", "-,?"][kind]}")
      name = "line {lines.size} (“day 2 9:{minute} PM”)"
      names.push(name)
      if minute < last_read and not is_newest_first { backward.push(name) }
      if kind < 3 { last_read = minute }
    }

    show(tab, lines.join("\n"))
    expect_named(tab, names, backward)
  }
}

test "both notices fit a phone, even with a long name" {
  tab = open_page()
  tab.resize(320, 700)
  show(tab, "{mistyped(1500)}\n0.5,150".replace("High", "Chamber".repeat(9)))
  expect notices(tab).size == 2 and not tab.overflows_horizontally(css(".verdict + .notice"))
  expect not tab.overflows_horizontally(css("html"))
}

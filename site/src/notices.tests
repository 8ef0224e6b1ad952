// What the page asks about, beside its findings.
import json
import random
import test_tabs { BrowserTab, css, wait }

import ./helpers { climb, hourly_log, open_page, paste_log }

with test_tabs

fn notices(tab: BrowserTab) -> List<Text> { tab.texts(css(".notice")) }
fn verdict(tab: BrowserTab) -> Text { tab.texts(css(".verdict"))[0] }

// High follows Low by an hour, and stalls at 700 degrees. At hour 5 it really read 500.
fn mistyped(at_hour_5: Int) -> Text {
  high = [100, 100, 200, 300, 400, at_hour_5, 600, 700, 700, 700, 1000, 1100, 1200]
  hourly_log(climb(100, 1300), high)
}

test "a wild reading is asked about, and still counts" {
  tab = open_page()
  paste_log(tab, mistyped(1500))
  expect verdict(tab)
    == "The heat took 1 h to climb from Low to High. No stall shows in the readable time."
  expect tab.texts(css(".findings tbody tr"))[1].ends_with("1500°C at 5 h None seen")
  expect notices(tab) == [
    "Is this a slip? High's 1500°C at 5 h is far from the readings before and after. It still counts, and may have changed the delays and stalls.",
  ]
}

test "with the slip mended, there's no notice, and the stall shows" {
  tab = open_page()
  paste_log(tab, mistyped(500))
  expect notices(tab).is_empty() and verdict(tab).ends_with("High stalled.")
}

test "a reading beside a gap is asked about once that gap is no longer ash" {
  tab = open_page()
  paste_log(tab, mistyped(1500).replace("3,400,300\n4,500,400", "3,400\n4,500"))
  expect notices(tab).is_empty()
  tab.type("A gap is ash if it's longer than", "3 h")
  expect notices(tab)[0].contains("High's 1500°C at 5 h is")
}

// Saves a log as another tab would, which is quicker than pasting it.
fn show(tab: BrowserTab, log: Text, scale: Str = "celsius") {
  tab.store(:local, "log", "\{\"text\":{json.encode(log)},\"scale\":\"{scale}\"}")
  wait(400ms)
  expect tab.count(css(".unread-log")) == 0
}

// Of all the `names`, the page has to give the first five that are `doubted`, and count the rest.
fn expect_named(tab: BrowserTab, names: [Text], doubted: [Text]) {
  shown = notices(tab)
  expect shown.size == min(doubted.size, 1)
  notice = shown.join("").replace(",", "")
  expect names.filter(name => notice.contains(name)) == doubted.first_items(5)
  expect notice.contains(" more") == (doubted.size > 5)
  expect doubted.size <= 5 or notice.contains(" and {doubted.size - 5} more")
}

test "in any log, in either scale, just the wild readings are named" {
  set_time_limit(3m)
  (scale, symbol, far) = each(("celsius", "°C", 300), ("fahrenheit", "°F", 540))
  var rng = random.new(far)
  tab = open_page()
  tab.set_reduced_motion(true)
  for size in 3..33 {
    var log = "Minutes,A,B", minute = 0, readings = List<(Text, Int, Int)>()
    for _ in 0..size {
      minute += [1, 60, 60, 60, 120, 121][rng.below(6)]
      log.add("\n{minute}")
      for section in ["A", "B"] {
        log.add(",")
        if rng.below(8) == 0 { continue }
        degrees = [20, 20, 20 + far, 21 + far, 1500][rng.below(5)]
        log.add("{degrees}")
        readings.push((section, minute, degrees))
      }
    }

    var names = List<Text>(), wild = List<Text>()
    for (section, at, degrees) in readings {
      name = "{section}'s {degrees}{symbol} at minute {at} "
      names.push(name)
      near = readings.filter(other => other.0 == section and (other.1 - at).abs() <= 120)
      (_, _, before) = near.last_where(other => other.1 < at) else continue
      (_, _, after) = near.first_where(other => other.1 > at) else continue
      if degrees > max(before, after) + far or degrees < min(before, after) - far {
        wild.push(name)
      }
    }

    show(tab, log, scale)
    expect_named(tab, names, wild)
  }
}

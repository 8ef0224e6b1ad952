import test_tabs { BrowserTab, css, wait }

import ./helpers { add_milestone, open_page, paste_log, temperatures, timing_rows }
import ./logs { falling_behind, hourly_log, too_short, top_unread }

with test_tabs

fn climbs(tab: BrowserTab) -> List<Text> { tab.texts(css(".whole-climb")) }

fn lags_at(tab: BrowserTab, milestone: Int) -> List<Text> {
  tab.texts(css("#milestone-{milestone} tbody tr > :nth-child(3)"))
}

test "each section has an arrival, a lag and a soak at each milestone, wherever the lever is" {
  tab = open_page()
  paste_log(tab, falling_behind())
  for pull in ["0", "100"] {
    tab.type("Delay removed", pull)
    expect timing_rows(tab, 600)
      == ["Firebox ≈2 h 30 min — at least 11 h 30 min", "Top ≈3 h 30 min +1 h at least 10 h 30 min"]
    expect timing_rows(tab, 1000)
      == ["Firebox ≈4 h 30 min — 7 h 40 min", "Top ≈8 h 30 min +4 h 4 h 40 min"]
    expect timing_rows(tab, 1200) == ["Firebox 6 h — 4 h 30 min", "Top 10 h +4 h 1 h 30 min"]
    expect climbs(tab) == ["Whole climb: 1 h", "Whole climb: 4 h", "Whole climb: 4 h"]
  }
}

test "a milestone may be passed from the start, or never seen, and changes no finding" {
  tab = open_page()
  paste_log(tab, falling_behind())
  findings = tab.texts(css(".verdict, .findings tbody tr"))
  expect findings[0] == "The heat took 4 h to climb from Firebox to Top. Top stalled."
  add_milestone(tab, "1261")
  expect timing_rows(tab, 1261) == ["Firebox Not seen", "Top Not seen"]
  tab.click("Remove 600°C")
  add_milestone(tab, "100")
  expect timing_rows(tab, 100) == [
    "Firebox by 0 min — at least 14 h",
    "Top by 0 min No lag given Its arrival is untimed at least 14 h",
  ]

  expect tab.texts(css(".timings h3")) == ["100°C", "1000°C", "1200°C", "1261°C"]
  expect tab.texts(css(".verdict, .findings tbody tr")) == findings
}

test "the table follows the long gap" {
  tab = open_page()
  paste_log(tab, top_unread())
  expect timing_rows(tab, 1000)[1]
    == "Top by 10 h No lag given Its arrival is untimed at least 3 h 10 min"
  expect timing_rows(tab, 600)[1] == "Top ≈3 h 30 min +1 h at least 7 h 30 min"
  tab.type("A gap is ash if it's longer than", "3 h")
  expect timing_rows(tab, 1000)[1] == "Top ≈8 h 48 min +4 h 18 min 4 h 22 min"
}

test "a lag that shares too little as logged is declined, with the reason" {
  tab = open_page()
  paste_log(tab, "Hours,Firebox,Top\n0,500,300\n1,700,500\n2,900,700")
  expect timing_rows(tab, 600)[1]
    == "Top ≈1 h 30 min No lag given Only 2 h 1 min shared as logged, of the 3 h needed at least 30 min"
}

test "a lag that shares too little after sliding is declined, with the reason" {
  tab = open_page()
  paste_log(tab, too_short)
  expect timing_rows(tab, 600) == [
    "Firebox ≈30 min — at least 2 h 30 min",
    "Top ≈1 h 30 min No lag given Only 2 h 1 min shared after sliding, of the 3 h needed at least 1 h 30 min",
  ]
}

test "a section that arrived first has a negative lag, and none if the one below never came" {
  tab = open_page()
  paste_log(tab, hourly_log([100, 300, 500, 700, 900], [300, 500, 700, 900, 1100]))
  expect lags_at(tab, 600) == ["—", "−1 h"] and climbs(tab)[0] == "Whole climb: −1 h"
  expect lags_at(tab, 1000).last() == "No lag given No arrival seen below"
}

test "the samples' lags add up to a whole climb, unless ash hid an arrival" {
  tab = open_page()
  expect lags_at(tab, 1000)
    == ["—", "+2 h 44 min", "+3 h 35 min", "+6 h 12 min", "+1 h 30 min", "+3 h 37 min"]
  expect climbs(tab)[..2] == ["No whole climb without every lag", "Whole climb: 17 h 38 min"]
  expect timing_rows(tab, 600)[2].starts_with("Chamber 2 by Fri 19:49 ")
  expect lags_at(tab, 600)[2..4]
    == ["No lag given Its arrival is untimed", "No lag given The arrival below is untimed"]
  tab.type("Firing", "A short-handed firing (a made-up sample)")
  expect timing_rows(tab, 1800)[3].starts_with("Flue by Day 2 09:30 ")
}

test "choosing an arrival shows that section at that minute, even with the lever pulled" {
  tab = open_page()
  paste_log(tab, falling_behind())
  tab.type("Delay removed", "100")
  tab.press_in("Show Top reaching 1000°C, ≈8 h 30 min", "enter")
  wait(400ms)
  expect temperatures(tab)[1] == "≈1000°C"
  expect tab.texts(css(".gauge small"))[1] == "estimate, 8 h 30 min"
  expect tab.bounding_box(css("#dragon")).y > -1.0
}

// Twelve sections over three weeks, with dates. The sixth goes unread as it passes 600 degrees.
fn long_kiln() -> Text {
  var log = "Time,{List.filled_by(12, i => "Chamber {i + 1}").join(",")}"
  for hour in 0..504 by 2 {
    log.add("\n2027-05-{10 + hour / 24} {(hour % 24).zero_pad(2)}:00")
    for section in 0..12 {
      degrees = (5 * hour - 59 * section).clamp(20, 1300 - 10 * section)
      log.add(if section == 5 and 550 < degrees < 650 { "," } else { ",{degrees}" })
    }
  }

  log
}

test "twelve sections and four milestones fit a phone" {
  set_time_limit(2m)
  tab = open_page()
  tab.resize(360, 800)
  paste_log(tab, long_kiln())
  tab.click("Pause")
  add_milestone(tab, "1201")
  tab.type("Line up by", "600°C")
  tab.type("Delay removed", "100")
  wait(400ms)
  expect tab.count(css(".timings tbody tr")) == 48
  expect not tab.overflows_horizontally(css("html"))
  for milestone in [600, 1000, 1200, 1201] {
    box = tab.bounding_box(css("#milestone-{milestone} table"))
    expect box.x + box.width <= 360.0
  }

  // A date isn't broken across lines.
  expect tab.bounding_box("Show Chamber 2 reaching 600°C, ≈2027-05-15 11:48").height < 30.0
}

import test_tabs { BrowserTab, css }

import ./helpers { finding_rows, open_page, paste_log, temperatures, verdict }
import ./logs { climb, hourly_log, lingering, sealed, staircase, stalling }

with test_tabs

test "each section's delay is listed, and they add up to the whole climb" {
  tab = open_page()
  paste_log(tab, staircase)
  expect finding_rows(tab) == [
    "Low — The fire starts here 700°C at Day 1 06:00 None seen",
    "Mid +1 h 6 h 1 min compared 700°C at Day 1 07:00 None seen",
    "Top +2 h 6 h 1 min compared 700°C at Day 1 09:00 None seen",
  ]

  expect verdict(tab)
    == "The heat took 3 h to climb from Low to Top. No stall shows in the readable time."
}

test "the sample's stall is named, and covers the hours that it spent near 800 degrees" {
  tab = open_page()
  expect verdict(tab).ends_with("from Firebox to Chamber 5. Chamber 3 stalled.")
  expect finding_rows(tab)[3].contains("19:00 5 h ")
    and finding_rows(tab)[3].contains("from Sat 00:")
}

test "a flue that was read for an hour and a half gets no delay" {
  tab = open_page()
  tab.type("Firing", "A short-handed firing (a made-up sample)")
  expect finding_rows(tab)[3]
    == "Flue No delay given Only 1 h 31 min shared, of the 3 h needed 1902°F at Day 2 11:00 Can't tell"
  expect verdict(tab).starts_with("The log doesn't show how long the heat took to reach Flue.")
  expect tab.count(css(".caption")) == 0
  tab.type("Delay removed", "100")
  expect tab.is_visible(
    "Slid to match Mouth, whose times these are. The unknown delay to Flue is left in."
  )
}

test "a stricter gap turns the hours between readings to ash, and takes the delays away" {
  tab = open_page()
  paste_log(tab, staircase)
  tab.type("Time", "270")
  expect temperatures(tab) == ["≈550°C", "≈450°C", "≈250°C"]
  tab.type("A gap is ash if it's longer than", "30 min")
  expect temperatures(tab) == ["Ash", "Ash", "Ash"]
  expect finding_rows(tab)[1].starts_with("Mid No delay given Only 6 min shared")
  expect verdict(tab).ends_with("to reach Mid or Top. Stalls can't be judged.")
}

test "a section that heated first is said to be ahead" {
  tab = open_page()
  paste_log(tab, "Hours,A,B\n0,,100\n1,100,200\n3,300,400\n5,500,600\n6,600")
  expect verdict(tab).starts_with("B ran 1 h ahead of A.")
    and finding_rows(tab)[1].starts_with("B −1 h ")
}

test "a section that was never read is listed as such" {
  tab = open_page()
  paste_log(tab, "Hours,A,B\n0,,100\n1,,200")
  expect finding_rows(tab)[0] == "A — The fire starts here Never read Can't tell"
}

test "a stall runs from 20 degrees short of its plateau until the ash begins" {
  tab = open_page()
  paste_log(tab, stalling)
  expect finding_rows(tab)[1] == "B +1 h 5 h 1 min compared 410°C at 9 h 2 h 12 min from 3 h 48 min"
}

test "a kiln that's sealed and cools has no stall" {
  tab = open_page()
  paste_log(tab, sealed())
  expect finding_rows(tab) == [
    "Low — The fire starts here 1100°C at 8 h None seen",
    "High +2 h 6 h 1 min compared 900°C at 8 h None seen",
  ]

  expect verdict(tab).ends_with("No stall shows in the readable time.")
}

test "a firebox that cools while the chamber above is stoked on hasn't stalled" {
  tab = open_page()
  paste_log(tab, hourly_log(climb(300, 900) + [850, 800, 750, 700, 650, 600], climb(100, 1300)))
  expect finding_rows(tab) == [
    "Low — The fire starts here 900°C at 6 h None seen",
    "High +2 h 6 h 1 min compared 1300°C at 12 h None seen",
  ]

  expect verdict(tab).ends_with("No stall shows in the readable time.")
}

test "a stall ends at the last reading that's within 20°C of the peak" {
  (at_hour_9, length) = each((680, "3 h 17 min"), (679, "2 h 17 min"))
  tab = open_page()
  paste_log(tab, lingering(at_hour_9))
  expect finding_rows(tab)[1]
    == "High +1 h 5 h 1 min compared 700°C at 6 h {length} from 5 h 43 min"
  expect verdict(tab).ends_with(". High stalled.")
}

test "in Fahrenheit, a stall ends at the last reading that's within 36°F of the peak" {
  (at_hour_9, length) = each((1256, "3 h 17 min"), (1255, "2 h 17 min"))
  high = climb(212, 1292, step: 180) + [1283, 1274, at_hour_9, 1112, 932]
  tab = open_page()
  tab.click("Paste your log")
  tab.paste("Readings", hourly_log(climb(392, 2372, step: 180), high))
  tab.type("Temperature scale", "°F")
  tab.click("Light the kiln")
  expect finding_rows(tab)[1]
    == "High +1 h 5 h 1 min compared 1292°F at 6 h {length} from 5 h 43 min"
}

test "a section that sags and recovers has stalled" {
  tab = open_page()
  paste_log(tab, hourly_log(climb(200, 1300), climb(100, 600) + [550, 500, 600, 1000, 1100, 1200]))
  expect finding_rows(tab)[1] == "High +1 h 10 h 1 min compared 1200°C at 11 h 3 h from 4 h 12 min"
}

test "a plateau beside a slow neighbor is a stall, though the climb up to it was quick" {
  tab = open_page()
  low = climb(200, 700) + [730, 760, 790, 820, 990, 1090, 1190]
  paste_log(tab, hourly_log(low, climb(100, 800) + [800, 800, 800, 990, 1090]))
  expect finding_rows(tab)[1] == "High +1 h 11 h 1 min compared 1090°C at 12 h 3 h from 7 h"
}

test "a delay is the best slide of all, even if the curves fit nearly as well unslid" {
  tab = open_page()
  low_rows = "0,100,100\n60,250\n80,200\n160,400\n190,550,450\n210,700\n250,650\n340,750"
  paste_log(tab, "Minutes,Low,High\n{low_rows}\n30,,250\n70,,350\n280,,550\n400,,750\n450,,800")
  expect verdict(tab).starts_with("The heat took 1 h 7 min to climb from Low to High.")
}

test "a section that stuck too early to be timed isn't cleared of a stall" {
  tab = open_page()
  paste_log(tab, "Hours,A,B,C\n0,200,100,20\n2,400,300,200\n4,600,500,199\n6,800,700,198")
  expect finding_rows(tab)[2].ends_with("Can't tell")
  expect verdict(tab).ends_with("No stall shows in the readable time, but C can't be judged.")
}

test "the delay is the same in clock times, minutes and hours" {
  (heading, first, step, ending) = each(
    ("Time", 14, 1, ":00"),
    ("Minutes", 0, 60, ""),
    ("Time (min)", 0, 60, ""),
    ("Hours", 0, 1, ""),
  )
  var log = "{heading},Firebox,Top"
  for i, top in [20] + climb(20, 720) {
    log.add("\n{first + i * step}{ending},{20 + 100 * i},{top}")
  }

  tab = open_page()
  paste_log(tab, log)
  expect verdict(tab).starts_with("The heat took 1 h to climb from Firebox to Top.")
}

const stoking_cycle = [1100, 1140, 1180, 1220, 1180, 1140]

test "a log of nothing but stoking cycles can't tell one cycle from the next" {
  low = List.filled_by(25, hour => stoking_cycle[hour % 6])
  high = List.filled_by(25, hour => stoking_cycle[(hour + 2) % 6])
  tab = open_page()
  paste_log(tab, hourly_log(low, high))
  expect verdict(tab)
    == "The log doesn't show how long the heat took to reach High. Stalls can't be judged."
  expect finding_rows(tab)[1]
    .starts_with("High No delay given 19 h 1 min shared, but no slide clearly fits best")
}

test "a climb before the stoking cycles settles their delay" {
  low = climb(100, 1000) + List.filled_by(25, hour => stoking_cycle[hour % 6])
  tab = open_page()
  paste_log(tab, hourly_log(low, List.filled(4, 100) + low))
  expect verdict(tab).starts_with("The heat took 4 h to climb from Low to High.")
}

test "sections that heat in step have a delay of nothing, which leaves the lever locked" {
  tab = open_page()
  paste_log(tab, hourly_log(climb(100, 700), climb(100, 700)).replace("Low,High", "Firebox,Top"))
  expect verdict(tab) == "Top heated in step with Firebox. No stall shows in the readable time."
  expect finding_rows(tab)[1].starts_with("Top 0 min ")
  expect tab.is_disabled("No delay to remove") and tab.is_disabled("Delay removed")
}

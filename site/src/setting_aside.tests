// Readings that the crew has put a question mark after.
import test_tabs { BrowserTab, css, wait }

import ./canvases { chamber_looks }
import ./helpers {
  add_milestone, finding_rows, notices, open_log, open_page, paste_log, reading_rows, shown_time,
  temperatures, timing_rows, verdict,
}
import ./logs { falling_behind }

with test_tabs

fn top_gauge(tab: BrowserTab, minute: Int) -> Text {
  tab.type("Time", "{minute}")
  "{temperatures(tab)[1]} {tab.texts(css(".gauge small"))[1]}"
}

// The list draws just the rows in view, so this asks how many it has, less its headings.
fn listed_count(tab: BrowserTab) -> Int? {
  (try (try tab.attribute(css(".readings table"), "aria-rowcount")).to_int()) - 1
}

test "one slip blames the wrong section" {
  tab = open_log(falling_behind(top: [(5, "1700")]))
  expect verdict(tab) == "The heat took 1 h to climb from Firebox to Top. Firebox stalled."
  expect notices(tab)[0].starts_with("Is this a slip? Top's 1700°C at 5 h is far")
}

test "set aside, it counts for nothing, whatever its value" {
  tab = open_log(falling_behind(top: [(5, each("1700?", "70?"))]))
  expect verdict(tab) == "The heat took 4 h to climb from Firebox to Top. Top stalled."
  expect finding_rows(tab)[1].ends_with("1260°C at 11 h 3 h from 4 h") and notices(tab).is_empty()
  expect timing_rows(tab, 1200)[1] == "Top 10 h +4 h 1 h 30 min"
}

test "the curve runs straight between the counted readings" {
  tab = open_log(falling_behind(firebox: [(6, "1200?")]))
  tab.type("Time", "330")
  expect temperatures(tab)[0] == "≈1140°C"
  expect timing_rows(tab, 1200)
    == ["Firebox ≈6 h 15 min — 4 h 15 min", "Top 10 h +3 h 45 min 1 h 30 min"]
}

test "a set-aside reading is no peak" {
  tab = open_log(falling_behind(top: [(11, "1260°C?")]))
  expect finding_rows(tab)[1].contains("1200°C at 10 h")
  expect timing_rows(tab, 1200)[1] == "Top 10 h +4 h 0 min"
}

test "an arrival at its minute is an estimate" {
  tab = open_log(falling_behind(top: [(9, "1100 ?")]))
  add_milestone(tab, "1050")
  expect timing_rows(tab, 1050)[1].starts_with("Top ≈9 h +")
}

test "a curve ends at its last counted reading" {
  tab = open_log(falling_behind(top: [(14, "900?")]))
  expect timing_rows(tab, 1000)[1].ends_with("at least 4 h 30 min")
  expect top_gauge(tab, 839) == "Ash unread, 13 h 59 min"
  expect top_gauge(tab, 840) == "900°C? set aside, 14 h" and chamber_looks(tab, 2)[1] == "ash"
}

test "set-aside readings don't bridge a long gap" {
  tab = open_log(falling_behind(top: [(8, "900?"), (9, "1100?")]))
  expect top_gauge(tab, 480) == "900°C? set aside, 8 h"
  tab.type("Time", "510")
  expect temperatures(tab)[1] == "Ash"
  expect timing_rows(tab, 1000)[1]
    == "Top by 10 h No lag given Its arrival is untimed at least 3 h 10 min"
  tab.type("A gap is ash if it's longer than", "3 h")
  expect temperatures(tab)[1] == "≈950°C"
  expect timing_rows(tab, 1000)[1] == "Top ≈8 h 48 min +4 h 18 min 4 h 22 min"
}

test "a question mark excuses nothing else" {
  (log, problem) = each(
    (falling_behind(top: [(5, "700??")]), "Line 7: “700??” isn't a kiln temperature in °C."),
    (falling_behind(top: [(5, "?700")]), "Line 7: “?700” isn't a kiln temperature in °C."),
    (falling_behind(top: [(5, "hot?")]), "Line 7: “hot?” isn't a kiln temperature in °C."),
    (falling_behind(top: [(5, "7000?")]), "Line 7: “7000?” isn't a kiln temperature in °C."),
    ("{falling_behind()}\n5,,710?", "Line 17: Top already has a reading at this minute."),
  )

  tab = open_page()
  paste_log(tab, log)
  expect tab.texts(css(".problems p")) == [problem]
}

test "it's still shown, while its chamber glows as the curve does, even after a reload" {
  tab = open_log(falling_behind(top: [(5, "1700?")]))
  if each(false, true) { tab.reload() }
  expect top_gauge(tab, 299) == "≈700°C estimate, 4 h 59 min"
  expect top_gauge(tab, 301) == "≈700°C estimate, 5 h 1 min"
  expect top_gauge(tab, 300) == "1700°C? set aside, 5 h" and chamber_looks(tab, 2)[1] == "red"
  expect listed_count(tab) == 30
  tab.type(css(".readings input[type=search]"), "set aside")
  expect reading_rows(tab) == ["5 h Top 1700°C? set aside"]
  tab.click("Edit your log")
  expect tab.value("Readings") == falling_behind(top: [(5, "1700?")])
}

test "a lone question mark is still no reading" {
  expect listed_count(open_log(falling_behind(top: [(5, "?")]))) == 29
}

test "the arrows stop at it, even in a section with nothing counted" {
  tab = open_log("Hours;Firebox;Top\n0;100\n1;;812,5 ?\n2;300")
  tab.click("Next reading")
  expect shown_time(tab) == "1 h" and temperatures(tab) == ["≈200°C", "812,5°C?"]
  expect finding_rows(tab)[1].contains("None counted")
  expect reading_rows(tab)
    == ["0 min Firebox 100°C", "1 h Top 812,5°C? set aside", "2 h Firebox 300°C"]
}

test "the notice names only what's counted, and it and the editor say how to set that aside" {
  tab = open_log(falling_behind(top: [(5, "1650?"), (6, "1700")]))
  expect notices(tab) == [
    "Is this a slip? Top's 1700°C at 6 h is far from the readings before and after. It still counts, and may have changed the delays and stalls, and the arrivals, lags and soaks too. To set it aside, put a question mark after it in the log.",
  ]
  tab.click("Edit your log")
  expect tab.has_text(
    css("dialog"),
    "To set a doubtful reading aside, put a question mark after it",
  )
}

test "its question mark isn't cut off in a phone's list" {
  tab = open_log(falling_behind(top: [(0, "1812.125?")]))
  tab.resize(360, 700)
  expect reading_rows(tab)[1] == "0 min Top 1812.125°C? set aside"
  quoted = tab.bounding_box(css(".readings td small"))
  expect quoted.x + quoted.width <= 360.0
}

import test_tabs { becomes_true, css, wait }

import ./helpers { add_milestone, open_page, temperatures, timing_rows, verdict }

with test_tabs

// Twelve sections, read every 11 minutes for 31 days. Each repeats the one below, 55 minutes later.
fn largest_log() -> Text {
  var log = "Minutes,A,B,C,D,E,F,G,H,I,J,K,L"
  for minute in 0..44_640 by 11 {
    log.add("\n{minute}")
    for section in 0..12 {
      log.add(",{(F64(minute - section * 55 + 900) / 35.0).to_fixed(1)}")
    }
  }

  log
}

test "the largest log is replayed and timed" {
  set_time_limit(5m)
  tab = open_page()
  tab.add_file("month.csv", "text/csv", largest_log().bytes)
  tab.click("Paste your log")
  tab.drop_files(css("form"), ["month.csv"])
  expect becomes_true(10s, () => not tab.value("Readings").is_empty())
  tab.click("Light the kiln")
  tab.click("Pull the lever")
  wait(3s)
  expect verdict(tab).starts_with("The heat took 10 h 5 min to climb from A to L.")
  add_milestone(tab, "900")
  tab.type("Line up by", "900°C")
  expect timing_rows(tab, 900)[11] == "L ≈minute 31205 +55 min at least 223 h 53 min"
  tab.click("Show L reaching 900°C, ≈minute 31205")
  expect temperatures(tab) == List.filled(12, "≈900°C")
}

test "random clicking and typing breaks nothing" {
  set_time_limit(5m)
  open_page().run_random_steps(60)
}

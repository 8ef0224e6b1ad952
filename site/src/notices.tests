// What the page asks about, beside its findings.
import test_tabs { BrowserTab, css }

import ./helpers { climb, hourly_log, open_page, paste_log }

with test_tabs

fn notices(tab: BrowserTab) -> List<Text> { tab.texts(css(".notice")) }
fn verdict(tab: BrowserTab) -> Text { tab.texts(css(".verdict"))[0] }

// High follows Low by an hour, and stalls at 700 degrees. At hour 5 it really read 500.
fn mistyped(at_hour_5: Int) -> Text {
  high = [100, 100, 200, 300, 400, at_hour_5, 600, 700, 700, 700, 1000, 1100, 1200]
  hourly_log(climb(100, 1300), high)
}

test "a wild reading is asked about, and still counts" {
  tab = open_page()
  paste_log(tab, mistyped(1500))
  expect verdict(tab)
    == "The heat took 1 h to climb from Low to High. No stall shows in the readable time."
  expect tab.texts(css(".findings tbody tr"))[1].ends_with("1500°C at 5 h None seen")
  expect notices(tab) == [
    "Is this a slip? High's 1500°C at 5 h is far from the readings before and after. It still counts, and may have changed the delays and stalls.",
  ]
}

test "with the slip mended, there's no notice, and the stall shows" {
  tab = open_page()
  paste_log(tab, mistyped(500))
  expect notices(tab).is_empty() and verdict(tab).ends_with("High stalled.")
}

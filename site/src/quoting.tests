// Wherever the page quotes a reading, it can be read whole.
import test_tabs { BrowserTab, css, wait }

import ./helpers { fits_across, open_page, paste_log, temperatures }

with test_tabs

fn open_at(log: Str, width: Int) -> BrowserTab {
  tab = open_page()
  tab.set_reduced_motion(true)
  tab.resize(width, 800)
  paste_log(tab, log)
  tab.click("Pause")
  wait(400ms)
  tab
}

test "readings with many decimals aren't printed over each other in the gauges" {
  cells = "1037.777778,982.2222222,926.6666667,871.1111111,815.5555556,704.4444444"
  tab = open_at("Hours,A,B,C,D,E,F\n0,20,20,20,20,20,20\n1,{cells}", each(1280, 360))
  tab.type("Time", "60")
  expect temperatures(tab) == cells.split(',').map(cell => "{cell}°C")
  expect not tab.overflows_horizontally(css(".gauge strong"))
  expect not tab.overflows_horizontally(css("html"))

  // Each is on one line, so that its last figures can't pass for a reading.
  expect tab.bounding_boxes(css(".gauge strong")).all(box => box.height < 30.0)
}

test "a narrow phone's list doesn't cut off the readings of a log with dates" {
  tab = open_at("Time,Firebox,Top\n2027-05-14 5:00,1200,1100\n2027-05-14 6:00,1260,1150", 320)
  expect fits_across(tab, ".readings tbody td:last-child", ".readings")
}

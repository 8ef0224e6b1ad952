import test_tabs { BrowserTab, css, wait }

import ./helpers { open_page, paste_log, reading_rows, temperatures }
import ./logs { staircase }

with test_tabs

test "every reading is listed as it was written, in order of time" {
  tab = open_page()
  paste_log(tab, "Time;A;B\n2027-05-15 09:07;812,50;\n2027-05-14 23:59;020;-3\n")
  expect reading_rows(tab)
    == ["2027-05-14 23:59 A 020°C", "2027-05-14 23:59 B -3°C", "2027-05-15 09:07 A 812,50°C"]
}

test "a reading can be found and shown in the dragon, even with the lever pulled" {
  tab = open_page()
  tab.type("Delay removed", "100")
  tab.type(css(".readings input[type=search]"), "789")
  expect reading_rows(tab) == ["Sat 00:29 Chamber 3 789°C", "Sat 03:57 Chamber 3 789°C"]
  tab.click("Show Chamber 3 at Sat 03:57")
  expect temperatures(tab)[3] == "789°C" and tab.texts(css(".gauge small"))[3] == "logged Sat 03:57"
}

test "a search doesn't carry over to another firing, and the dragon stays in view" {
  tab = open_page()
  tab.type(css(".readings input[type=search]"), "789")
  expect reading_rows(tab).size == 2
  paste_log(tab, staircase)
  wait(400ms)
  expect tab.bounding_box(css("#dragon")).y >= 0.0
  expect reading_rows(tab)[0] == "Day 1 00:00 Low 100°C"
}

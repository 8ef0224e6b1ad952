import test_tabs { css, wait }

import ./canvases { chamber_looks }
import ./helpers { open_page, paste_log, shown_time, temperatures }
import ./logs { staircase }

with test_tabs

test "the lever brings the sections level, and each reading keeps its own time" {
  tab = open_page()
  paste_log(tab, staircase)
  tab.type("Time", "240")
  expect temperatures(tab) == ["500°C", "400°C", "200°C"]
  tab.type("Delay removed", "50")
  expect temperatures(tab) == ["500°C", "≈450°C", "≈350°C"]
  tab.click("Pull the lever")
  wait(3s)
  expect temperatures(tab) == ["500°C", "500°C", "500°C"]
  expect tab.texts(css(".gauge small"))
    == ["logged Day 1 04:00", "logged Day 1 05:00", "logged Day 1 07:00"]
  tab.click("Release the lever")
  wait(3s)
  expect temperatures(tab) == ["500°C", "400°C", "200°C"]
}

test "with the lever pulled, the dragon glows evenly but for the chamber that stalled" {
  tab = open_page()
  tab.type("Delay removed", "100")
  tab.type("Time", "1470")
  expect chamber_looks(tab, 6) == ["orange", "orange", "orange", "red", "orange", "orange"]
}

test "a swing can be turned back, or caught by hand" {
  tab = open_page()
  tab.click("Pull the lever")
  wait(1s)
  expect 0 < (tab.value("Delay removed").to_int() else 0) < 100
  tab.click("Release the lever")
  wait(3s)
  expect tab.value("Delay removed") == "0"
  tab.click("Pull the lever")
  tab.type("Delay removed", "30")
  wait(2s)
  expect tab.value("Delay removed") == "30"
}

test "another firing starts as logged, even in the middle of a swing" {
  tab = open_page()
  tab.click("Pull the lever")
  wait(1s)
  tab.type("Firing", "A short-handed firing (a made-up sample)")
  wait(1s)
  expect tab.value("Delay removed") == "0" and tab.is_visible("Pull the lever")
}

test "releasing the lever before the lighting doesn't hold up the replay" {
  tab = open_page()
  tab.type("Delay removed", "100")
  tab.type("Time", "-900")
  expect shown_time(tab) == "Thu 03:00"
  tab.type("Delay removed", "0")
  expect shown_time(tab) == "Thu 18:00"
  tab.click("Play")
  wait(1s)
  expect shown_time(tab) != "Thu 18:00"
}

test "the lever is locked if there's no delay to remove" {
  tab = open_page()
  paste_log(tab, "min,A,B\n0,20,20\n60,90,40")
  expect tab.is_disabled("No delay to remove") and tab.is_disabled("Delay removed")
}

import test_tabs { css, wait }

import ./helpers { open_page, shown_time, temperatures }

with test_tabs

test "the page opens on the firebox's hottest reading" {
  tab = open_page()
  expect shown_time(tab) == "Sat 07:45"
  expect temperatures(tab) == ["1285°C", "1234°C", "1169°C", "970°C", "949°C", "794°C"]
}

test "a gauge tells a reading from an estimate and from ash" {
  tab = open_page()
  tab.type("Time", "1301")

  // Chamber 1 is 31 of the 59 minutes from 705 to 763, and Chamber 4 is 31 of 115 from 206 to 290.
  expect temperatures(tab) == ["880°C", "≈735°C", "Ash", "374°C", "≈229°C", "101°C"]
  expect tab.texts(css(".gauge small"))[..3]
    == ["logged Fri 15:41", "estimate, Fri 15:41", "unread, Fri 15:41"]
}

test "the arrows step from reading to reading, and stop at the ends" {
  tab = open_page()
  tab.type("Time", "10")
  tab.click("Next reading")
  expect shown_time(tab) == "Thu 18:27"
  tab.click("Previous reading")
  expect shown_time(tab) == "Thu 18:00" and tab.is_disabled("Previous reading")
  tab.type("Time", "3473")
  expect shown_time(tab) == "Sun 03:53" and tab.is_disabled("Next reading")
}

test "Play starts at the lighting, and goes on from a pause" {
  tab = open_page()
  tab.click("Play")
  wait(2s)
  tab.click("Pause")
  paused_at = tab.value("Time").to_int() else -1
  expect 120 <= paused_at <= 175
  wait(1s)
  expect tab.value("Time").to_int() == paused_at
  tab.click("Play")
  wait(1s)
  expect (tab.value("Time").to_int() else -1) > paused_at
}

test "the replay stops at the last reading, and can be played again" {
  tab = open_page()
  tab.type("Time", "3100")
  tab.type("Speed", "Fast")
  tab.click("Play")
  wait(3s)
  expect shown_time(tab) == "Sun 03:53"
  tab.click("Play")
  expect shown_time(tab).starts_with("Thu")
}

test "seeking pauses the replay" {
  tab = open_page()
  tab.click("Play")
  tab.type("Time", "600")
  wait(1s)
  expect shown_time(tab) == "Fri 04:00" and tab.is_visible("Play")
}

test "a note appears at its minute, and stays until the next" {
  tab = open_page()
  tab.type("Time", "1881")
  expect tab.texts(css(".note > *")) == ["From the notebook, Fri 19:49", "New lead on the probe"]
  tab.click("Next reading")
  expect tab.texts(css(".note > *"))
    == ["From the notebook, Sat 01:22", "Rain. The side wood is wet"]
}

test "the page and its editor fit a phone" {
  tab = open_page()
  tab.resize(360, 740)
  wait(400ms)
  expect not tab.overflows_horizontally(css("html"))
  tab.click("Paste your log")
  tab.click("Fill in a sample")
  expect not tab.overflows_horizontally(css("dialog"))
}

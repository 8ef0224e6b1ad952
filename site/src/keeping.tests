// Nothing that a crew has typed or saved is lost without a word.
import random
import test_tabs { css, role, wait }

import ./helpers { open_page, paste_log, temperatures }

with test_tabs

const log = "min,A,B\n0,1,2\n5,3,4"

test "a tab that has saved a log follows the lines that another tab adds to it" {
  (first, second) = (open_page(), open_page())
  paste_log(first, log)
  first.click("Pause")
  wait(400ms)
  second.click("Edit your log")
  second.type("Readings", "{log}\n9,7,8")
  second.click("Light the kiln")
  wait(400ms)
  first.click("Edit your log")
  expect first.value("Readings") == "{log}\n9,7,8"
}

test "the browser asks before it leaves a half-typed log, or one that it couldn't save" {
  tab = open_page()
  tab.set_storage_full(true)
  tab.click("Paste your log")
  tab.paste("Readings", log)
  tab.click(each("Close", "Light the kiln"))
  tab.reload()
  expect tab.browser_messages() == ["Leave site?"]
}

test "a file replaces a half-typed log only if the crew agrees" {
  agrees = each(false, true)
  tab = open_page()
  tab.set_allowed(:dialogs, agrees)
  tab.add_file("wood.txt", "text/plain", "Pine".bytes)
  tab.click("Paste your log")
  tab.paste("Readings", log)
  tab.drop_files(css("form"), ["wood.txt"])
  wait(200ms)
  expect tab.value("Readings") == if agrees { "Pine" } else { log }
}

test "a saved log that's no longer accepted doesn't seem to have gone" {
  tab = open_page()
  expect tab.count(css(".unread-log")) == 0
  tab.store(:local, "log", `{"text":"min;A;B\n0;980;2\n5;1.250;4","scale":"celsius"}`)
  tab.reload()
  expect tab.count(css(".unread-log")) == 1
  tab.click("Edit your log")
  tab.click("Light the kiln")
  expect tab.texts(css(".problems p"))[0].starts_with("Line 3: Is “1.250” 1250?")
}

test "a saved log of plain numbers with no unit is kept, and opens once its heading has one" {
  tab = open_page()
  tab.store(:local, "log", `{"text":"Time,A,B\n0,1,2\n5,3,4","scale":"celsius"}`)
  tab.reload()
  expect tab.count(css(".unread-log")) == 1
  tab.click("Edit your log")
  tab.click("Light the kiln")
  expect tab.texts(css(".problems p")) == [
    "Line 2: “0” is a plain number. Head the column Minutes or Hours if it counts those, or write clock times such as 18:45.",
  ]

  tab.type("Readings", tab.value("Readings").replace("Time", "Minutes"))
  tab.click("Light the kiln")
  expect tab.count(css(".unread-log")) == 0 and temperatures(tab) == ["1°C", "2°C"]
}

test "whatever two tabs do by turns, no line is lost without a warning, and no warning is idle" {
  set_time_limit(5m)
  var rng = random.new(each(1, 2))
  tabs = [open_page(), open_page()]
  for tab in tabs { tab.set_reduced_motion(true) }

  paste_log(tabs[0], log)

  // A tab's draft is none if it has nothing unsaved.
  var saved = "{log}", drafts: List<Text?> = [none, none]
  for step in 10..40 {
    turn = rng.below(2)
    tab = tabs[turn]
    text = copy (drafts[turn] else saved)
    tab.click("Edit your log")
    expect tab.value("Readings") == text
    match rng.below(7) {
      0..=2 => {
        tab.type("Readings", "{text}\n{step},5,6")
        tab.click("Close")
        drafts[turn] = "{text}\n{step},5,6"
      }
      3..=5 => {
        tab.click("Light the kiln")
        is_warned = tab.count(role(:dialog)) == 1
        expect is_warned == not text.starts_with(saved)
        if is_warned {
          expect tab.has_text(css("form"), "Another tab has saved")
          tab.click("Light the kiln")
        }

        wait(200ms)
        saved = text
        drafts[turn] = none
      }
      else => {
        asked_before = tab.browser_messages().size
        tab.reload()
        expect (tab.browser_messages().size > asked_before) == (drafts[turn] is not none)
        drafts[turn] = none
      }
    }
  }
}

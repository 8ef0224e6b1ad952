// Nothing that a crew has typed or saved is lost without a word.
import json
import random
import test_tabs { BrowserTab, css, role, wait }

import ./helpers { open_page, paste_log, temperatures }

with test_tabs

const log = "min,A,B\n0,1,2\n5,3,4"

test "a tab that has saved a log follows the lines that another tab adds to it" {
  (first, second) = (open_page(), open_page())
  paste_log(first, log)
  first.click("Pause")
  wait(400ms)
  second.click("Edit your log")
  second.type("Readings", "{log}\n9,7,8")
  second.click("Light the kiln")
  wait(400ms)
  first.click("Edit your log")
  expect first.value("Readings") == "{log}\n9,7,8"
}

test "the browser asks before it leaves a half-typed log, or one that it couldn't save" {
  tab = open_page()
  tab.set_storage_full(true)
  tab.click("Paste your log")
  tab.paste("Readings", log)
  tab.click(each("Close", "Light the kiln"))
  tab.reload()
  expect tab.browser_messages() == ["Leave site?"]
}

test "a file replaces a half-typed log only if the crew agrees" {
  agrees = each(false, true)
  tab = open_page()
  tab.set_allowed(:dialogs, agrees)
  tab.add_file("wood.txt", "text/plain", "Pine".bytes)
  tab.click("Paste your log")
  tab.paste("Readings", log)
  tab.drop_files(css("form"), ["wood.txt"])
  wait(200ms)
  expect tab.value("Readings") == if agrees { "Pine" } else { log }
}

test "a file of over 2 MB is refused with no question, and leaves a half-typed log" {
  tab = open_page()
  tab.add_file("long.txt", "text/plain", "a".repeat(2_000_001).bytes)
  tab.click("Paste your log")
  tab.paste("Readings", log)
  tab.drop_files(css("form"), ["long.txt"])
  wait(200ms)
  expect tab.texts(css("form [role=alert]"))
    == ["That isn't a text file of up to 2 MB. Try saving the log as CSV (UTF-8)."]
  expect tab.browser_messages().is_empty() and tab.value("Readings") == log
}

test "a saved log that's no longer accepted doesn't seem to have gone" {
  tab = open_page()
  expect tab.count(css(".unread-log")) == 0
  tab.store(:local, "log", `{"text":"min;A;B\n0;980;2\n5;1.250;4","scale":"celsius"}`)
  tab.reload()
  expect tab.count(css(".unread-log")) == 1
  tab.click("Edit your log")
  tab.click("Light the kiln")
  expect tab.texts(css(".problems p"))[0].starts_with("Line 3: Is “1.250” 1250?")
}

test "a saved log of plain numbers with no unit is kept, and opens once its heading has one" {
  tab = open_page()
  tab.store(:local, "log", `{"text":"Time,A,B\n0,1,2\n5,3,4","scale":"celsius"}`)
  tab.reload()
  expect tab.count(css(".unread-log")) == 1
  tab.click("Edit your log")
  tab.click("Light the kiln")
  expect tab.texts(css(".problems p")) == [
    "Line 2: “0” is a plain number. Head the column Minutes or Hours if it counts those, or write clock times such as 18:45.",
  ]

  tab.type("Readings", tab.value("Readings").replace("Time", "Minutes"))
  tab.click("Light the kiln")
  expect tab.count(css(".unread-log")) == 0 and temperatures(tab) == ["1°C", "2°C"]
}

test "whatever two tabs do by turns, no line is lost without a warning, and no warning is idle" {
  set_time_limit(5m)
  var rng = random.new(each(1, 2))
  tabs = [open_page(), open_page()]
  for tab in tabs { tab.set_reduced_motion(true) }

  paste_log(tabs[0], log)

  // A tab's draft is none if it has nothing unsaved.
  var last_saved = "{log}", drafts: List<Text?> = [none, none]
  for step in 10..40 {
    turn = rng.below(2)
    tab = tabs[turn]
    text = copy (drafts[turn] else last_saved)
    tab.click("Edit your log")
    expect tab.value("Readings") == text
    match rng.below(7) {
      0..=2 => {
        tab.type("Readings", "{text}\n{step},5,6")
        tab.click("Close")
        drafts[turn] = "{text}\n{step},5,6"
      }
      3..=5 => {
        tab.click("Light the kiln")
        is_asked = tab.count(role(:dialog)) == 1
        expect is_asked == not text.starts_with(last_saved)
        if is_asked {
          expect tab.has_text(css("form"), "Another tab has saved")
          tab.click("Light the kiln")
        }

        wait(200ms)
        last_saved = text
        drafts[turn] = none
      }
      else => {
        asked_before = tab.browser_messages().size
        tab.reload()
        expect (tab.browser_messages().size > asked_before) == (drafts[turn] is not none)
        drafts[turn] = none
      }
    }
  }
}

const other_log = "min,C,D\n0,5,6\n5,7,8"

fn saved_text(tab: BrowserTab) -> Text {
  json.decode<Pasted>(tab.stored(:local, "log") else return "").text
}

fn is_warned_of_a_tab(tab: BrowserTab) -> Bool {
  tab.count(css("form [role=alert]"), showing: "Another tab has saved") == 1
}

// A tab that has lit the kiln with a log that it had no room to save. There's room now.
fn open_unsaved() -> BrowserTab {
  tab = open_page()
  tab.set_storage_full(true)
  paste_log(tab, log)
  tab.click("Pause")
  tab.set_storage_full(false)
  tab
}

test "a tab whose save once failed still asks before it saves over another tab's log" {
  first = open_unsaved()
  paste_log(open_page(), other_log)
  first.click("Edit your log")
  first.click("Light the kiln")
  expect is_warned_of_a_tab(first) and first.value("Readings") == log
  expect saved_text(first) == other_log
  first.click("Light the kiln")
  expect saved_text(first) == log and first.count(role(:dialog)) == 0
}

test "if no other tab has saved, one press saves it" {
  tab = open_unsaved()
  tab.click("Edit your log")
  tab.click("Light the kiln")
  expect saved_text(tab) == log and tab.count(role(:dialog)) == 0
}

test "a file replaces a log that couldn't be saved only if the crew agrees" {
  agrees = each(false, true)
  tab = open_unsaved()
  tab.set_allowed(:dialogs, agrees)
  tab.add_file("other.csv", "text/csv", other_log.bytes)
  tab.click("Edit your log")
  tab.drop_files(css("form"), ["other.csv"])
  wait(200ms)
  expect tab.browser_messages() == ["Replace your unsaved text with this file?"]
  expect tab.value("Readings") == if agrees { other_log } else { log }
}

test "each new log that another tab saves brings a warning, and so does each opening of the editor" {
  tab = open_page()
  tab.click("Paste your log")
  tab.paste("Readings", log)
  newer_log = "{other_log}\n9,9,9"
  for theirs in ["{other_log}", newer_log] {
    tab.store(:local, "log", json.encode(Pasted { text: theirs }))
    tab.click("Light the kiln")
    expect is_warned_of_a_tab(tab) and saved_text(tab) == theirs
  }

  tab.click("Close")
  tab.click("Edit your log")
  expect tab.value("Readings") == log and not is_warned_of_a_tab(tab)
  tab.click("Light the kiln")
  expect is_warned_of_a_tab(tab) and saved_text(tab) == newer_log
  tab.click("Light the kiln")
  expect saved_text(tab) == log and tab.count(role(:dialog)) == 0
}

test "another tab's save brings a warning even if this page can't read it" {
  tab = open_page()
  tab.click("Paste your log")
  tab.paste("Readings", log)
  tab.store(:local, "log", `["from a later version"]`)
  tab.click("Light the kiln")
  expect is_warned_of_a_tab(tab) and tab.stored(:local, "log") == `["from a later version"]`
}

test "a saved log that's edited and put back as it was isn't unsaved work" {
  tab = open_page()
  paste_log(tab, "# Ofen “süd”\r\n{log}")
  if each(false, true) { tab.reload() }
  tab.click("Edit your log")
  for scale in ["°F", "°C"] { tab.type("Temperature scale", scale) }

  tab.reload()
  expect tab.browser_messages().is_empty()
}

type Step = write | erase | light_without_room | light | open_file | hear_of_a_save

// What the crew knows to be so. `lit` is a log that had no room, and `typed` is newer text.
// `is_overtaken` says that another tab has saved since this one's unsaved work began.
data Desk { saved: Text = "", lit: Text? = none, typed: Text? = none, is_overtaken: Bool = false }

fn Desk.work(self) -> Text? { @typed else @lit }

// Each step begins and ends with the editor closed, and uses a log that no other step does.
fn Desk.take_step(edit self, tab: BrowserTab, step: Step, fresh: Str) {
  tab.click(css("main > header > button"))
  expect tab.value("Readings") == (@work() else @saved)
  if @work() is none { @is_overtaken = false }
  match step {
    :write => {
      tab.type("Readings", fresh)
      @typed = fresh
    }
    :erase => {
      tab.type("Readings", "")
      @typed = none
    }
    :light_without_room | :light => {
      tab.set_storage_full(step == :light_without_room)
      if @work() is none { tab.type("Readings", fresh) }
      text = tab.value("Readings")
      tab.click("Light the kiln")
      expect is_warned_of_a_tab(tab) == @is_overtaken
      if @is_overtaken {
        expect saved_text(tab) == @saved
        tab.click("Light the kiln")
      }

      tab.set_storage_full(false)
      self = if step == :light {
        Desk { saved: text }
      } else {
        Desk { ..self, lit: text, typed: none }
      }
    }
    :open_file => {
      asked_before = tab.browser_messages().size
      tab.add_file("log.csv", "text/csv", fresh.bytes)
      tab.drop_files(css("form"), ["log.csv"])
      wait(200ms)
      expect (tab.browser_messages().size > asked_before) == (@work() is not none)
      if @work() is none { @typed = fresh }
    }
    :hear_of_a_save => {
      tab.store(:local, "log", json.encode(Pasted { text: fresh }))
      (@saved, @is_overtaken) = (fresh, true)
    }
  }

  if tab.count(role(:dialog)) == 1 { tab.click("Close") }
  expect saved_text(tab) == @saved
}

test "whatever follows a failed save, no log is replaced without a question, and none is idle" {
  set_time_limit(5m)
  first = each(Step.all)
  tab = open_unsaved()
  tab.set_reduced_motion(true)
  tab.set_allowed(:dialogs, false)
  var desk = Desk { lit: log }, rng = random.new(Int(first))
  drawn = List.filled_by(4, _ => Step.all[rng.below(Step.all.size)])
  for i, step in [:hear_of_a_save, first] + drawn + [:open_file, :light] {
    desk.take_step(tab, step, "{log}\n{10 + i},5,6")
  }
}

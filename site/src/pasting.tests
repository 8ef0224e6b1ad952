import test_tabs { css, role, wait }

import ./canvases { chamber_looks }
import ./helpers { open_page, paste_log, shown_time, temperatures, verdict }
import ./logs { tabbed_log }

with test_tabs

const log = "# Ours\nTime,Low,High\n23:30,1150.50,020\n00:15,1200,\n"
const saved_log = `{"text":"min,A,B\n0,1,2\n5,3,4","scale":"celsius"}`

test "a pasted log plays from its start, and is still there after a reload" {
  tab = open_page()
  paste_log(tab, log)
  expect tab.is_visible("Pause") and shown_time(tab) == "Day 1 23:30"
  expect temperatures(tab) == ["1150.50°C", "020°C"]
  tab.reload()
  expect shown_time(tab) == "Day 2 00:15" and temperatures(tab) == ["1200°C", "Ash"]
  tab.click("Edit your log")
  expect tab.value("Readings") == log
}

test "Fahrenheit changes the glow, and leaves the numbers as they were written" {
  tab = open_page()
  paste_log(tab, log)
  expect chamber_looks(tab, 2)[0] == "yellow"
  tab.click("Edit your log")
  tab.type("Temperature scale", "°F")
  tab.click("Light the kiln")
  expect temperatures(tab) == ["1150.50°F", "020°F"]
  expect chamber_looks(tab, 2)[0] == "red"
}

test "a log with mistakes is refused by line, and the firing on show stays" {
  tab = open_page()
  paste_log(tab, log + "00:30,12o0,5\n" + "soon,1,2\n".repeat(4))
  complaints = tab.texts(css(".problems p"))
  expect complaints[0] == "Line 5: “12o0” isn't a kiln temperature in °C."
  expect complaints[4..] == ["…and 1 more line."]
  tab.click("Close")
  expect shown_time(tab) == "Sat 07:45" and tab.stored(:local, "log") is none
}

test "an empty log is refused, and the sample that's offered is accepted" {
  tab = open_page()
  tab.click("Paste your log")
  tab.click("Light the kiln")
  expect tab.texts(css(".problems")) == ["Line 1: There's no log here yet."]
  tab.click("Fill in a sample")
  tab.click("Light the kiln")
  expect shown_time(tab).starts_with("Thu 18:")
}

test "Escape leaves the field and then the dialog, and a half-typed log survives" {
  tab = open_page()
  tab.click("Paste your log")
  tab.paste("Readings", "Time,Low")
  tab.press("escape")
  expect tab.is_focused("Temperature scale")
  tab.press("escape")
  expect tab.count(role(:dialog)) == 0
  tab.click("Paste your log")
  expect tab.value("Readings") == "Time,Low"
}

test "looking at a sample doesn't lose the crew's own log" {
  tab = open_page()
  paste_log(tab, log)
  tab.type("Firing", "A short-handed firing (a made-up sample)")
  expect temperatures(tab) == ["2345°F", "2278°F", "2209°F", "Ash"] and tab.is_visible("Play")
  tab.type("Firing", "Ours")
  expect temperatures(tab) == ["1200°C", "Ash"]
}

test "a dropped file fills the editor, unless it isn't text" {
  tab = open_page()
  tab.add_file("log.csv", "text/csv", log.bytes)
  tab.add_file("log.xlsx", "application/zip", [0xff, 0xfe, 0x80])
  tab.click("Paste your log")
  tab.drop_files(css("form"), ["log.csv"])
  wait(200ms)
  tab.drop_files(css("form"), ["log.xlsx"])
  wait(200ms)
  expect tab.value("Readings") == log and tab.has_text(css("form"), "isn't a text file")
}

test "a log is replayed even if the browser can't save it" {
  tab = open_page()
  tab.set_storage_full(true)
  paste_log(tab, log)
  expect temperatures(tab) == ["1150.50°C", "020°C"]
}

test "a saved log that can't be read leaves the sample on show" {
  tab = open_page()
  tab.store(:local, "log", `{"text":"nonsense","scale":"celsius"}`)
  tab.reload()
  expect shown_time(tab) == "Sat 07:45"
}

test "a tab that's playing with the lever pulled follows a log that another tab saves" {
  watching = open_page()
  watching.type("Delay removed", "100")
  watching.type("Time", "3000")
  watching.click("Play")
  paste_log(open_page(), log)
  wait(1s)
  expect shown_time(watching) == "Day 2 00:15" and temperatures(watching) == ["1200°C", "Ash"]
}

test "a sample that was chosen stays on show when another tab saves a log" {
  tab = open_page()
  tab.type("Firing", "A short-handed firing (a made-up sample)")
  tab.store(:local, "log", saved_log)
  wait(400ms)
  expect temperatures(tab) == ["2345°F", "2278°F", "2209°F", "Ash"]
}

test "whichever sample was chosen, it stays as the saved log comes and goes" {
  tab = open_page()
  tab.store(:local, "log", saved_log)
  wait(400ms)
  tab.type("Firing", "{each("The autumn", "A short-handed")} firing (a made-up sample)")
  before = temperatures(tab)
  for stored in [`{}`, saved_log] {
    tab.store(:local, "log", stored)
    wait(400ms)
    expect temperatures(tab) == before
  }
}

test "two ditto marks between tabs don't move a row's readings" {
  tab = open_page()
  paste_log(tab, tabbed_log(each([`"`, `"`, "1100"], [`"`, "1260", `"`])))
  expect tab.texts(css(".problems p")) == [
    "Line 11: There's a tab between two quote marks. If they're ditto marks, write the figures in their place.",
  ]
}

test "blanks between tabs keep their places, even in quotes" {
  tab = open_page()
  paste_log(tab, tabbed_log(each(["", "", "1100"], [`""`, `""`, `"1100"`])))
  tab.type("Time", "540")
  expect temperatures(tab) == ["≈1260°C", "≈1260°C", "1100°C"]
  expect verdict(tab).starts_with("The heat took 3 h 56 min to climb")
}

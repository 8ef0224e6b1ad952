// The lever's choice between the best fit and a milestone.
import test_tabs { BrowserTab, css, wait }

import ./canvases { chamber_looks }
import ./helpers { add_milestone, open_page, paste_log, shown_time, temperatures }
import ./logs { falling_behind, too_short, top_unread }

with test_tabs

fn choice(tab: BrowserTab) -> Text {
  if tab.value("Line up by") == "0" { "Best fit" } else { tab.value("Line up by") }
}

fn captions(tab: BrowserTab) -> List<Text> { tab.texts(css(".caption")) }

// The minute of its own log that each section is showing.
fn own_times(tab: BrowserTab) -> List<Text> { tab.texts(css(".gauge small > :last-child")) }

test "lined up by a milestone, the lever removes its lags, until it's removed" {
  tab = open_page()
  paste_log(tab, falling_behind())
  tab.type("Time", "180")
  findings = tab.texts(css(".verdict, .findings tr, .timings tr"))
  tab.type("Line up by", "600°C")
  tab.type("Delay removed", "50")
  expect own_times(tab) == ["3 h", "3 h 30 min"]
  tab.type("Delay removed", "100")
  expect own_times(tab) == ["3 h", "4 h"] and temperatures(tab) == ["700°C", "700°C"]
  expect tab.texts(css(".verdict, .findings tr, .timings tr")) == findings
  expect captions(tab) == ["The lever lines up by 600°C, to match Firebox, whose times these are."]
  tab.click("Remove 1000°C")
  add_milestone(tab, "500")
  expect choice(tab) == "600"
  tab.click("Remove 600°C")
  expect choice(tab) == "Best fit" and own_times(tab) == ["3 h", "7 h"]
  expect captions(tab) == ["Slid to match Firebox, whose times these are."]
  add_milestone(tab, "600")
  expect choice(tab) == "Best fit"
}

test "an unknown lag is left in, so its section moves only as far as the one below" {
  tab = open_page()
  tab.type("Line up by", "600°C")
  tab.type("Delay removed", "100")
  tab.type("Time", "360")
  expect own_times(tab)[..5] == ["Fri 00:00", "Fri 02:40", "Fri 02:40", "Fri 02:40", "Fri 06:06"]
  expect captions(tab)[0].ends_with("The unknown lags of Chamber 2 and Chamber 3 are left in.")
}

test "the caption says that an unknown lag is left in, even though nothing moves" {
  tab = open_page()
  paste_log(tab, top_unread())
  tab.type("Time", "180")
  tab.type("Delay removed", each("0", "100"))
  tab.type("Line up by", "1000°C")
  expect own_times(tab) == ["3 h", "3 h"]
  expect captions(tab) == [
    "The lever lines up by 1000°C, to match Firebox, whose times these are. Top's unknown lag is left in.",
  ]
}

test "a full pull has the whole dragon arrive at once, and reaches the top's first reading" {
  tab = open_page()
  tab.type("Line up by", "1000°C")
  tab.type("Delay removed", "100")
  tab.click("Show Firebox reaching 1000°C, ≈Fri 19:38")
  expect chamber_looks(tab, 6).all(look => look == "orange")
  tab.click("Show Chamber 5 at Thu 18:00")
  expect shown_time(tab) == "Thu 00:22" and temperatures(tab)[5] == "14°C"
}

test "the lever is locked only if the choice has nothing to remove" {
  tab = open_page()
  paste_log(tab, "{too_short}\n4,1300,1100")
  tab.type("Time", "60")
  expect tab.is_disabled("No delay to remove")
  tab.press_in("Line up by", "down")
  tab.press_in("Delay removed", "end")
  expect choice(tab) == "600" and own_times(tab) == ["1 h", "2 h"]
  tab.type("Line up by", "1200°C")
  expect tab.is_disabled("No lag to remove") and own_times(tab) == ["1 h", "1 h"]
}

type Opening = sample | same_log | reload

test "opening a log or reloading goes back to the best fit" {
  tab = open_page()
  paste_log(tab, falling_behind())
  tab.type("Line up by", "600°C")
  match each(Opening.all) {
    :sample => tab.type("Firing", "The autumn firing (a made-up sample)")
    :same_log => {
      tab.click("Edit your log")
      tab.click("Light the kiln")
    }
    :reload => tab.reload()
  }

  expect choice(tab) == "Best fit"
}

test "so does another tab's removing the milestone, or replacing the log" {
  (tab, other) = (open_page(), open_page())
  tab.type("Line up by", "600°C")
  other.click("Remove 600°C")
  wait(200ms)
  add_milestone(other, "600")
  wait(200ms)
  expect choice(tab) == "Best fit"
  tab.type("Line up by", "600°C")
  tab.type("A gap is ash if it's longer than", "3 h")
  expect choice(tab) == "600"
  paste_log(other, falling_behind())
  wait(200ms)
  expect choice(tab) == "Best fit"
}

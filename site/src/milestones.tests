import test_tabs { BrowserTab, css, wait }

import ./helpers { add_milestone, open_page, paste_log }
import ./logs { staircase }

with test_tabs

const how_to_add = "There are no milestones. To add one, type a temperature above and press Add."

fn listed(tab: BrowserTab) -> Text { tab.texts(css(".milestone-editor li")).join(" ") }
fn refusals(tab: BrowserTab) -> List<Text> { tab.texts(css(".milestone-editor [role=alert]")) }

test "anything but a new whole number from 1 to 3000 is refused with a reason, as is a fifth" {
  tab = open_page()
  for typed in ["0", "3001", "950.5", "hot", ""] {
    add_milestone(tab, typed)
    expect refusals(tab)
      == ["A milestone is a whole number of degrees, from 1 to 3000, in figures alone."]
  }

  add_milestone(tab, "1000")
  expect refusals(tab) == ["That's a milestone already."] and listed(tab) == "600°C 1000°C 1200°C"
  add_milestone(tab, "900")
  expect refusals(tab).is_empty() and tab.value("New milestone") == ""
  add_milestone(tab, "1100")
  expect refusals(tab) == ["There's no room for a fifth milestone. Remove one first."]
  expect listed(tab) == "600°C 900°C 1000°C 1200°C"
}

test "each scale's list is kept across logs and reloads, even an empty one" {
  tab = open_page()
  add_milestone(tab, "900")
  tab.type("Firing", "A short-handed firing (a made-up sample)")
  expect listed(tab) == "1100°F 1800°F 2200°F"
  tab.click("Remove 1800°F")
  tab.reload()
  expect listed(tab) == "600°C 900°C 1000°C 1200°C" and not tab.is_visible(how_to_add)
  paste_log(tab, staircase)
  for degrees in [600, 900, 1000, 1200] { tab.click("Remove {degrees}°C") }

  tab.reload()
  expect listed(tab) == "" and tab.is_visible(how_to_add)
  tab.type("Firing", "A short-handed firing (a made-up sample)")
  expect listed(tab) == "1100°F 2200°F"
}

test "two tabs share one list" {
  (first, second) = (open_page(), open_page())
  first.click("Remove 600°C")
  add_milestone(second, "700")
  add_milestone(first, "800")
  add_milestone(second, "900")
  wait(200ms)
  expect listed(first) == "700°C 800°C 1000°C 1200°C" and listed(second) == listed(first)
  expect refusals(second).size == 1
}

test "milestones are added and removed by keyboard, which keeps its place" {
  tab = open_page()
  tab.type("New milestone", "900")
  tab.press("enter")
  expect tab.is_focused("New milestone")
  tab.press("shift+tab")
  tab.press("enter")
  expect listed(tab) == "600°C 900°C 1000°C"
  tab.press("tab")
  expect tab.is_focused("Remove 600°C")
}

test "a browser with no room left still takes a milestone" {
  tab = open_page()
  tab.set_storage_full(true)
  add_milestone(tab, "900")
  tab.click("Remove 600°C")
  expect listed(tab) == "900°C 1000°C 1200°C"
}

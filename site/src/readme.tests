// README.md's example is taken from the file itself, so that the two can't drift apart.
import test_tabs { wait }

import ./helpers { finding_rows, open_log, temperatures, verdict }

with test_tabs

const readme: Str = embed "../../README.md"

fn example() -> Text {
  (_, some(from_log)) = readme.cut_text("```csv\n") else panic("README.md has no example")
  from_log.cut_text("```").0
}

test "README.md's example gives the delay and the stall that it says" {
  sentence = "The heat took 1 h to climb from Firebox to Top. Top stalled."
  (delay, stall) = ("+1 h", "3 h 12 min from Day 1 11:48")
  expect readme.contains("\n> {sentence}\n")
  expect readme.contains("Top's delay as \"{delay}\", and its stall as \"{stall}\"")

  tab = open_log(example())
  expect verdict(tab) == sentence
  expect finding_rows(tab)[1] == "Top {delay} 9 h 1 min compared 1100°C at Day 1 18:00 {stall}"
}

test "the lever stacks its curves, except where Top stuck" {
  tab = open_log(example())
  tab.click("Pull the lever")
  wait(3s)
  for (hour, firebox, top) in [(0, 200, 200), (3, 500, 500), (6, 800, 500), (7, 900, 900)] {
    tab.type("Time", "{60 * hour}")
    expect temperatures(tab) == ["{firebox}°C", "{top}°C"]
  }
}

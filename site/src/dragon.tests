import test_tabs

import ./canvases { chamber_looks }
import ./helpers { open_page }

with test_tabs

test "each chamber glows with its own heat, and a long gap is ash" {
  tab = open_page()
  expect chamber_looks(tab, 6) == ["yellow", "yellow", "yellow", "orange", "orange", "red"]
  tab.type("Time", "1270")
  expect chamber_looks(tab, 6) == ["red", "red", "ash", "dark", "dark", "dark"]
}

test "the dragon is repainted to fit a phone, even when its flames are still" {
  tab = open_page()
  tab.set_reduced_motion(true)
  before = chamber_looks(tab, 6)
  tab.resize(390, 800, pixel_ratio: 2.0)
  expect chamber_looks(tab, 6) == before
}

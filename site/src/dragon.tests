import test_tabs { BrowserTab, TestColor, css, wait }

import ./helpers { open_page }
import ./paint/brush { Surface }
import ./paint/slope { Slope }

with test_tabs

// Names the color in each chamber, under its roof, where no flame flickers.
pub fn chamber_looks(tab: BrowserTab, chambers: Int) -> List<Text> {
  wait(400ms)
  box = tab.bounding_box(css("#dragon"))
  hill = Slope(Surface { width: box.width, height: box.height, density: 1.0 }, chambers)
  List.filled_by(chambers, i => {
    (x, scale) = (hill.chamber_center(i), hill.pixels_a_unit)
    name_of(tab.color_at(css("#dragon"), x * scale, (hill.ground(x) - 85.0) * scale))
  })
}

fn name_of(color: TestColor) -> Text {
  if (color.r - color.b).abs() < 20 and color.g > 60 { return "ash" }
  if color.r < 95 { return "dark" }
  if color.g < 90 { "red" } else if color.g < 180 { "orange" } else { "yellow" }
}

test "each chamber glows with its own heat, and a long gap is ash" {
  tab = open_page()
  expect chamber_looks(tab, 6) == ["yellow", "yellow", "yellow", "orange", "orange", "red"]
  tab.type("Time", "1270")
  expect chamber_looks(tab, 6) == ["red", "red", "ash", "dark", "dark", "dark"]
}

test "the dragon is repainted to fit a phone, even when its flames are still" {
  tab = open_page()
  tab.set_reduced_motion(true)
  before = chamber_looks(tab, 6)
  tab.resize(390, 800, pixel_ratio: 2.0)
  expect chamber_looks(tab, 6) == before
}

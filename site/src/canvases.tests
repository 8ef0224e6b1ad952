// Finds places on the two canvases, so that tests can point at them and read their colors.
import test_tabs { BrowserTab, TestColor, css, wait }

import ./paint/brush { Surface }
import ./paint/slope { Slope }

pub fn chart() -> Text { css("#curves") }

// What a chart has to reach: the hours from `from` to `to`, and from 0 degrees to the log's hottest
// reading, counted or set aside.
pub data Axes { from: F64 = 0.0, to: F64, hottest: F64 }

// The chart leaves a twenty-fifth above its hottest reading, and one tenth of a degree more.
pub fn Axes.top(self) -> F64 { @hottest + @hottest / 25.0 + 0.1 }

// Where an hour and a temperature fall on the chart. The margins are written out here, and not
// taken from paint/plot.stet, so that a slip there can't move what the tests expect.
pub fn spot(tab: BrowserTab, axes: Axes, hours: F64, degrees: F64) -> (F64, F64) {
  (left, right, top, bottom) = (58.0, 14.0, 10.0, 26.0)
  box = tab.bounding_box(chart())
  x = left + (box.width - left - right) * (hours - axes.from) / (axes.to - axes.from)
  (x, top + (box.height - top - bottom) * (1.0 - degrees / axes.top()))
}

// Names the color in each chamber, under its roof, where no flame flickers.
pub fn chamber_looks(tab: BrowserTab, chambers: Int) -> List<Text> {
  wait(400ms)
  box = tab.bounding_box(css("#dragon"))
  hill = Slope(Surface { width: box.width, height: box.height, density: 1.0 }, chambers)
  List.filled_by(chambers, i => {
    (x, scale) = (hill.chamber_center(i), hill.pixels_a_unit)
    name_of(tab.color_at(css("#dragon"), x * scale, (hill.ground(x) - 85.0) * scale))
  })
}

fn name_of(color: TestColor) -> Text {
  if (color.r - color.b).abs() < 20 and color.g > 60 { return "ash" }
  if color.r < 95 { return "dark" }
  if color.g < 90 { "red" } else if color.g < 180 { "orange" } else { "yellow" }
}

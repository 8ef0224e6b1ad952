// The milestones on the chart, and the marks where each section arrived at them.
import browser

import ../rules/firing { Scale }
import ../rules/timing { Timing }
import ./colors
import ./plot { Plot, label_height, left }

const line_color = "#e8d5ba"
const panel_color = "#191412"
const mark_radius = 7.0

// Each label is in the axis's margin, where it can't hide a reading. A solid stub leads to its
// line.
pub fn paint_lines(pen: CanvasRenderingContext2D, chart: Plot, rising_tenths: [Int], scale: Scale) {
  pen.save()
  pen.text_align = :right
  pen.line_width = 1
  pen.stroke_style = "{line_color}80"
  for i, label_y in chart.label_ys(rising_tenths) {
    y = chart.y(rising_tenths[i]).floor() + 0.5
    pen.begin_path()
    pen.move_to(left - 6.0, label_y)
    pen.line_to(left, y)
    pen.set_line_dash([])
    pen.stroke()
    pen.line_to(chart.right, y)
    pen.set_line_dash([5.0, 5.0])
    pen.stroke()

    pen.fill_style = line_color
    pen.fill_rect(2, label_y - label_height / 2.0, left - 8.0, label_height - 1.0)
    pen.fill_style = panel_color
    pen.fill_text(scale.label(rising_tenths[i] / 10), left - 8.0, label_y)
  }

  pen.restore()
}

// A mark is a hollow diamond, so that it can't be taken for a reading's dot, and may hold one.
pub fn paint_marks(pen: CanvasRenderingContext2D, chart: Plot, timed: Timing) {
  for section, visited in timed.visits {
    visit = visited else continue
    if not visit.is_timed { continue }
    (x, y) = (chart.x(visit.arrival - chart.slides[section]), chart.y(10 * timed.degrees))
    pen.begin_path()
    pen.move_to(x, y - mark_radius)
    pen.line_to(x + mark_radius, y)
    pen.line_to(x, y + mark_radius)
    pen.line_to(x - mark_radius, y)
    pen.close_path()

    // A dark edge sets it off from its own curve.
    pen.line_width = 3.6
    pen.stroke_style = panel_color
    pen.stroke()
    pen.line_width = 1.6
    pen.stroke_style = colors.of_section(section)
    pen.stroke()
  }
}

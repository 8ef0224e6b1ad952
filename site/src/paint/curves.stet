// The chart of every section's readings.
import browser

import ../rules/firing { Firing }
import ../rules/stall { Stall }
import ../rules/study { Study }
import ../rules/timing { Timing }
import ./arrivals
import ./brush { scatter }
import ./colors
import ./plot { Plot, label_height, left, top }

const ash_color = "#a5a3a2"
const cross_reach = 4.0

pub fn paint(pen: CanvasRenderingContext2D, chart: Plot, studied: Study, timings: [Timing]) {
  pen.font = "12px system-ui, sans-serif"
  pen.text_baseline = :middle
  pen.line_join = :round
  pen.line_cap = :round

  // The chart doesn't stretch to reach a milestone.
  milestones = timings.map(timed => 10 * timed.degrees).filter(tenths => tenths <= chart.high)
  paint_axes(pen, chart, studied.firing, chart.label_ys(milestones))
  arrivals.paint_lines(pen, chart, milestones, studied.firing.scale)
  for section, found in studied.stalls {
    if found is some(stalled) { paint_stall(pen, chart, studied, section, stalled) }
    paint_gaps(pen, chart, studied, section)
  }

  // The readings go on last, so that no line, mark or ash covers one. But crowded readings make a
  // solid band, which would hide the marks.
  sections = List.filled_by(studied.firing.sections.size, section => section)
  crowded = sections.filter(section => chart.is_crowded(studied.curve(section).readings.size))
  for section in crowded { paint_readings(pen, chart, studied, section) }
  for timed in timings { arrivals.paint_marks(pen, chart, timed) }
  for section in sections {
    if not crowded.has(section) { paint_readings(pen, chart, studied, section) }
  }

  for section in sections { paint_set_aside(pen, chart, studied, section) }
}

// A temperature's label gives way to a milestone's, which are at `taken_ys`.
fn paint_axes(pen: CanvasRenderingContext2D, chart: Plot, shown: Firing, taken_ys: [F64]) {
  pen.text_align = :right
  for tenths in chart.temperature_ticks() {
    y = chart.y(tenths).round()
    pen.fill_style = "#ffffff10"
    pen.fill_rect(left, y, chart.right - left, 1)
    if taken_ys.any(taken => (taken - y).abs() < label_height) { continue }
    pen.fill_style = "#a89a8a"
    pen.fill_text("{tenths / 10}{shown.scale.symbol}", left - 8.0, y)
  }

  pen.text_align = :center

  // A whole hour may be written without its minutes, so leave room for a time that has them.
  label_width = pen.measure_text(shown.style.format(chart.to.floor_div(60) * 60 + 30)).width
  for minute in chart.time_ticks(label_width * 1.5) {
    x = chart.x(minute).round()
    pen.fill_style = "#ffffff0a"
    pen.fill_rect(x, top, 1, chart.bottom - top)
    pen.fill_style = "#a89a8a"
    label = shown.style.format(minute)
    label_x = min(x, chart.right + 8.0 - pen.measure_text(label).width / 2.0)
    pen.fill_text(label, label_x, chart.bottom + 15.0)
  }
}

// Joins each reading to the next, with a line if the gap is short and with ash if it's long.
fn paint_gaps(pen: CanvasRenderingContext2D, chart: Plot, studied: Study, section: Int) {
  readings = studied.curve(section).readings
  line = Path2D()
  for i, reading in readings {
    (x, y) = chart.place(section, reading)
    if i == 0 {
      line.move_to(x, y)
    } else if studied.heat_at(section, reading.minute - 1) is :ash {
      paint_ash(pen, chart.place(section, readings[i - 1]), (x, y))
      line.move_to(x, y)
    } else {
      line.line_to(x, y)
    }
  }

  // A hairline is much quicker to draw, and crowded dots cover most of it anyway.
  pen.line_width = if chart.is_crowded(readings.size) { 0.5 } else { 1.3 }
  pen.stroke_style = colors.of_section(section)
  pen.stroke(line)
}

// The flakes spread out toward the middle of the gap, where the least is known.
fn paint_ash(pen: CanvasRenderingContext2D, from: (F64, F64), to: (F64, F64)) {
  pen.fill_style = ash_color
  for i in 0..((to.0 - from.0) * 2.5).to_int_clamped(4, 3000) {
    along = scatter(i, 20)
    drift = (scatter(i, 21) - scatter(i, 22)) * (3.0 + 44.0 * along * (1.0 - along))
    size = 0.8 + 1.1 * scatter(i, 23)
    (x, y) = (from.0 + (to.0 - from.0) * along, from.1 + (to.1 - from.1) * along)
    pen.fill_rect(x, y + drift, size, size)
  }
}

fn paint_readings(pen: CanvasRenderingContext2D, chart: Plot, studied: Study, section: Int) {
  readings = studied.curve(section).readings
  radius = ((chart.right - left) / F64(readings.size) / 6.0).clamp(1.2, 3.0)
  pen.fill_style = colors.of_section(section)

  // Crowded dots run together, and one square to a pixel is much quicker.
  var dotted = Set<Int>()
  for reading in readings {
    (x, y) = chart.place(section, reading)
    if not chart.is_crowded(readings.size) {
      brush.dot(pen, x, y, radius)
    } else if not dotted.has(pixel_number(x, y)) {
      dotted.add(pixel_number(x, y))
      pen.fill_rect(x - 1.0, y - 1.0, 2, 2)
    }
  }
}

// A reading that's set aside is a cross, which no line joins.
fn paint_set_aside(pen: CanvasRenderingContext2D, chart: Plot, studied: Study, section: Int) {
  readings = studied.firing.sections[section].set_aside.readings
  pen.stroke_style = colors.of_section(section)

  // As with dots, it's much quicker to draw crowded ones thin, and one to a pixel.
  pen.line_width = if chart.is_crowded(readings.size) { 0.5 } else { 1.6 }
  var crossed = Set<Int>()
  for reading in readings {
    (x, y) = chart.place(section, reading)
    if crossed.has(pixel_number(x, y)) { continue }
    crossed.add(pixel_number(x, y))
    pen.begin_path()
    for rise in [-cross_reach, cross_reach] {
      pen.move_to(x - cross_reach, y - rise)
      pen.line_to(x + cross_reach, y + rise)
    }

    pen.stroke()
  }
}

fn pixel_number(x: F64, y: F64) -> Int {
  y.to_int_clamped(0, 8191) * 8192 + x.to_int_clamped(0, 8191)
}

fn paint_stall(
  pen: CanvasRenderingContext2D,
  chart: Plot,
  studied: Study,
  section: Int,
  stalled: Stall,
) {
  points = List.filled_by(41, i => {
    minute = stalled.from + (stalled.to - stalled.from) * i / 40
    tenths = studied.heat_at(section, minute).tenths() else panic("a stall has no ash in it")
    (chart.x(minute - chart.slides[section]), chart.y(tenths))
  })

  pen.begin_path()
  for (x, y) in points { pen.line_to(x, y) }

  pen.line_width = 14
  pen.stroke_style = "{colors.of_section(section)}40"
  pen.stroke()

  // Until the curves begin to stack, the words would lie across the others.
  if chart.slides.all(slide => slide == 0) { return }
  label = "{studied.firing.sections[section].name} stalled"
  (label_x, label_y) = points[points.size / 2]
  pen.text_align = :left
  pen.fill_style = colors.of_section(section)
  pen.fill_text(label, min(label_x, chart.right - pen.measure_text(label).width), label_y + 20.0)
}

// One section of the kiln, cut open to show its pots. The origin is the ground under its middle.
import browser

import ./brush { scatter }
import ./colors { glow, progress, rgb }
import ./flames
import ./slope { Slope }

const floor = -17.0
const roof = -92.0
const raw_clay = rgb(92.0, 70.0, 58.0)

// A jar, a bottle, a stack of bowls and a vase, each standing on the origin.
const pots = [
  "M-6 0C-17 -12 -16 -27 -6 -30L-7 -34H7L6 -30C16 -27 17 -12 6 0Z",
  "M-6 0C-14 -8 -12 -21 -3 -26L-2.5 -39L-5 -43H5L2.5 -39L3 -26C12 -21 14 -8 6 0Z",
  "M-4 0V-2Q-12 -5 -13 -12H-7Q-12 -15 -13 -20H13Q12 -15 7 -12H13Q12 -5 4 -2V0Z",
  "M-5 0C-6 -12 -14 -26 -10 -33Q-7 -37 -3 -37V-41H3V-37Q7 -37 10 -33C14 -26 6 -12 5 0Z",
]

// `celsius` is none where the log has nothing to say, which is painted as ash.
pub fn paint(pen: CanvasRenderingContext2D, hill: Slope, index: Int, celsius: F64?, seconds: F64) {
  reach = hill.chamber_width() * 0.41
  opening = arch(reach)
  paint_bricks(pen, opening, celsius)
  pen.clip(opening)
  if celsius is some(heat) {
    pen.fill_style =
      brush.shades(pen, roof, floor, [-80.0, -10.0, 0.0].map(by => glow(heat + by).css()))
    pen.fill(opening)
    brush.at(pen, 0.0, floor, () => {
      flames.paint_row(pen, reach, 66.0 * progress(heat, 300.0, 1200.0), heat, seconds)
    })

    pen.fill_style = raw_clay.mix(glow(heat * 0.66 - 40.0), progress(heat, 100.0, 600.0)).css()
    pen.stroke_style = glow(heat + 120.0).css()
    paint_pots(pen, hill, index, reach)
  } else {
    pen.fill_style = brush.shades(pen, roof, floor, ["#454547", "#727274"])
    pen.fill(opening)
    pen.fill_style = "#4b4b4d"
    pen.stroke_style = "#909092"
    paint_pots(pen, hill, index, reach)
    paint_ash(pen, reach, seconds)
  }
}

fn arch(reach: F64) -> Path2D {
  path = Path2D()
  path.move_to(-reach, floor)
  path.bezier_curve_to(-reach * 1.04, roof + 20.0, -reach * 0.62, roof, 0, roof)
  path.bezier_curve_to(reach * 0.62, roof, reach * 1.04, roof + 20.0, reach, floor)
  path.close_path()
  path
}

fn paint_bricks(pen: CanvasRenderingContext2D, opening: Path2D, celsius: F64?) {
  pen.line_join = :round
  pen.line_width = 12
  pen.stroke_style = "#150d0b"
  pen.stroke(opening)
  pen.line_width = 9
  pen.stroke_style = if celsius is none { "#606062" } else { "#70432c" }
  pen.set_line_dash([8.0, 1.5])
  pen.stroke(opening)
  pen.set_line_dash(List<F64>())
}

// The pots stand upright, each on a step of the sloping floor.
fn paint_pots(pen: CanvasRenderingContext2D, hill: Slope, index: Int, reach: F64) {
  count = (reach / 16.0).to_int_clamped(1, 12)
  pen.line_width = 0.9
  for place in 0..count {
    brush.at(pen, (F64(place) - F64(count - 1) / 2.0) * 29.0, floor - 5.0, () => {
      pen.transform(1, hill.gradient(), 0, 1, 0, 0)
      pen.fill_rect(-14.5, 0, 29, 14)
      size = 0.8 + 0.22 * scatter(place, index)
      pen.scale(size, size)
      pot = Path2D(pots[(place + index * 3) % pots.size])
      pen.fill(pot)
      pen.stroke(pot)
    })
  }
}

fn paint_ash(pen: CanvasRenderingContext2D, reach: F64, seconds: F64) {
  pen.fill_style = "#a6a6a8"
  drifts = (reach / 9.0).to_int_clamped(3, 40)
  for i in 0..=drifts {
    x = reach * (2.0 * F64(i) / F64(drifts) - 1.0)
    brush.dot(pen, x, floor + 16.0, 23.0 + 7.0 * scatter(i, 6))
  }

  for i in 0..drifts * 5 {
    fallen = (scatter(i, 7) + seconds * (0.06 + 0.08 * scatter(i, 8))).floor_mod(1.0)
    x = reach * (2.0 * scatter(i, 9) - 1.0) + 3.0 * (seconds + F64(i)).sin()
    brush.dot(pen, x, roof + (floor - roof) * fallen, 0.6 + scatter(i, 10))
  }
}

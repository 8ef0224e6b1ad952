// The dragon's hide, which is glazed like celadon: a hump over each chamber, legs and a tail.
import browser
import math { pi }

import ./brush { scatter }
import ./colors { rgb }
import ./slope { Slope, neck }

pub const outline = "#081413"
pub const hide = "#27594f"
pub const gilt = "#b8873f"
pub const crest = "#8f3421"

// The tail and the legs are drawn from where they meet the ground.
const tail = """
  M-30 -84C20 -92 50 -62 80 -70C100 -76 98 -96 96 -112H122C134 -76 124 -36 84 -26
  C50 -18 30 -4 -30 4Z
  """

const leg = """
  M-8 -40C6 -52 24 -40 21 -20C20 -10 28 -2 24 8C20 18 2 16 -8 19L-26 21Q-33 15 -26 8
  C-16 2 -4 4 3 0C-8 -10 -16 -28 -8 -40Z
  """

const claws =
  "M-24 7Q-36 4 -41 13L-28 12ZM-28 13Q-41 13 -44 23L-27 18ZM-24 18Q-34 22 -33 30L-17 20Z"

// Where the tail opens as a chimney.
pub fn chimney(hill: Slope) -> (F64, F64) {
  (hill.rump() + 109.0, hill.ground(hill.rump()) - 116.0)
}

pub fn paint(pen: CanvasRenderingContext2D, hill: Slope) {
  brush.at(pen, hill.rump(), hill.ground(hill.rump()), () => paint_tail(pen))
  paint_spines(pen, hill)
  hill.leaning(pen, neck, () => {
    length = hill.rump() - neck
    paint_scales(pen, trunk(hill), -30.0, length + 30.0)
    paint_belly(pen, length + 30.0)
  })
}

// How high the back is above the ground. It dips between one chamber and the next.
fn back(hill: Slope, x: F64) -> F64 {
  88.0 + 30.0 * ((hill.rump() - x) / hill.chamber_width() * pi).sin().abs()
}

// The outline from the neck to the rump, for a pen that leans from the neck.
pub fn trunk(hill: Slope) -> Path2D {
  length = hill.rump() - neck
  path = Path2D()
  path.move_to(-30, 0)
  for step in 0..=240 {
    x = (length + 30.0) * F64(step) / 240.0 - 30.0
    path.line_to(x, -back(hill, neck + x))
  }

  path.quadratic_curve_to(length + 22.0, -44, length + 8.0, 0)
  path.close_path()
  path
}

// Fills a shape with scales, and leaves the pen clipped to it.
fn paint_scales(pen: CanvasRenderingContext2D, shape: Path2D, left: F64, right: F64) {
  paint_part(pen, shape, hide)
  pen.clip(shape)
  pen.line_width = 0.8
  for column in reverse 0..((right - left) / 7.0).to_int_clamped(0, 1000) {
    for row in 0..13 {
      light = 0.4 * scatter(column, row) + 0.6 * F64(row) / 12.0
      pen.fill_style = rgb(17.0, 46.0, 45.0).mix(rgb(62.0, 122.0, 104.0), light).css()
      brush.dot(pen, left + F64(column) * 7.0, F64(column % 2 * 5 - row * 10), 6.4)
      pen.stroke()
    }
  }
}

fn paint_belly(pen: CanvasRenderingContext2D, length: F64) {
  pen.fill_style = brush.shades(pen, -9.0, 0.0, ["#8a6532", "#3b2a17"])
  pen.fill_rect(-30, -9, length + 30.0, 9)
  pen.fill_style = outline
  for plate in 0..(length / 11.0).to_int_clamped(0, 1000) { pen.fill_rect(plate * 11, -9, 1, 9) }
}

fn paint_spines(pen: CanvasRenderingContext2D, hill: Slope) {
  for i in reverse 0..((hill.rump() - neck) / 19.0).to_int_clamped(0, 1000) {
    x = neck + 10.0 + F64(i) * 19.0
    rise = (back(hill, x + 4.0) - back(hill, x - 4.0)) / 8.0 + hill.gradient()
    size = (back(hill, x) - 62.0) / 56.0
    paint_spine(pen, x, hill.ground(x) - back(hill, x), -rise.atan(), size)
  }
}

fn paint_spine(pen: CanvasRenderingContext2D, x: F64, y: F64, angle: F64, size: F64) {
  brush.at(pen, x, y, () => {
    pen.rotate(angle)
    pen.scale(size, size)
    paint_part(pen, Path2D("M-12 4Q-8 -15 11 -22Q5 -9 12 4Z"), crest)
  })
}

fn paint_tail(pen: CanvasRenderingContext2D) {
  for (x, y, angle) in [
    (12.0, -81.0, 0.2), (31.0, -76.0, 0.3), (50.0, -70.0, 0.2), (69.0, -68.0, -0.1),
  ] {
    paint_spine(pen, x, y, angle, 0.7)
  }

  paint_part(pen, Path2D("M92 -119H126L124 -110H94Z"), gilt)
  paint_scales(pen, Path2D(tail), -30.0, 140.0)
}

// The legs stand between chambers, where they hide the least.
pub fn paint_legs(pen: CanvasRenderingContext2D, hill: Slope) {
  for x in [hill.chamber_center(0) + hill.chamber_width() / 2.0, hill.rump() + 6.0] {
    hill.leaning(pen, x - 2.0, () => {
      size = min(hill.chamber_width() / 110.0, 0.78)
      pen.scale(size, size)
      paint_part(pen, Path2D(claws), "#e6d5ae")
      paint_part(pen, Path2D(leg), hide)
      pen.fill_style = brush.shades(pen, -46.0, 22.0, ["#3a7565", "#1f4a43", "#1a3d39"])
      pen.fill(Path2D(leg))
    })
  }
}

pub fn paint_part(pen: CanvasRenderingContext2D, shape: Path2D, color: Str) {
  pen.line_join = :round
  pen.line_width = 3
  pen.stroke_style = outline
  pen.stroke(shape)
  pen.fill_style = color
  pen.fill(shape)
}

// The night, the woods and the hill, none of which move.
import browser

import ./brush { scatter }
import ./colors { rgb }
import ./slope { Slope, neck }

pub fn paint(pen: CanvasRenderingContext2D, hill: Slope) {
  paint_sky(pen, hill)
  paint_ridge(pen, hill, 0.50, "#1d2039")
  paint_ridge(pen, hill, 0.68, "#16182b")
  for i in 0..46 {
    x = scatter(i, 4) * hill.width
    pen.fill_style = if i < 26 { "#111424" } else { "#0c0f1a" }
    brush.at(pen, x, hill.ground(x) + 6.0, () => paint_cedar(pen, 70.0 + scatter(i, 5) * 105.0))
  }

  paint_ground(pen, hill)
  brush.at(pen, 62.0, hill.ground(0.0) + 4.0, () => paint_stoker(pen))
}

fn paint_sky(pen: CanvasRenderingContext2D, hill: Slope) {
  pen.fill_style = brush.shades(pen, 0.0, hill.height, ["#0b0f24", "#2a2848", "#4a3348"])
  pen.fill_rect(0, 0, hill.width, hill.height)
  for i in 0..150 {
    pen.fill_style = rgb(225.0, 230.0, 255.0).css(0.15 + 0.6 * scatter(i, 0))
    (x, y) = (scatter(i, 1) * hill.width, scatter(i, 2) * hill.height * 0.6)
    brush.dot(pen, x, y, 0.4 + 0.7 * scatter(i, 3))
  }

  brush.haze(pen, 96.0, 62.0, 90.0, rgb(190.0, 200.0, 255.0), 0.18)
  pen.fill_style = "#efe9d6"
  pen.fill(Path2D("M100 42a20 20 0 1 0 14 29a17 17 0 0 1 -14 -29z"))
}

// `depth` is how far down the picture the ridge lies, from 0 to 1.
fn paint_ridge(pen: CanvasRenderingContext2D, hill: Slope, depth: F64, color: Str) {
  pen.begin_path()
  pen.move_to(0, hill.height)
  for step in 0..=120 {
    x = hill.width * F64(step) / 120.0
    swell = 24.0 * (x / 130.0 + depth * 20.0).sin() + 8.0 * (x / 41.0 + depth * 9.0).sin()
    pen.line_to(x, hill.height * depth + swell - x * 0.07)
  }

  pen.line_to(hill.width, hill.height)
  pen.fill_style = color
  pen.fill()
}

fn paint_cedar(pen: CanvasRenderingContext2D, height: F64) {
  pen.fill_rect(-1.5, -height / 2.0, 3, height / 2.0)
  for tier in 0..8 {
    top = height * (F64(tier) * 0.09 - 1.0)
    (reach, drop) = (height * (0.045 + F64(tier) * 0.02), height * 0.2)
    pen.begin_path()
    pen.move_to(-reach, top + drop)
    pen.quadratic_curve_to(-reach * 0.3, top + drop * 0.6, 0, top)
    pen.quadratic_curve_to(reach * 0.3, top + drop * 0.6, reach, top + drop)
    pen.fill()
  }
}

fn paint_ground(pen: CanvasRenderingContext2D, hill: Slope) {
  for layer, color in ["#241a17", "#1f1614", "#1a1312", "#161010"] {
    pen.begin_path()
    pen.move_to(0, hill.height)
    for step in 0..=120 {
      x = hill.width * F64(step) / 120.0
      thickness = 26.0 + 12.0 * (x - neck) / hill.width + 2.0 * (x / 60.0 + F64(layer)).sin()
      pen.line_to(x, hill.ground(x) - 3.0 + F64(layer) * thickness)
    }

    pen.line_to(hill.width, hill.height)
    pen.fill_style = color
    pen.fill()
  }
}

// Someone in a straw hat, with a log in their arms and the woodpile behind them.
fn paint_stoker(pen: CanvasRenderingContext2D) {
  for row in 0..4 {
    for place in 0..5 - row {
      pen.fill_style = if (row + place) % 2 == 0 { "#5c3d26" } else { "#452c1d" }
      brush.dot(pen, F64(place * 9 - 58) + F64(row) * 4.5, F64(-4 - row * 8), 4.2)
    }
  }

  pen.fill_style = "#303a5c"
  pen.fill(
    Path2D("M-11 0L-6 -20L-5 -36Q2 -45 8 -37L19 -28L17 -24L7 -29L7 -20L12 -9L11 0H6L0 -15L-6 0Z")
  )
  pen.fill_style = "#c58b62"
  brush.dot(pen, 5.0, -45.0, 4.5)
  pen.fill_style = "#a8843f"
  pen.fill(Path2D("M-8 -47L6 -56L17 -44ZM4 -24L33 -33L34 -29L5 -20Z"))
}

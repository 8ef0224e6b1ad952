// Flames, sparks and smoke. Each is worked out from the time alone, so none of them has any state.
import browser
import math { pi }

import ./brush { scatter }
import ./colors { glow, progress, rgb }

// A row of flames that stand on the origin, and lean with the draft.
pub fn paint_row(
  pen: CanvasRenderingContext2D,
  reach: F64,
  height: F64,
  celsius: F64,
  seconds: F64,
) {
  (tip, root) = (glow(celsius + 40.0), glow(celsius + 170.0))
  pen.fill_style = brush.shades(pen, -height, 0.0, [tip.css(0.15), root.css(0.7)])
  count = (reach / 4.0).to_int_clamped(6, 40)
  for i in 0..count {
    beat = seconds * (3.0 + 3.0 * scatter(i, 11)) + F64(i) * 2.4
    x = reach * (2.0 * (F64(i) + 0.5) / F64(count) - 1.0)
    tall = height * (0.7 + 0.2 * beat.sin() + 0.1 * (beat * 1.7).sin())
    sway = tall * 0.14 * (beat * 0.8).cos()
    pen.begin_path()
    pen.move_to(x - 8.0, 0)
    pen.bezier_curve_to(x - 14.0, -tall * 0.5, x + 8.0 - sway, -tall * 0.6, x + 9.0 + sway, -tall)
    pen.bezier_curve_to(x + 20.0 - sway, -tall * 0.6, x + 8.0, -tall * 0.4, x + 8.0, 0)
    pen.fill()
  }
}

// Sparks that rise from around the origin. Only a section at red heat or more has any.
pub fn paint_sparks(pen: CanvasRenderingContext2D, reach: F64, celsius: F64, seconds: F64) {
  for i in 0..(22.0 * progress(celsius, 650.0, 1300.0)).to_int_clamped(0, 22) {
    age = (scatter(i, 12) + seconds * (0.18 + 0.25 * scatter(i, 13))).floor_mod(1.0)
    x = reach * (2.0 * scatter(i, 14) - 1.0) + 40.0 * age + 7.0 * (age * 9.0 + F64(i)).sin()
    pen.fill_style = glow(1250.0 - 480.0 * age).css((age * pi).sin())
    brush.dot(pen, x, -95.0 * age, 1.5 - 0.8 * age)
  }
}

// A chimney smokes once it's warm, and shows flame near the end of a firing.
pub fn paint_plume(pen: CanvasRenderingContext2D, celsius: F64, seconds: F64) {
  smoke = rgb(150.0, 145.0, 160.0)
  for i in 0..12 {
    age = (F64(i) / 12.0 + seconds * 0.16).floor_mod(1.0)
    alpha = 0.3 * progress(celsius, 30.0, 300.0) * (age * pi).sin()
    x = 55.0 * age * age + 14.0 * age * (scatter(i, 15) - 0.5)
    brush.haze(pen, x, -70.0 * age, 11.0 + 24.0 * age, smoke, alpha)
  }

  strength = progress(celsius, 750.0, 1250.0)
  if strength == 0.0 { return }
  brush.haze(pen, 0.0, -14.0, 75.0, glow(950.0), 0.5 * strength)
  paint_row(pen, 8.0, 66.0 * strength, 940.0, seconds)
}

// The fire in the dragon's mouth, on its split logs. The origin is the middle of the lower jaw.
pub fn paint_hearth(pen: CanvasRenderingContext2D, celsius: F64, seconds: F64) {
  paint_row(pen, 46.0, 38.0 + 30.0 * progress(celsius, 0.0, 900.0), max(celsius, 880.0), seconds)
  pen.line_cap = :round
  pen.line_width = 7
  pen.stroke_style = "#431a0e"
  pen.stroke(Path2D("M-34 -5L28 -19M-26 -19L36 -9"))
}

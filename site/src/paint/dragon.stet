// Puts the picture of the kiln together, in a layer that stays still and one that burns.
import browser

import ./body
import ./brush
import ./chamber
import ./colors { glow, progress, rgb }
import ./flames
import ./head
import ./hillside
import ./slope { Slope, neck }

pub fn paint_still(pen: CanvasRenderingContext2D, hill: Slope) {
  hillside.paint(pen, hill)
  body.paint(pen, hill)
  brush.at(pen, neck, hill.ground(neck), () => head.paint_mane(pen))
}

// `heats` has each section's temperature in Celsius, or none for ash.
pub fn paint_fire(pen: CanvasRenderingContext2D, hill: Slope, heats: [F64?], seconds: F64) {
  for i, heat in heats {
    if heat is none { turn_gray(pen, hill, i) }
    hill.leaning(pen, hill.chamber_center(i), () => {
      chamber.paint(pen, hill, i, heat, out_of_step(seconds, i))
    })
  }

  body.paint_legs(pen, hill)
  brush.at(pen, neck, hill.ground(neck), () => {
    head.paint(pen, heats[0], seconds)
    if heats[0] is some(celsius) { shine(pen, -150.0, -45.0, 135.0, max(celsius, 600.0)) }
  })

  for i, heat in heats {
    celsius = heat else continue
    (x, width) = (hill.chamber_center(i), hill.chamber_width())
    shine(pen, x, hill.ground(x) - 55.0, width * 0.95, celsius)
    brush.at(pen, x, hill.ground(x) - 105.0, () => {
      flames.paint_sparks(pen, width * 0.4, celsius, out_of_step(seconds, i))
    })
  }

  if heats[heats.size - 1] is some(celsius) {
    (x, y) = body.chimney(hill)
    brush.at(pen, x, y, () => flames.paint_plume(pen, celsius, seconds))
  }
}

// Without this, every chamber would flicker in time with the others.
fn out_of_step(seconds: F64, index: Int) -> F64 { seconds + F64(index) * 7.3 }

// Firelight on the scales, the ground and the air.
fn shine(pen: CanvasRenderingContext2D, x: F64, y: F64, radius: F64, celsius: F64) {
  pen.global_composite_operation = :screen
  brush.haze(
    pen,
    x,
    y,
    radius,
    glow(min(celsius, 930.0)),
    0.75 * progress(celsius, 350.0, 1300.0).powi(2),
  )
  pen.global_composite_operation = :source_over
}

// Drains the color from the hide around a chamber that's ash.
fn turn_gray(pen: CanvasRenderingContext2D, hill: Slope, index: Int) {
  hill.leaning(pen, neck, () => {
    pen.clip(body.trunk(hill))
    pen.fill_style = rgb(112.0, 104.0, 108.0).css(0.72)
    width = hill.chamber_width()
    pen.fill_rect(hill.chamber_center(index) - width / 2.0 - neck, -130, width, 130)
  })
}

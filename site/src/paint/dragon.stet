// Puts the picture of the kiln together, in a layer that stays still and one that burns.
import browser

import ./body
import ./brush
import ./chamber
import ./head
import ./hillside
import ./slope { Slope, neck }

pub fn paint_still(pen: CanvasRenderingContext2D, hill: Slope) {
  hillside.paint(pen, hill)
  body.paint(pen, hill)
  brush.at(pen, neck, hill.ground(neck), () => head.paint_mane(pen))
}

// `heats` has each section's temperature in Celsius, or none for ash.
pub fn paint_fire(pen: CanvasRenderingContext2D, hill: Slope, heats: [F64?], seconds: F64) {
  for i, heat in heats {
    hill.leaning(pen, hill.chamber_center(i), () => chamber.paint(pen, hill, i, heat, seconds))
  }

  body.paint_legs(pen, hill)
  brush.at(pen, neck, hill.ground(neck), () => head.paint(pen, heats[0], seconds, () => {}))
}

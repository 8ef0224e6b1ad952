// Where the hill and the parts of the kiln are, in the picture's own units.
import browser

import ./brush { Surface }

// The picture is at least this large. A wide canvas gets a longer dragon, and a tall one gets a
// steeper hill.
const least_width = 860.0
const least_height = 350.0

// The head is to the left of this, on level ground.
pub const neck = 270.0

const tail_length = 170.0

pub data Slope { width: F64, height: F64, pixels_a_unit: F64, chambers: Int }

pub fn Slope.new(surface: Surface, chambers: Int) -> Slope {
  scale = min(surface.width / least_width, surface.height / least_height)
  Slope {
    width: surface.width / scale,
    height: surface.height / scale,
    pixels_a_unit: scale,
    chambers,
  }
}

pub fn Slope.gradient(self) -> F64 { (@height - 226.0) / (@width - neck) }

pub fn Slope.ground(self, x: F64) -> F64 { @height - 48.0 - max(x - neck, 0.0) * @gradient() }

// The chambers end here, and the tail begins.
pub fn Slope.rump(self) -> F64 { @width - tail_length }

pub fn Slope.chamber_width(self) -> F64 { (@rump() - neck - 30.0) / F64(@chambers) }

pub fn Slope.chamber_center(self, chamber: Int) -> F64 {
  @rump() - (F64(@chambers - chamber) - 0.5) * @chamber_width()
}

// Paints from the ground at `x`, with level lines leaning up the hill and upright ones upright.
pub fn Slope.leaning(self, pen: CanvasRenderingContext2D, x: F64, paint: fn()) {
  brush.at(pen, x, @ground(x), () => {
    pen.transform(1, -@gradient(), 0, 1, 0, 0)
    paint()
  })
}

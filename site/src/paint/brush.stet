// Small helpers that all of the paintings share.
import browser
import math { tau }

import ./colors { Color }

// A canvas's size in CSS pixels, and how many of the screen's pixels there are to each.
pub data Surface { width: F64, height: F64, density: F64 }

pub fn measure(canvas: HTMLCanvasElement) -> Surface {
  Surface {
    width: max(F64(canvas.client_width), 1.0),
    height: max(F64(canvas.client_height), 1.0),
    density: window.device_pixel_ratio.clamp(1.0, 2.0),
  }
}

// This also wipes the canvas and resets its pen.
pub fn resize(canvas: HTMLCanvasElement, surface: Surface) {
  canvas.width = (surface.width * surface.density).round().to_int_clamped(1, 8192)
  canvas.height = (surface.height * surface.density).round().to_int_clamped(1, 8192)
}

// A number from 0 to 1 that looks random, but is always the same for the same arguments. With it,
// stars, sparks and flakes need no state.
pub fn scatter(index: Int, salt: Int) -> F64 {
  ((F64(index) * 12.9898 + F64(salt) * 78.233).sin() * 43_758.5453).floor_mod(1.0)
}

pub fn dot(pen: CanvasRenderingContext2D, x: F64, y: F64, radius: F64) {
  pen.begin_path()
  pen.arc(x, y, radius, 0, tau)
  pen.fill()
}

// A round patch of color that fades to nothing at its edge.
pub fn haze(pen: CanvasRenderingContext2D, x: F64, y: F64, radius: F64, color: Color, alpha: F64) {
  fade = pen.create_radial_gradient(x, y, 0, x, y, radius)
  fade.add_color_stop(0, color.css(alpha))
  fade.add_color_stop(0.5, color.css(alpha * 0.4))
  fade.add_color_stop(1, color.css(0.0))
  pen.fill_style = fade
  pen.fill_rect(x - radius, y - radius, 2.0 * radius, 2.0 * radius)
}

// A gradient that runs down through evenly spaced colors.
pub fn shades(
  pen: CanvasRenderingContext2D,
  top: F64,
  bottom: F64,
  colors: [Text],
) -> CanvasGradient {
  gradient = pen.create_linear_gradient(0, top, 0, bottom)
  for i, color in colors {
    gradient.add_color_stop(F64(i) / F64(colors.size - 1), color)
  }

  gradient
}

// Paints with the origin moved to a point, and then puts the pen back as it was.
pub fn at(pen: CanvasRenderingContext2D, x: F64, y: F64, paint: fn()) {
  pen.save()
  pen.translate(x, y)
  paint()
  pen.restore()
}

// The color of heat, and the color that stands for each section.

pub data Color { red: F64, green: F64, blue: F64 }

pub fn rgb(red: F64, green: F64, blue: F64) -> Color { Color { red, green, blue } }

pub fn Color.css(self, alpha: F64 = 1.0) -> Text {
  "rgb({@red.round()} {@green.round()} {@blue.round()} / {alpha.to_fixed(3)})"
}

pub fn Color.mix(self, other: Color, share: F64) -> Color {
  rgb(
    @red + (other.red - @red) * share,
    @green + (other.green - @green) * share,
    @blue + (other.blue - @blue) * share,
  )
}

// What a potter sees through a spy hole at each temperature in Celsius: black heat, dull red,
// cherry, orange, yellow and white.
const glows = [
  (0.0, rgb(24.0, 17.0, 20.0)),
  (250.0, rgb(58.0, 24.0, 18.0)),
  (500.0, rgb(108.0, 24.0, 14.0)),
  (700.0, rgb(178.0, 38.0, 12.0)),
  (850.0, rgb(226.0, 76.0, 14.0)),
  (1000.0, rgb(251.0, 142.0, 32.0)),
  (1150.0, rgb(255.0, 200.0, 84.0)),
  (1300.0, rgb(255.0, 242.0, 190.0)),
  (1450.0, rgb(255.0, 255.0, 245.0)),
]

pub fn glow(celsius: F64) -> Color {
  above = max(glows.find_where(((degrees, _)) => degrees > celsius) else (glows.size - 1), 1)
  ((low, cooler), (high, hotter)) = (glows[above - 1], glows[above])
  cooler.mix(hotter, progress(celsius, low, high))
}

// How far a value has come from `low` to `high`, from 0 to 1.
pub fn progress(value: F64, low: F64, high: F64) -> F64 {
  ((value - low) / (high - low)).clamp(0.0, 1.0)
}

// Neighbors differ in hue, so that their curves can be told apart when they are stacked.
const glazes: [Literal] = [
  "#ff7a59", "#ffc14d", "#b5dd6a", "#54d6c0", "#6db4ff", "#c79bff",
  "#ff94c9", "#f3e3c3", "#d9985f", "#5fb874", "#b8ecff", "#8c8cff",
]

pub fn of_section(section: Int) -> Literal { glazes[section % glazes.size] }

expect glow(-40.0) == glow(0.0) and glow(3000.0) == glow(1450.0)
expect glow(600.0) == rgb(143.0, 31.0, 13.0)

import ./field { ramp }

// Red, green and blue, each from 0 to 255.
pub data Color { red: F64, green: F64, blue: F64 }
pub Color is vector

pub fn Color.new(red: F64, green: F64, blue: F64) -> Color { Color { red, green, blue } }

pub const raw_yolk = Color(247.0, 158.0, 18.0)
pub const finished_sauce = Color(253.0, 233.0, 158.0)
pub const melted_butter = Color(226.0, 178.0, 24.0)
pub const scrambled = Color(255.0, 244.0, 200.0)
const daylight = Color(255.0, 254.0, 246.0)

pub fn Color.toward(self, other: Color, share: F64) -> Color { self + (other - self) * share }

// This color on a surface that leans right and toward the viewer by these slopes, in the light of a
// window on the left. Light scatters inside a sauce, so its shadows are golden and not gray.
pub fn Color.lit(self, right: F64, forward: F64, gloss: F64) -> Color {
  up = 1.0 / (1.0 + right * right + forward * forward).sqrt()
  shadow = 0.76 - (0.76 - 0.62 * right - 0.2 * forward) * up
  shaded = Color(
    @red * (1.0 - 0.17 * shadow),
    @green * (1.0 - 0.33 * shadow),
    @blue * (1.0 - 0.7 * shadow),
  )
  facing = (0.89 - 0.42 * right + 0.177 * forward) * up
  shaded.toward(daylight, gloss * ramp(facing, 0.965, 0.997))
}

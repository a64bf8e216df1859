import colors
import ../rules/vector { Vector }
import ./field { ramp, within }

// Red, green and blue, each from 0 to 255.
pub data Color { red: F64, green: F64, blue: F64 }
pub Color is vector

pub fn Color.new(red: F64, green: F64, blue: F64) -> Color { Color { red, green, blue } }

const raw_yolk = Color(249.0, 150.0, 16.0)
const custard = Color(253.0, 216.0, 62.0)
const finished_sauce = Color(252.0, 228.0, 140.0)
pub const melted_butter = Color(224.0, 168.0, 14.0)
pub const scrambled = Color(255.0, 244.0, 200.0)
const daylight = Color(255.0, 254.0, 246.0)

// A surface that leans this way reflects the window.
const mirroring_lean = Vector { x: -0.32, y: -0.12 }

pub fn Color.toward(self, other: Color, share: F64) -> Color { self + (other - self) * share }

// In a string, this is the color as CSS writes it. It isn't Text, which markup refuses as a color.
pub fn Color.css(self) -> colors.Color {
  colors.rgb(nearest(@red), nearest(@green), nearest(@blue))
}

fn nearest(channel: F64) -> u8 { u8(channel.round().to_int_clamped(0, 255)) }

// The first few droplets make the most difference to the eye.
pub fn of_sauce(paleness: F64) -> Color {
  raw_yolk.toward(custard, within(paleness * 2.2, 1.0)).toward(finished_sauce, paleness * paleness)
}

// This color on a surface that leans right and toward the viewer by these slopes, in the light of a
// window on the left. Light scatters inside a sauce, so its shadows are golden and not gray.
pub inline fn Color.lit(self, lean: Vector, gloss: F64) -> Color {
  up = 1.0 / (1.0 + lean.length_squared()).sqrt()
  shadow = 0.76 - (0.76 - 0.62 * lean.x - 0.2 * lean.y) * up
  shaded = Color(
    @red * (1.0 - 0.17 * shadow),
    @green * (1.0 - 0.33 * shadow),
    @blue * (1.0 - 0.7 * shadow),
  )
  glare = (lean - mirroring_lean).length_squared()
  shaded.toward(
    daylight,
    gloss * (0.75 * ramp(glare, 0.045, 0.022) + 0.25 * ramp(glare, 0.14, 0.0)),
  )
}

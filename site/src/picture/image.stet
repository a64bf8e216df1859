// The pixels that the sauce is painted into.
import ../rules/vector { Vector }
import ./color { Color }
import ./field { within }
import ./relief { side }

// There's a column for each of the relief's, and room above and below for ridges and peaks.
pub const margin = 80
pub const rows = side + 2 * margin

// How many rows tall a height of 1 is drawn.
pub const rows_per_height = F64(side) * 0.74

// Each pixel has four bytes, which are red, green, blue and opacity.
pub data Image { bytes: List<u8> }

pub fn Image.new() -> Image { Image { bytes: List.filled(side * rows * 4, u8(0)) } }

pub inline fn Image.put(edit self, column: Int, row: Int, shade: Color, opacity: F64) {
  at = (row * side + column) * 4
  @bytes[at] = byte(shade.red)
  @bytes[at + 1] = byte(shade.green)
  @bytes[at + 2] = byte(shade.blue)
  @bytes[at + 3] = byte(opacity * 255.0)
}

// Paints over what's there, letting some of it show through.
pub fn Image.cover(edit self, column: Int, row: Int, shade: Color, opacity: F64) {
  if opacity <= 0.0 { return }
  at = (row * side + column) * 4
  under = Color(F64(@bytes[at]), F64(@bytes[at + 1]), F64(@bytes[at + 2]))
  together = opacity + (1.0 - opacity) * F64(@bytes[at + 3]) / 255.0
  @put(column, row, under.toward(shade, opacity / together), together)
}

// Whether a point is on the sauce's disc, or on a peak above it. It's in radii, from the middle.
pub fn Image.is_drawn_at(self, point: Vector) -> Bool {
  if point.length() < 1.0 { return true }
  column = ((point.x + 1.0) * F64(side / 2)).floor().to_int_clamped()
  row = ((point.y + 1.0) * F64(side / 2)).floor().to_int_clamped() + margin
  0 <= column < side and 0 <= row < rows and @bytes[(row * side + column) * 4 + 3] > 0
}

fn byte(value: F64) -> u8 { u8(within(value + 0.5, 255.0).to_int_clamped()) }

// Paints the top of the sauce pixel by pixel, as a small lit landscape.
import ../rules/vector { Vector }
import ./color { Color }
import ./field { Field, ramp }
import ./look { Look }
import ./relief { Relief, side }

// The image has a column for each of the relief's, and room above and below for its ridges.
pub const margin = 40
pub const rows = side + 2 * margin

// How many rows tall a height of 1 is drawn.
const rows_per_height = F64(side) * 0.74

// Returns four bytes for each pixel.
pub fn paint(shape: Relief, look: Look) -> List<u8> {
  var pixels = List.filled(side * rows * 4, u8(0))

  // This goes from front to back, and a cell only shows where it rises above those before it.
  var skyline = List.filled(side, rows)
  for row in reverse 1..side - 1 {
    y = shape.height.middle_of(row)
    (paleness, streaks) = (look.paleness.line_at(y, side), look.streaks.line_at(y, side))
    (grease, curds) = (look.grease.line_at(y, side), look.curds.line_at(y, side))
    (first, end) = shape.height.span_of(row)
    for column in first..end {
      top = (F64(row + margin) - shape.height.get(column, row) * rows_per_height).to_int_clamped()
      bottom = if skyline[column] == rows { max(top, row + margin) + 1 } else { skyline[column] }
      if top >= bottom { continue }

      point = Vector(shape.height.middle_of(column), y)
      lean = fall(shape.height, column, row) + meniscus(point)
      grain = shape.grain.get(column, row)
      var shade = color.of_sauce(paleness[column] + streaks[column] * (0.5 - grain)).lit(lean, 0.62)
      if grain < grease[column] {
        shade = under_grease(shade, lean, grease[column] - grain, fall(shape.grain, column, row))
      } else if 1.0 - grain < curds[column] {
        shade = under_curd(shade, lean, curds[column] - 1.0 + grain, fall(shape.grain, column, row))
      }

      opacity = ramp(point.length_squared(), 0.985, 0.955)
      for line in top..bottom { put(edit pixels, column, line, shade, opacity) }
      skyline[column] = top
    }
  }

  pixels
}

// The sauce is slightly domed, and climbs a little where it meets the wall.
fn meniscus(point: Vector) -> Vector {
  outward = point.length_squared()
  point * (0.06 + 0.2 * outward - 0.8 * ramp(outward, 0.8, 1.06))
}

// A pool has a rounded edge, which catches the light. Dividing the `depth` into the grain by the
// grain's steepness gives the distance from that edge.
fn under_grease(sauce: Color, lean: Vector, depth: F64, grain_fall: Vector) -> Color {
  gentleness = 1.0 / (grain_fall.length() + 0.5)
  edge = grain_fall * (-0.75 * gentleness * ramp(depth * gentleness, 0.035, 0.0))
  sauce.toward(color.melted_butter.lit(lean + edge, 0.85), ramp(depth * gentleness, 0.0, 0.008))
}

fn under_curd(sauce: Color, lean: Vector, depth: F64, grain_fall: Vector) -> Color {
  gentleness = 1.0 / (grain_fall.length() + 0.5)
  edge = grain_fall * (1.6 * gentleness * ramp(depth * gentleness, 0.05, 0.0))
  sauce.toward(color.scrambled.lit(lean + edge, 0.0), ramp(depth * gentleness, 0.0, 0.008))
}

// How steeply a field falls to the right and toward the viewer.
inline fn fall(values: Field, column: Int, row: Int) -> Vector {
  right = values.get(column - 1, row) - values.get(column + 1, row)
  Vector(right, values.get(column, row - 1) - values.get(column, row + 1)) * (F64(side) / 4.0)
}

fn put(edit pixels: [u8], column: Int, line: Int, shade: Color, opacity: F64) {
  at = (line * side + column) * 4
  pixels[at] = byte(shade.red)
  pixels[at + 1] = byte(shade.green)
  pixels[at + 2] = byte(shade.blue)
  pixels[at + 3] = byte(opacity * 255.0)
}

fn byte(value: F64) -> u8 { u8(value.to_int_clamped(0, 255)) }

// Paints the top of the sauce pixel by pixel, as a small lit landscape.
import ../rules/vector { Vector }
import ./color { Color }
import ./field { Field, ramp }
import ./image { Image, margin, rows, rows_per_height }
import ./look { Look, Strip }
import ./relief { Relief, side }

// `swell` is how far the wobble has lifted each part of the sauce.
pub fn paint(shape: Relief, look: Look, swell: Field) -> Image {
  var picture = Image()

  // This goes from front to back, and a cell only shows where it rises above those before it.
  var skyline = List.filled(side, rows)
  for row in reverse 1..side - 1 {
    y = shape.height.middle_of(row)
    (strip, lift) = (look.strip_at(y, side), swell.line_at(y, side))
    (first, end) = shape.height.span_of(row)
    for column in first..end {
      height = shape.height.get(column, row) + lift[column]
      top = (F64(row + margin) - height * rows_per_height).to_int_clamped()
      bottom = if skyline[column] == rows { max(top, row + margin) + 1 } else { skyline[column] }
      if top >= bottom { continue }

      point = Vector(shape.height.middle_of(column), y)
      lean = fall(shape.height, column, row) + meniscus(point) + Vector(4.0 * lift[column], 0.0)
      shade = color_of(strip, shape.grain, column, row, lean)
      opacity = ramp(point.length_squared(), 0.985, 0.955)
      for line in top..bottom { picture.put(column, line, shade, opacity) }
      skyline[column] = top
    }
  }

  picture
}

inline fn color_of(strip: Strip, grain: Field, column: Int, row: Int, lean: Vector) -> Color {
  fleck = grain.get(column, row)
  sauce_color =
    color.of_sauce(strip.paleness[column] + strip.streaks[column] * (0.5 - fleck)).lit(lean, 0.62)
  if fleck < strip.grease[column] {
    under_grease(sauce_color, lean, strip.grease[column] - fleck, fall(grain, column, row))
  } else if 1.0 - fleck < strip.curds[column] {
    under_curd(sauce_color, lean, strip.curds[column] - 1.0 + fleck, fall(grain, column, row))
  } else {
    sauce_color
  }
}

// The sauce is slightly domed, and climbs a little where it meets the wall.
fn meniscus(point: Vector) -> Vector {
  outward = point.length_squared()
  point * (0.06 + 0.2 * outward - 0.8 * ramp(outward, 0.8, 1.06))
}

// A pool has a rounded edge, which catches the light. Dividing the `depth` into the grain by the
// grain's steepness gives the distance from that edge.
fn under_grease(sauce_color: Color, lean: Vector, depth: F64, grain_fall: Vector) -> Color {
  gentleness = 1.0 / (grain_fall.length() + 0.5)
  edge = grain_fall * (-0.75 * gentleness * ramp(depth * gentleness, 0.035, 0.0))
  sauce_color.toward(
    color.melted_butter.lit(lean + edge, 0.85),
    ramp(depth * gentleness, 0.0, 0.008),
  )
}

fn under_curd(sauce_color: Color, lean: Vector, depth: F64, grain_fall: Vector) -> Color {
  gentleness = 1.0 / (grain_fall.length() + 0.5)
  edge = grain_fall * (1.6 * gentleness * ramp(depth * gentleness, 0.05, 0.0))
  sauce_color.toward(color.scrambled.lit(lean + edge, 0.0), ramp(depth * gentleness, 0.0, 0.008))
}

// How steeply a field falls to the right and toward the viewer.
inline fn fall(values: Field, column: Int, row: Int) -> Vector {
  right = values.get(column - 1, row) - values.get(column + 1, row)
  Vector(right, values.get(column, row - 1) - values.get(column, row + 1)) * (F64(side) / 4.0)
}

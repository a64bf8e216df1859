// Lines through a list of points. The same list is both drawn and pointed at, so the two agree.
import ../rules/vector { Vector }

// Points along a Bézier curve, close enough together to look smooth.
pub fn curve(controls: [Vector]) -> List<Vector> {
  List.filled_by(17, step => point_along(controls, F64(step) / 16.0))
}

fn point_along(controls: [Vector], share: F64) -> Vector {
  if controls.size == 1 { return controls[0] }
  from = point_along(controls[..controls.size - 1], share)
  from + (point_along(controls[1..], share) - from) * share
}

// Whether a stroke of this width along the line would paint any of the point's pixel.
pub fn is_on(line: [Vector], width: F64, point: Vector) -> Bool {
  for i in 1..line.size {
    (span, offset) = (line[i] - line[i - 1], point - line[i - 1])
    if span == Vector {} { continue }
    share = (offset.cross(span.quarter_turn()) / span.length_squared()).clamp(0.0, 1.0)
    if (offset - span * share).length() <= width / 2.0 + 1.0 { return true }
  }

  false
}

// The line has to end where it began.
pub fn is_inside(line: [Vector], point: Vector) -> Bool {
  var crossings = 0
  for i in 1..line.size {
    (from, to) = (line[i - 1] - point, line[i] - point)
    if (from.y > 0.0) != (to.y > 0.0) and (from.cross(to) > 0.0) == (to.y > 0.0) { crossings += 1 }
  }

  crossings % 2 == 1
}

test "an arch has its top, its stroke and its inside where they should be" {
  arch = curve([Vector(-20.0, 0.0), Vector(0.0, -40.0), Vector(20.0, 0.0)]) + [Vector(-20.0, 0.0)]
  expect arch[8] == Vector(0.0, -20.0)
  expect is_on(arch, 4.0, Vector(0.0, 2.5)) and not is_on(arch, 4.0, Vector(0.0, 3.5))
  expect is_on(arch, 4.0, Vector(22.5, 0.0)) and not is_on(arch, 4.0, Vector(23.5, 0.0))
  expect is_inside(arch, Vector(0.0, -19.0)) and is_inside(arch, Vector(-15.0, -5.0))
  for x in [-30.0, -15.0, 15.0, 30.0] { expect not is_inside(arch, Vector(x, -15.0)) }
}

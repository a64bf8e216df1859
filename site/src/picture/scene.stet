// Where things are in the picture, which looks down into the bowl at a slant.
import ../rules/bowl { Bowl }
import ../rules/pouring { jugful }
import ../rules/vector { Vector }

pub const width = 960.0
pub const height = 660.0

// A level circle is drawn this much less tall than it's wide.
pub const squash = 0.56

pub const rim_center = Vector { x: 480.0, y: 275.0 }
pub const rim_radius = 335.0

// A press this close to the middle of the jug or an ingredient is near it. That takes in a
// fingertip at the edge, and no two of them are close enough to share a pixel.
pub const prop_reach = 72.0

// Whether a point this far from the middle of a level circle is inside it, or on a stroke round it.
pub fn is_on_oval(offset: Vector, radius: F64, stroke_width: F64) -> Bool {
  beyond = stroke_width / 2.0 + 1.0
  Vector(offset.x / (radius + beyond), offset.y / (radius * squash + beyond)).length() <= 1.0
}

// The top of the sauce, which rises and widens as the bowl fills.
pub data Level { center: Vector, radius: F64 }

pub fn Level.of(bowl: Bowl) -> Level {
  poured = F64(bowl.butter())
  fullness = poured / (poured + F64(jugful))
  Level {
    center: rim_center + Vector(0.0, 52.0 - 44.0 * fullness),
    radius: 245.0 + 84.0 * fullness,
  }
}

pub fn Level.to_picture(self, point: Vector) -> Vector {
  @center + Vector(point.x, point.y * squash) * @radius
}

pub fn Level.to_sauce(self, pixel: Vector) -> Vector {
  Vector(pixel.x - @center.x, (pixel.y - @center.y) / squash) / @radius
}

test "a point in the sauce is found again from where it's drawn" {
  level = Level.of(Bowl())
  expect (level.to_sauce(level.to_picture(Vector(0.3, -0.7))) - Vector(0.3, -0.7)).length() < 0.001
}

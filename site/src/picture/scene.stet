// Where things are in the picture, which looks down into the bowl at a slant.
import ../rules/bowl { Bowl }
import ../rules/pouring { jugful }
import ../rules/vector { Vector }

pub const width = 960.0
pub const height = 660.0

// A level circle is drawn this much less tall than it's wide.
pub const squash = 0.56

pub const rim_center = Vector { x: 480.0, y: 275.0 }
pub const rim_radius = 335.0

// The things that stand on the counter, each of which can be clicked.
pub table Prop | center: Vector {
  jug          | Vector { x: 104.0, y: 530.0 }
  water        | Vector { x: 884.0, y: 400.0 }
  eggs         | Vector { x: 850.0, y: 572.0 }
  lemon        | Vector { x: 74.0, y: 366.0 }
  salt         | Vector { x: 70.0, y: 216.0 }
}

// Whether a point this far from the middle of a level circle is inside it, or on a stroke round it.
pub fn is_on_oval(offset: Vector, radius: F64, stroke_width: F64) -> Bool {
  beyond = stroke_width / 2.0 + 1.0
  Vector(offset.x / (radius + beyond), offset.y / (radius * squash + beyond)).length() <= 1.0
}

// The prop that a press is near enough to, if it's on nothing else.
pub fn prop_near(pixel: Vector, is_jug_lifted: Bool) -> Prop? {
  if is_jug_lifted and (pixel - Vector(285.0, 110.0)).length() < 72.0 { return :jug }
  Prop.all.first_where(prop => (prop.center - pixel).length() < 72.0)
}

// The top of the sauce, which rises and widens as the bowl fills.
pub data Level { center: Vector, radius: F64 }

pub fn Level.of(sauce: Bowl) -> Level {
  poured = F64(sauce.butter())
  fullness = poured / (poured + F64(jugful))
  Level {
    center: rim_center + Vector(0.0, 52.0 - 44.0 * fullness),
    radius: 245.0 + 84.0 * fullness,
  }
}

pub fn Level.to_picture(self, point: Vector) -> Vector {
  @center + Vector(point.x, point.y * squash) * @radius
}

pub fn Level.to_sauce(self, pixel: Vector) -> Vector {
  Vector(pixel.x - @center.x, (pixel.y - @center.y) / squash) / @radius
}

test "a point in the sauce is found again from where it's drawn" {
  level = Level.of(Bowl())
  expect (level.to_sauce(level.to_picture(Vector(0.3, -0.7))) - Vector(0.3, -0.7)).length() < 0.001
}

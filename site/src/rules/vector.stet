// A position or a velocity in the plane, with y pointing down the screen.
pub data Vector { x: F64 = 0.0, y: F64 = 0.0 }
pub Vector is vector

pub fn Vector.new(x: F64, y: F64) -> Vector { Vector { x, y } }
pub fn Vector.at_angle(angle: F64) -> Vector { Vector(angle.cos(), angle.sin()) }

pub fn Vector.length_squared(self) -> F64 { @x * @x + @y * @y }
pub fn Vector.length(self) -> F64 { @length_squared().sqrt() }

// How strongly `other` turns clockwise about this one.
pub fn Vector.cross(self, other: Vector) -> F64 { @x * other.y - @y * other.x }
pub fn Vector.quarter_turn(self) -> Vector { Vector(-@y, @x) }

pub fn Vector.limited_to(self, most: F64) -> Vector {
  if @length() > most { self * (most / @length()) } else { self }
}

expect Vector(6.0, -8.0).limited_to(5.0) == Vector(3.0, -4.0)
expect Vector(0.0, 0.0).limited_to(5.0) == Vector(0.0, 0.0)

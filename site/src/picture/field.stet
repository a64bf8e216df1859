import random
import ../rules/vector { Vector }

// A number for each cell of a square that just covers the sauce.
pub data Field { side: Side, values: List<F32> }

pub type Side = Int where 2 <= it <= 1024

pub fn Field.new(side: Side) -> Field { Field { side, values: List.filled(side * side, F32(0.0)) } }

pub fn Field.of(side: Side, value_at: fn(Vector) -> F64) -> Field {
  var field = Field(side)
  for row in 0..side {
    for column in 0..side {
      field.set(column, row, value_at(Vector(field.middle_of(column), field.middle_of(row))))
    }
  }

  field
}

pub fn Field.get(self, column: Int, row: Int) -> F64 { F64(@values[row * @side + column]) }

pub fn Field.set(edit self, column: Int, row: Int, value: F64) {
  @values[row * @side + column] = F32(value)
}

// Where the middle of a row or a column is, from -1 to 1.
pub fn Field.middle_of(self, line: Int) -> F64 { (F64(line) + 0.5) * (2.0 / F64(@side)) - 1.0 }

// The rows or columns that lie within `radius` of `middle`, leaving out the first and the last, so
// that each has a neighbor on both sides.
pub fn Field.lines_near(self, middle: F64, radius: F64) -> (Int, Int) {
  half = F64(@side) / 2.0
  first = ((middle - radius + 1.0) * half).to_int_clamped(1, @side - 1)
  (first, ((middle + radius + 1.0) * half + 1.0).to_int_clamped(first, @side - 1))
}

// The columns in which a row crosses the sauce.
pub fn Field.span_of(self, row: Int) -> (Int, Int) {
  y = @middle_of(row)
  @lines_near(0.0, (1.0 - y * y).sqrt())
}

// The value at any point, blended from the four cells around it.
pub fn Field.sample(self, point: Vector) -> F64 {
  half = F64(@side) / 2.0
  @blend(@locate((point.x + 1.0) * half - 0.5, (point.y + 1.0) * half - 0.5))
}

// A place that lies between a cell and its neighbors to the right and below.
pub type Between { column: Int, row: Int, right: F64, down: F64 }

pub inline fn Field.locate(self, across: F64, down: F64) -> Between {
  last = F64(@side - 1)
  (x, y) = (within(across, last), within(down, last))
  (column, row) = (min(x.to_int_clamped(), @side - 2), min(y.to_int_clamped(), @side - 2))
  Between { column, row, right: x - F64(column), down: y - F64(row) }
}

pub inline fn Field.blend(self, at: Between) -> F64 {
  above = mix(@get(at.column, at.row), @get(at.column + 1, at.row), at.right)
  below = mix(@get(at.column, at.row + 1), @get(at.column + 1, at.row + 1), at.right)
  mix(above, below, at.down)
}

// Samples a whole line across the field, far faster than a point at a time. `count` has to be an
// even multiple of the side.
pub fn Field.line_at(self, y: F64, count: Side) -> List<F64> {
  stretch = count / @side
  knots = List.filled_by(@side, column => @sample(Vector(@middle_of(column), y)))
  var line = List.filled(count, knots[0])
  for column in 0..@side {
    start = column * stretch + stretch / 2
    step = (knots[min(column + 1, @side - 1)] - knots[column]) / F64(stretch)
    var value = knots[column] + step / 2.0
    for at in start..min(start + stretch, count) {
      line[at] = value
      value += step
    }
  }

  line
}

// Clamps a number from 0 to `most`. In Wasm this is faster than `clamp`, which has NaN to look for.
pub inline fn within(value: F64, most: F64) -> F64 {
  if value > most { most } else if value > 0.0 { value } else { 0.0 }
}

pub fn mix(from: F64, to: F64, share: F64) -> F64 { from + (to - from) * share }

// Rises smoothly from 0 at `from` to 1 at `to`.
pub inline fn ramp(value: F64, from: F64, to: F64) -> F64 {
  share = within((value - from) * (1.0 / (to - from)), 1.0)
  share * share * (3.0 - 2.0 * share)
}

// Rounded blotches, whose values are spread about evenly from 0 to 1. So the cells that are below
// 0.3 cover about 30% of the field.
pub fn Field.blotches(side: Side, frequency: F64, seed: Int) -> Field {
  var rng = random.new(seed)
  waves = List.filled_by(16, i => {
    (Vector.at_angle(F64(i) * 2.4) * (frequency * (0.4 + rng.float())), rng.float() * 6.3)
  })

  Field.of(side, point => {
    sum = waves.sum(((heading, phase)) => (heading.cross(point) + phase).sin())
    1.0 / (1.0 + (-0.6 * sum).exp())
  })
}

test "a sample blends the cells around it, and stops at the edge" {
  field = Field { side: 2, values: [0.0, 4.0, 8.0, 16.0] }
  expect field.sample(Vector {}) == 7.0 and field.sample(Vector(0.0, -9.0)) == 2.0
  expect field.sample(Vector(9.0, 9.0)).is_near(16.0, 0.001)
  expect field.line_at(0.0, 4) == [4.0, 5.5, 8.5, 10.0]
}

test "blotches cover about the share that they're cut at" {
  percent = each(10, 50, 80)
  covered = Field.blotches(100, 30.0, 1).values.count(value => F64(value) * 100.0 < F64(percent))
  expect (covered / 100 - percent).abs() <= 3
}

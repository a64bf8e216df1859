import random
import ../rules/vector { Vector }

// A number for each cell of a square that just covers the sauce.
pub data Field { side: Side, values: List<F32> }

pub type Side = Int where 2 <= it <= 1024

pub fn Field.new(side: Side) -> Field { Field { side, values: List.filled(side * side, F32(0.0)) } }

pub fn Field.get(self, column: Int, row: Int) -> F64 { F64(@values[row * @side + column]) }

pub fn Field.set(edit self, column: Int, row: Int, value: F64) {
  @values[row * @side + column] = F32(value)
}

// Where the middle of a row or a column is, from -1 to 1.
pub fn Field.middle_of(self, line: Int) -> F64 { (F64(line) + 0.5) * 2.0 / F64(@side) - 1.0 }

// The rows or columns that lie within `radius` of `middle`, leaving out the first and the last, so
// that each has a neighbor on both sides.
pub fn Field.lines_near(self, middle: F64, radius: F64) -> (Int, Int) {
  half = F64(@side) / 2.0
  first = ((middle - radius + 1.0) * half).to_int_clamped(1, @side - 1)
  (first, ((middle + radius + 1.0) * half + 1.0).to_int_clamped(first, @side - 1))
}

// The columns in which a row crosses the sauce.
pub fn Field.span_of(self, row: Int) -> (Int, Int) {
  y = @middle_of(row)
  @lines_near(0.0, (1.0 - y * y).sqrt())
}

// The value at any point, blended from the four cells around it.
pub fn Field.sample(self, x: F64, y: F64) -> F64 {
  size = F64(@side)
  across = ((x + 1.0) * size / 2.0 - 0.5).clamp(0.0, size - 1.0)
  down = ((y + 1.0) * size / 2.0 - 0.5).clamp(0.0, size - 1.0)
  column = across.to_int_clamped(0, @side - 2)
  row = down.to_int_clamped(0, @side - 2)
  above = mix(@get(column, row), @get(column + 1, row), across - F64(column))
  below = mix(@get(column, row + 1), @get(column + 1, row + 1), across - F64(column))
  mix(above, below, down - F64(row))
}

pub fn mix(from: F64, to: F64, share: F64) -> F64 { from + (to - from) * share }

// Rises smoothly from 0 at `from` to 1 at `to`.
pub fn ramp(value: F64, from: F64, to: F64) -> F64 {
  share = ((value - from) / (to - from)).clamp(0.0, 1.0)
  share * share * (3.0 - 2.0 * share)
}

// Rounded blotches, whose values are spread about evenly from 0 to 1. So the cells that are below
// 0.3 cover about 30% of the field.
pub fn Field.blotches(side: Side, frequency: F64, seed: Int) -> Field {
  var rng = random.new(seed), field = Field(side)
  waves = List.filled_by(16, i => {
    (Vector.at_angle(F64(i) * 2.4) * (frequency * (0.4 + rng.float())), rng.float() * 6.3)
  })

  for row in 0..side {
    for column in 0..side {
      (x, y) = (field.middle_of(column), field.middle_of(row))
      sum = waves.sum(((heading, phase)) => (heading.x * x + heading.y * y + phase).sin())
      field.set(column, row, 1.0 / (1.0 + (-0.6 * sum).exp()))
    }
  }

  field
}

test "a sample blends the cells around it, and stops at the edge" {
  field = Field { side: 2, values: [0.0, 4.0, 8.0, 16.0] }
  expect [field.sample(0.0, 0.0), field.sample(0.0, -0.5), field.sample(7.0, 7.0)]
    == [7.0, 2.0, 16.0]
}

test "blotches cover about the share that they're cut at" {
  percent = each(10, 50, 80)
  covered = Field.blotches(100, 30.0, 1).values.count(value => F64(value) * 100.0 < F64(percent))
  expect (covered / 100 - percent).abs() <= 3
}

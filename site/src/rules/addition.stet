// What the cook can add from the counter, and take back.
import ./grid { Place }
import ./mixture { Ingredient }
import ./portion { Count, units_per_gram }
import ./vector { Vector }

pub const spoonful = 15 * units_per_gram
pub const one_yolk = 18 * units_per_gram

// A squeeze has this many units of lemon, and a pinch as many of salt.
pub const dose = 1000
pub const water_in_squeeze = 5 * units_per_gram

// Every addition lands round this spot.
pub const spooning_spot = Vector { x: 0.15, y: -0.1 }
const small_splash = grid.places_within(spooning_spot, 0.24)
const wide_splash = grid.places_within(spooning_spot, 0.5)

// The counter starts with `spare` of each, at this `warmth`. The patches of its `landing` share it.
pub table Addition | spare: Size | warmth: F64 | landing: [Place] {
  pinch            | 6           | 20.0        | small_splash
  squeeze          | 6           | 20.0        | small_splash
  spoonful         | 6           | 12.0        | wide_splash
  yolk             | 4           | 20.0        | small_splash
}

pub table units_in(addition: Addition, ingredient: Ingredient) -> Count {
  :pinch    | :salt  => dose
  :squeeze  | :lemon => dose
  :squeeze  | :water => water_in_squeeze
  :spoonful | :water => spoonful
  :yolk     | :yolk  => one_yolk
  _         | _      => 0
}

// How many of each addition have left the counter.
pub type Counter { gone: [Size; Addition.all.size] = [0; Addition.all.size] }
  claim every addition: Addition { @gone[Int(addition)] <= addition.spare }

pub fn Counter.new() -> Counter { Counter {} }

pub fn Counter.used(self, addition: Addition) -> Size { @gone[Int(addition)] }
pub fn Counter.left(self, addition: Addition) -> Size { addition.spare - @used(addition) }
pub fn Counter.has(self, addition: Addition) -> Bool { @left(addition) > 0 }

pub fn Counter.use_one(edit self, addition: Addition) {
  proved require @has(addition)

  @gone[Int(addition)] += 1
}

pub fn Counter.put_back(edit self, addition: Addition) {
  proved require @used(addition) > 0

  @gone[Int(addition)] -= 1
}

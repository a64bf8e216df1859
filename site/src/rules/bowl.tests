import ./addition { one_yolk }
import ./portion { tick_seconds, units_per_gram }

// Whisks in circles at `turns` a second, while pouring `grams` a second.
fn cook(edit bowl: Bowl, seconds: Int, turns: F64, grams: Int = 0, flame: Flame = :low) {
  var rng = random.new(1), hand = Whisk {}
  for tick in 0..seconds * 30 {
    angle = F64(tick) * tick_seconds * turns * 6.283
    hand.follow(if turns > 0.0 { Vector.at_angle(angle) * 0.55 } else { none }, tick_seconds)
    bowl.pour(grams * units_per_gram / 30)
    bowl.tick(hand, flame, edit rng)
  }
}

fn split_count(bowl: Bowl) -> Int { bowl.patches.count(patch => patch.is_split()) }

fn butter(bowl: Bowl) -> Int { bowl.patches.sum(patch => patch.mixture.butter()) }

// The percentage of the bowl's butter that's in this part of each mixture.
fn percent(bowl: Bowl, part: fn(Mixture) -> Int) -> Int {
  100 * bowl.patches.sum(patch => part(patch.mixture)) / butter(bowl)
}

fn split_by_haste() -> Bowl {
  var bowl = Bowl()
  cook(edit bowl, 20, 1.0, grams: 30)
  bowl
}

test "a thin thread of butter, briskly whisked, ends up as fine droplets" {
  var bowl = Bowl()
  cook(edit bowl, 60, 1.0, grams: 3)
  expect (bowl.jug, butter(bowl), split_count(bowl)) == (0, 150_000, 0)
  expect percent(bowl, it => it.droplets.fine) >= 98
}

test "the same butter, poured fast, splits into pools for want of water" {
  bowl = split_by_haste()
  expect bowl.patches.count(patch => patch.split == :too_little_water) > 280
  expect percent(bowl, it => it.pool) >= 90
}

test "water and a fresh yolk rescue a sauce that whisking alone can't" {
  var bowl = split_by_haste()
  cook(edit bowl, 20, 1.0)
  expect split_count(bowl) > 280

  bowl.add(:spoonful)
  bowl.add(:yolk)
  cook(edit bowl, 20, 1.0)
  expect split_count(bowl) == 0 and percent(bowl, it => it.droplets.fine) >= 95
}

test "a split that's caught early mends once the pouring stops" {
  var bowl = Bowl()
  while split_count(bowl) <= 5 and bowl.jug > 0 { cook(edit bowl, 1, 1.0, grams: 12) }
  expect split_count(bowl) > 5
  cook(edit bowl, 10, 1.0)
  expect split_count(bowl) == 0
}

test "a sauce that has cooled again stays split, until the whisk reaches each part" {
  var bowl = Bowl(), rng = random.new(1)
  cook(edit bowl, 20, 0.0, flame: :high)
  cook(edit bowl, 20, 0.0, flame: :off)
  expect bowl.patches.all(patch => patch.split == :too_hot and patch.mixture.warmth < 72.0)

  bowl.tick(Whisk { position: Vector(0.5, 0.0), velocity: Vector(0.0, 1.0) }, :off, edit rng)
  for place, patch in bowl.patches {
    expect patch.is_split() == ((grid.center_of(place) - Vector(0.5, 0.0)).length() > 0.6)
  }
}

test "butter that nobody whisks just lies in a pool" {
  var bowl = Bowl()
  cook(edit bowl, 10, 0.0, grams: 30)
  expect (percent(bowl, it => it.pool), split_count(bowl)) == (100, 0)
}

test "a high flame scrambles the edge first, and a low one never does" {
  var bowl = Bowl()
  cook(edit bowl, 60, 0.0)
  expect split_count(bowl) == 0

  cook(edit bowl, 10, 0.0, flame: :high)
  edge = bowl.patches[grid.place_at(Vector(0.95, 0.0))]
  expect edge.split == :too_hot and edge.mixture.curds > 0
  expect not bowl.patches[grid.place_at(Vector {})].is_split()
}

test "all of a spoonful and all of a yolk reach the bowl" {
  var bowl = Bowl()
  bowl.add(:spoonful)
  bowl.add(:yolk)
  expect bowl.patches.sum(patch => Int(patch.mixture.water)) == 316 * 70 + 15_000
  expect bowl.patches.sum(patch => Int(patch.mixture.yolk)) == 316 * 114 + 18_000
}

test "only patches at 50 degrees or more steam, and only while they have water" {
  var bowl = Bowl()
  bowl.patches[0].mixture.warmth = 49.99
  bowl.patches[1].mixture.warmth = 50.0
  bowl.patches[2].mixture.water = 0
  expect bowl.steam() == 314
  expect bowl.patches[..4].map(patch => Int(patch.mixture.water)) == [70, 69, 0, 69]
}

test "taking out what hasn't moved leaves each patch as it was, but for its warmth" {
  var bowl = Bowl()
  cook(edit bowl, 5, 1.0, grams: 3)
  bowl.add(each(Addition.all))
  before = bowl
  addition = each(Addition.all)
  bowl.add(addition)
  cooled = bowl
  bowl.take_out(addition, before)
  for place, patch in bowl.patches {
    warmth = cooled.patches[place].mixture.warmth
    expect patch.mixture == Mixture { ..before.patches[place].mixture, warmth }
  }
}

test "all of what has been whisked in comes out, and leaves an even sauce that still holds" {
  set_time_limit(120s)
  var bowl = Bowl()
  cook(edit bowl, 55, 1.0, grams: 3)
  bowl.add(:squeeze)
  bowl.add(:pinch)
  cook(edit bowl, 10, 1.0)
  before = bowl
  for addition in Addition.all {
    for seconds in 1..=4 {
      var slipped = copy before
      slipped.add(addition)
      cook(edit slipped, seconds, 1.0)
      slipped.take_out(addition, before)
      for ingredient in Ingredient.all {
        total = before.total(ingredient)
        expect slipped.total(ingredient) == total
        for patch in slipped.patches {
          expect total / 2 <= patch.mixture.amount(ingredient) * patch_count <= total * 2
        }
      }

      cook(edit slipped, 1, 0.0)
      expect split_count(slipped) == 0
    }
  }
}

test "a yolk that has partly scrambled comes out whole, from a bowl with no other fresh yolk" {
  var bowl = Bowl()
  cook(edit bowl, 150, 0.0, flame: :high)
  before = bowl
  bowl.add(:yolk)
  cook(edit bowl, 4, 1.0, flame: :high)
  expect bowl.patches.sum(patch => Int(patch.mixture.yolk)) < one_yolk
  bowl.take_out(:yolk, before)
  expect bowl.total(:yolk) == 316 * 114
}

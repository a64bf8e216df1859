import ./helpers { cooked, finished }
import ./mixture { Mixture }
import ./texture

fn stage_of(kitchen: Kitchen) -> texture.Stage { Summary.of(kitchen.bowl).stage() }

fn total(kitchen: Kitchen, part: fn(Mixture) -> Int) -> Int {
  kitchen.bowl.patches.sum(patch => part(patch.mixture))
}

test "a thread comes to peaks in under a minute, and that stops the clock" {
  kitchen = cooked(:thread, 70.0, seed: each(0..5))
  expect stage_of(kitchen) == :peaks and 45 <= kitchen.seconds_taken() <= 55
  expect kitchen.pour == :stop and kitchen.jug_lift == 0.0
}

test "a faster pour splits it, and one spoonful and one yolk bring it to peaks" {
  var kitchen = cooked(each(Pour.stream, Pour.glug), 30.0, seed: each(0..3))
  expect stage_of(kitchen) == :split and not kitchen.has_peaked
  expect kitchen.add(:spoonful) and kitchen.add(:yolk)
  kitchen.advance(:circling, 30.0)
  expect stage_of(kitchen) == :peaks
}

test "a second jug is more than two yolks can coat" {
  var kitchen = cooked(:thread, 55.0)
  for _ in 0..Addition.spoonful.spare { _ = kitchen.add(:spoonful) }
  kitchen.refill()
  kitchen.set_pour(:thread)
  kitchen.advance(:circling, 50.0)
  expect kitchen.bowl.patches.count(patch => patch.split == :too_little_yolk) > 250
}

test "as much butter is poured at any frame rate" {
  frames = each(4, 24, 60, 144)
  var kitchen = Kitchen(1)
  kitchen.set_pour(:thread)
  for _ in 0..2 * frames { kitchen.advance(:away, 1.0 / F64(frames)) }

  // The jug takes a third of a second to get there.
  expect (jugful - kitchen.bowl.jug - 5000).abs() <= 100
}

test "the spare ingredients run out" {
  var kitchen = Kitchen(1)
  for used in 0..8 {
    expect (kitchen.add(:yolk), kitchen.add(:spoonful)) == (used < 4, used < 6)
    expect (kitchen.add(:squeeze), kitchen.add(:pinch)) == (used < 6, used < 6)
  }

  expect total(kitchen, it => it.lemon) == 6000 and total(kitchen, it => it.salt) == 6000
}

test "the jug is refilled once, when it's empty" {
  var kitchen = Kitchen(1)
  for jugs in [1, 2, 2] {
    kitchen.refill()
    kitchen.set_pour(:glug)
    kitchen.advance(:away, 6.0)
    expect Summary.of(kitchen.bowl).in_pools == jugs * 150_000
  }
}

// Whisks round an oval, at `turns` a second.
fn by_hand(pour: Pour, turns: F64, oval: Vector) -> Kitchen {
  var kitchen = Kitchen(1)
  kitchen.set_pour(pour)
  for frame in 0..60 * 60 {
    around = Vector.at_angle(F64(frame) / 60.0 * turns * 6.283)
    kitchen.advance(:at(Vector(around.x * oval.x, around.y * oval.y)), 1.0 / 60.0)
  }

  kitchen
}

test "a thread forgives small circles, wide ones and strokes from side to side" {
  kitchen = by_hand(:thread, 0.7, each(Vector(0.25, 0.25), Vector(1.0, 1.0), Vector(0.6, 0.1)))
  expect kitchen.has_peaked and not kitchen.was_helped
}

test "a stream takes a fast wrist, and no wrist can keep up with a glug" {
  oval = Vector(0.5, 0.6)
  expect by_hand(:stream, 2.0, oval).has_peaked
  expect stage_of(by_hand(:stream, 0.7, oval)) == :split
  expect stage_of(by_hand(:glug, 3.0, oval)) == :split
}

test "help counts even if it's only for the frame in which the clock starts" {
  kitchen = cooked(:thread, 0.5)
  expect kitchen.ticks_taken > 0 and kitchen.was_helped
}

test "help doesn't count if it ends before the first drop" {
  var kitchen = cooked(:stop, 1.0)
  kitchen.set_pour(:thread)
  kitchen.advance(:away, 1.0)
  expect kitchen.ticks_taken > 0 and not kitchen.was_helped
}

fn whisk_to_peaks(edit kitchen: Kitchen) {
  while not kitchen.has_peaked { kitchen.advance(:circling, 0.02) }
}

// These figures come from the kitchen as it was before it had any seasoning or steam.
test "salt makes no difference on the way to peaks" {
  var patient = Kitchen(1), hasty = cooked(:glug, 16.0, seed: 2)
  for _ in 0..each(0, 6) { expect patient.add(:pinch) and hasty.add(:pinch) }
  patient.set_pour(:thread)
  whisk_to_peaks(edit patient)
  expect (patient.ticks_taken, Summary.of(patient.bowl).in_pools) == (1416, 2950)
  expect Summary.of(patient.bowl).warmth.is_near(59.279433734, 0.000001)

  expect hasty.add(:spoonful) and hasty.add(:yolk)
  whisk_to_peaks(edit hasty)
  expect (hasty.ticks_taken, Summary.of(hasty.bowl).in_pools) == (716, 242)
  expect Summary.of(hasty.bowl).warmth.is_near(56.206175108, 0.000001)
}

test "lemon, its water and salt land just where a yolk does" {
  var kitchen = Kitchen(1)
  expect kitchen.add(:yolk) and kitchen.add(:squeeze) and kitchen.add(:pinch)
  for patch in kitchen.bowl.patches {
    Mixture { yolk, water, lemon, salt, .. } = patch.mixture
    expect (water > 70, lemon > 0, salt > 0) == (yolk > 114, yolk > 114, yolk > 114)
  }

  expect total(kitchen, it => it.water) == 316 * 70 + 5000
}

test "a squeeze cools a patch as its water would at 20 degrees" {
  var kitchen = Kitchen(1)
  expect kitchen.add(:squeeze)
  landed = kitchen.bowl.patches[grid.place_at(addition.spooning_spot)].mixture
  water = F64(landed.water - 70)
  expect landed.warmth.is_near((184.0 * 55.0 + water * 20.0) / (184.0 + water), 0.001)
}

test "seasoning stays where it lands in a sauce that's still turning, until it's whisked" {
  var kitchen = cooked(:thread, 10.0)
  expect kitchen.add(:squeeze) and kitchen.add(:pinch)
  landed = kitchen.bowl.patches.map(patch => (patch.mixture.lemon, patch.mixture.salt))
  kitchen.advance(:away, 5.0)
  expect kitchen.bowl.patches.map(patch => (patch.mixture.lemon, patch.mixture.salt)) == landed
  kitchen.advance(:circling, 10.0)
  for patch in kitchen.bowl.patches {
    expect 2 <= patch.mixture.lemon <= 5 and 2 <= patch.mixture.salt <= 5
  }
}

test "every patch steams on each 180th tick from the first peaks" {
  var kitchen = cooked(:thread, 45.0)
  while not kitchen.has_peaked { kitchen.advance(:circling, tick_seconds) }
  for ticks in 1..=400 {
    kitchen.tick()
    expect kitchen.steam == ticks / 180 * 316
  }
}

test "a finished sauce loses 3,160 units a minute, and splits in the fourth" {
  var kitchen = finished(seed: each(0..3))
  expect kitchen.add(:pinch)
  before = kitchen.steam
  kitchen.advance(:away, 60.0)
  expect kitchen.steam == before + 3160
  kitchen.advance(:away, 120.0)
  expect stage_of(kitchen) == :peaks
  kitchen.advance(:away, 60.0)
  expect kitchen.bowl.patches.any(patch => patch.split == :too_little_water)

  // Steam stops when the water has gone, and leaves the salt.
  kitchen.advance(:away, 240.0)
  expect kitchen.steam == 316 * 70 and total(kitchen, it => it.water) == 0
  expect total(kitchen, it => it.salt) == 1000
}

test "a spoonful that's whisked in at two minutes keeps the peaks until five" {
  var kitchen = finished()
  kitchen.advance(:away, 120.0)
  expect kitchen.add(:spoonful)
  kitchen.advance(:circling, 10.0)
  kitchen.advance(:away, 170.0)
  expect stage_of(kitchen) == :peaks
}

test "off the flame, a finished sauce soon stops steaming, and keeps its peaks" {
  var kitchen = finished()
  kitchen.flame = :off
  kitchen.advance(:away, 15.0)
  before = kitchen.steam
  kitchen.advance(:away, 600.0)
  expect kitchen.steam == before and stage_of(kitchen) == :peaks
}

test "nothing steams from a bowl that has never had peaks" {
  var kitchen = Kitchen(1)
  kitchen.advance(:away, 600.0)
  expect kitchen.steam == 0 and kitchen.bowl.patches.all(patch => patch.mixture.water == 70)
}

test "only the latest addition is taken back, and only once" {
  (first, latest) = (each(Addition.all), each(Addition.all))
  var kitchen = Kitchen(1)
  expect kitchen.offered() is none and kitchen.add(first)
  kitchen.advance(:away, 3.0)
  expect kitchen.add(latest)
  kitchen.advance(:away, 3.0)
  expect kitchen.offered() == latest
  for _ in 0..2 {
    kitchen.take_back()
    expect kitchen.offered() is none
    for addition in Addition.all {
      expect kitchen.counter.used(addition) == if addition == first { 1 } else { 0 }
    }
  }
}

test "an offer lasts five seconds at any frame rate, to within a tick" {
  frames = each(4, 24, 60, 144)
  var kitchen = Kitchen(1)
  kitchen.advance(:away, each(0.0, 0.03))
  expect kitchen.add(:pinch)
  for _ in 0..4 * frames { kitchen.advance(:away, 1.0 / F64(frames)) }
  kitchen.advance(:away, 0.96)
  expect kitchen.offered() == :pinch
  kitchen.advance(:away, 0.041)
  expect kitchen.offered() is none
  kitchen.take_back()
  expect kitchen.counter.left(:pinch) == 5
}

test "trying to add what has run out leaves the offer alone" {
  var kitchen = Kitchen(1)
  for _ in 0..Addition.yolk.spare { expect kitchen.add(:yolk) }
  expect kitchen.add(:pinch) and not kitchen.add(:yolk) and kitchen.offered() == :pinch
}

test "what's taken back leaves each patch with what it began with, and no warmer" {
  var kitchen = Kitchen(1)
  for addition in [Addition.squeeze, :spoonful, :yolk] {
    expect kitchen.add(addition)
    kitchen.advance(:away, 2.0)
    warmths = kitchen.bowl.patches.map(patch => patch.mixture.warmth)
    kitchen.take_back()
    for place, patch in kitchen.bowl.patches {
      expect patch.mixture == Mixture { yolk: 114, water: 70, warmth: warmths[place] }
    }
  }

  expect Summary.of(kitchen.bowl).warmth < 55.0
}

test "peaks that come while a pinch is on offer keep their time when it's taken back" {
  var kitchen = cooked(:thread, 46.0)
  expect kitchen.add(:pinch) and not kitchen.has_peaked
  whisk_to_peaks(edit kitchen)
  ticks = kitchen.ticks_taken
  kitchen.take_back()
  expect kitchen.counter.left(:pinch) == 6 and kitchen.has_peaked and kitchen.ticks_taken == ticks
}

// Leaves a finished sauce on the flame for a while, until two seconds before it next steams.
fn about_to_steam(seconds: F64) -> Kitchen {
  var kitchen = finished()
  kitchen.advance(:away, seconds)
  while kitchen.ticks_to_steam != 60 { kitchen.tick() }
  kitchen
}

test "a spoonful that's taken back after a puff of steam leaves that steam gone" {
  var kitchen = about_to_steam(0.0)
  (water, steam) = (total(kitchen, it => it.water), kitchen.steam)
  expect kitchen.add(:spoonful)
  kitchen.advance(each(Hand.away, :circling), 4.0)
  kitchen.take_back()
  expect kitchen.counter.left(:spoonful) == 6 and kitchen.steam > steam
  expect total(kitchen, it => it.water) == water - (kitchen.steam - steam)
  kitchen.advance(:away, 1.0)
  expect stage_of(kitchen) == :peaks
}

test "in a sauce that had boiled dry, water is only on offer until some of it steams off" {
  set_time_limit(120s)
  addition = each(Addition.spoonful, :squeeze)
  var kitchen = about_to_steam(480.0)
  expect total(kitchen, it => it.water) == 0 and kitchen.add(addition)
  kitchen.advance(:circling, 1.5)
  expect kitchen.offered() == addition
  kitchen.advance(:circling, 1.0)
  expect kitchen.offered() is none
  kitchen.take_back()
  expect kitchen.counter.used(addition) == 1
}

test "a sauce that a spoonful has mended splits again when that's taken back" {
  var kitchen = finished()
  while Summary.of(kitchen.bowl).split < 50 { kitchen.advance(:away, tick_seconds) }
  expect kitchen.add(:spoonful)
  kitchen.advance(:circling, 4.5)
  expect Summary.of(kitchen.bowl).split == 0
  kitchen.take_back()
  kitchen.tick()
  expect kitchen.bowl.patches.any(patch => patch.split == :too_little_water)
}

type Seconds = Int where 1 <= it <= 8

type Step =
  | pour(Pour)
  | light(Bool)
  | water
  | yolk
  | lemon
  | salt
  | take_back
  | refill
  | rest(Seconds)
  | whisk(Seconds)

type Steps = List<Step> where it.size <= 16

// The claims take each patch's warmth as they find it, so they'd excuse a split by made-up heat.
test "without a high flame, every patch stays between the cold water and the low pan" (
  steps: Steps,
) {
  set_time_limit(120s)
  var kitchen = Kitchen(1)
  for step in steps {
    match step {
      :pour(pour) => kitchen.set_pour(pour)
      :light(is_lit) => kitchen.flame = if is_lit { :low } else { :off }
      :water => _ = kitchen.add(:spoonful)
      :yolk => _ = kitchen.add(:yolk)
      :lemon => _ = kitchen.add(:squeeze)
      :salt => _ = kitchen.add(:pinch)
      :take_back => kitchen.take_back()
      :refill => kitchen.refill()
      :rest(seconds) => kitchen.advance(:away, F64(seconds))
      :whisk(seconds) => kitchen.advance(:circling, F64(seconds))
    }

    for patch in kitchen.bowl.patches {
      expect 12.0 <= patch.mixture.warmth <= 60.0 and patch.mixture.curds == 0
    }
  }
}

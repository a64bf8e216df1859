import ./helpers { cooked, finished, season, seasoned }
import ./kitchen { Kitchen }

fn served(now: Kitchen) -> (Taste, List<Fault>) {
  serving = Serving.of(now.bowl)
  (serving.taste(), serving.faults())
}

test "a seasoned sauce is done right under 10 g of butter, and not under a unit more" {
  var bowl = seasoned().bowl
  bowl.melt(10_001)
  bowl.pour(10_000 - Summary.of(bowl).in_pools)
  expect Serving.of(bowl).taste() == :perfect
  bowl.pour(1)
  expect Serving.of(bowl).taste() == :buttery
}

test "pools change no verdict but those of a sauce that's done right or only unfinished" (
  serving: Serving,
) {
  without = Serving { ..serving, is_pooling: false }.taste()
  expect without != :buttery
  expect Serving { ..serving, is_pooling: true }.taste()
    == (if without is :perfect | :unfinished { :buttery } else { without })
}

test "on the flame, a seasoned sauce is on the turn from its first split, until it scrambles" {
  var now = seasoned(), verdicts: List<Taste> = [:perfect]
  now.flame = :high
  for _ in 0..30 * 30 {
    now.advance(:away, 1.0 / 30.0)
    taste = Serving.of(now.bowl).taste()
    expect (taste == :perfect) == (Summary.of(now.bowl).split == 0)
    if verdicts.last() != taste { verdicts.push(taste) }
  }

  expect verdicts == [:perfect, :splitting, :scrambled]
}

test "cold and seasoning change no verdict but done right" (serving: Serving) {
  right = Standing { amount: :right }
  at_best = Serving { ..serving, is_cold: false, lemon: right, salt: right }
  expect at_best.taste() != :unfinished and at_best.faults().is_empty()
  is_spoiled = at_best.taste() == :perfect and serving != at_best
  expect serving.taste() == (if is_spoiled { :unfinished } else { at_best.taste() })
}

test "a finished sauce needs lemon and salt, and then needs them whisked in" {
  var now = finished(seed: each(0..3))
  ticks = now.ticks_taken
  expect served(now) == (:unfinished, [:needs_lemon, :needs_salt])

  season(edit now, 2, 2)
  now.advance(:away, 5.0)
  expect served(now) == (:unfinished, [:not_whisked_in])

  now.advance(:circling, 10.0)
  expect served(now) == (:perfect, []) and now.ticks_taken == ticks
  expect now.bowl.patches.sum(patch => Int(patch.mixture.lemon)) == 2000
  expect now.bowl.patches.sum(patch => Int(patch.mixture.salt)) == 2000
}

test "150 g of butter takes two or three of each" {
  seed = each(0..3)
  expect served(seasoned(squeezes: 3, pinches: 3, seed: seed)) == (:perfect, [])
  expect served(seasoned(squeezes: 1, pinches: 4, seed: seed))
    == (:unfinished, [:needs_lemon, :too_salty])
  expect served(seasoned(squeezes: 4, pinches: 2, seed: seed)) == (:unfinished, [:too_sharp])
}

test "more butter cures too much salt, and then the sauce needs more lemon" {
  var now = seasoned(pinches: 4, seed: each(0..3))
  expect served(now) == (:unfinished, [:too_salty]) and now.add(:yolk)
  now.advance(:circling, 10.0)
  now.refill()
  now.set_pour(:thread)
  now.advance(:circling, 20.0)
  now.set_pour(:stop)
  now.advance(:circling, 10.0)
  expect (Summary.of(now.bowl).butter() - 209_000).abs() < 500
  expect served(now) == (:unfinished, [:needs_lemon]) and now.add(:squeeze)
  now.advance(:circling, 10.0)
  expect served(now) == (:perfect, [])
}

test "a minute off the flame leaves a seasoned sauce cold, and half a minute on it cures that" {
  var now = seasoned(seed: each(0..3))
  now.flame = :off
  now.advance(:away, 15.0)
  steam = now.steam
  now.advance(:away, 45.0)
  summary = Summary.of(now.bowl)
  expect summary.warmth.is_near(25.0, 1.0) and summary.stage() == :peaks and now.steam == steam
  expect served(now) == (:unfinished, [:cold])

  now.flame = :low
  now.advance(:away, 30.0)
  expect served(now) == (:perfect, [])
}

test "a sauce is cold just under 40 degrees" {
  summary = Summary.of(Bowl())
  expect Summary { ..summary, warmth: 39.99 }.is_cold()
  expect not Summary { ..summary, warmth: 40.0 }.is_cold()
}

test "with no butter, seasoning isn't judged, but cold is" {
  var now = Kitchen(1)
  now.advance(:away, 600.0)
  expect now.add(:pinch) and served(now) == (:thin, [])
  now.flame = :off
  now.advance(:away, 60.0)
  expect served(now) == (:thin, [:cold])
}

test "the water in three squeezes rescues a split sauce in place of a spoonful" {
  var now = cooked(:glug, 16.0, seed: each(0..3))
  expect served(now) == (:greasy, [:needs_lemon, :needs_salt]) and now.add(:yolk)
  season(edit now, 3, 2)
  now.advance(:circling, 30.0)
  expect served(now) == (:perfect, [])
}

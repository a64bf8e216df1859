import ./heat { Flame }
import ./helpers { cooked, finished, season, seasoned }
import ./kitchen { Hand }
import ./pouring { Pour }

// Does just what the advice says, and then whisks for two seconds.
fn follow(edit now: Kitchen, advice: Advice) {
  match advice {
    :begin | :pour_more | :pour_for_cure => now.set_pour(:thread)
    :pooling | :stop_pouring | :enough_butter => now.set_pour(:stop)
    :melt_more | :melt_for_cure => now.refill()
    :too_cool | :getting_hot | :warm_it => now.flame = :low
    :scrambling | :cool_down | :cool_slowly | :dry_for_good => now.flame = :off
    :add_water | :water_for_cure | :drying => expect now.add(:spoonful)
    :add_yolk | :too_coarse | :yolk_for_cure => expect now.add(:yolk)
    :add_both => expect now.add(:spoonful) and now.add(:yolk)
    :add_lemon => expect now.add(:squeeze)
    :add_salt => expect now.add(:pinch)
    :keep_pouring | :keep_whisking | :pools_left | :whisk_back | :whisk_in => {}
    :dry_in_places | :warming | :curing | :start_over | :no_cure | :done => {}
  }

  now.advance(:circling, 2.0)
}

// Follows the advice to its end, and returns each new thing that it said.
fn advice_followed(edit now: Kitchen) -> List<Advice> {
  var said = List<Advice>()
  for _ in 0..100 {
    advice = advice_for(now)
    if said.last() != advice { said.push(advice) }
    if advice is :start_over | :no_cure | :done { break }
    follow(edit now, advice)
  }

  said
}

fn obey(edit now: Kitchen) -> Advice? { advice_followed(edit now).last() }

test "after any bad start, following the advice leads to a sauce that's ready" {
  set_time_limit(120s)
  var now = Kitchen(1)
  now.set_pour(each(Pour.stop, Pour.thread, Pour.glug))
  now.flame = each(Flame.off, Flame.low, Flame.high)
  for _ in 0..each(0, 5) { _ = now.add(:spoonful) }
  now.advance(if each(true, false) { :circling } else { :away }, 30.0)
  expect obey(edit now) == :done
}

test "a sauce that's poured too fast is given each remedy that it still needs" {
  var now = cooked(:glug, 3.0)
  expect advice_for(now) == :stop_pouring
  now.advance(:circling, 15.0)
  expect advice_for(now) == :add_both
  expect now.add(:spoonful) and advice_for(now) == :add_yolk
  expect now.add(:yolk) and advice_for(now) == :whisk_back
}

test "once every egg is scrambled, it doesn't ask for another" {
  var now = Kitchen(1)
  while now.add(:yolk) {}
  now.flame = :high
  now.advance(:circling, 90.0)
  expect obey(edit now) == :start_over
}

test "a thick sauce under an oil slick isn't called ready to serve" {
  var now = Kitchen(1)
  while now.add(:yolk) {}
  expect now.add(:spoonful) and now.add(:spoonful)
  now.set_pour(:thread)
  now.advance(:circling, 52.0)
  now.refill()
  now.set_pour(:thread)
  now.advance(:circling, 27.0)
  now.set_pour(:stop)
  season(edit now, 3, 3)
  now.advance(:circling, 10.0)
  expect advice_for(now) == :done

  now.set_pour(:glug)
  now.advance(:away, 4.0)
  expect Serving.of(now.bowl).taste() == :greasy and advice_for(now) == :pools_left
  expect obey(edit now) == :done and Serving.of(now.bowl).taste() == :perfect
}

test "a split sauce on a high flame isn't just told to whisk while it nears scrambling" {
  var now = cooked(:glug, 18.0)
  now.flame = :high
  now.advance(:circling, 8.0)
  expect 68.0 < Summary.of(now.bowl).warmth < 71.0
  expect advice_for(now) == :getting_hot
}

test "whatever else is going on, a high flame is warned of for 3 seconds before any yolk cooks" {
  set_time_limit(120s)
  var now = Kitchen(1)
  hand: Hand = each(Hand.away, Hand.circling)
  now.set_pour(each(Pour.stop, Pour.thread, Pour.stream, Pour.glug))
  now.advance(hand, 4.0)
  now.flame = :high
  for _ in 0..each(0, 6) { _ = now.add(:spoonful) }

  var tenths_warned = 0
  while now.bowl.patches.all(patch => patch.mixture.warmth < 72.0) {
    if advice_for(now) == :getting_hot { tenths_warned += 1 }
    now.advance(hand, 0.1)
  }

  expect tenths_warned >= 30
}

test "from a new bowl, the advice seasons the sauce once it has peaks" {
  var now = Kitchen(each(0..3))
  said = advice_followed(edit now)
  expect said == [:begin, :keep_pouring, :add_lemon, :add_salt, :done]
  expect Serving.of(now.bowl).taste() == :perfect
}

test "the right seasoning isn't called ready until both are whisked in" {
  (squeezes, pinches) = each((1, 0), (0, 1))
  var now = seasoned()
  season(edit now, squeezes, pinches)
  expect advice_followed(edit now) == [:whisk_in, :done]
}

test "five pinches are cured with more butter, after the yolk and water for it" {
  var now = finished(seed: each(0..3))
  season(edit now, 0, 5)
  expect words_for(advice_for(now), now)
    == "It's too salty. More butter will cure that, but first add a fresh yolk."
  expect advice_followed(edit now) == [
    :yolk_for_cure, :water_for_cure, :melt_for_cure, :pour_for_cure, :curing, :enough_butter,
    :add_lemon, :done,
  ]
  expect Serving.of(now.bowl).taste() == :perfect
}

test "however it's seasoned, at the start or at peaks, the advice gets it done right" {
  set_time_limit(120s)
  var now = if each(false, true) { finished() } else { Kitchen(1) }
  season(edit now, each(0, 3, 4, 6), each(0, 4, 6))
  said = advice_followed(edit now)
  expect said.last() == :done and Serving.of(now.bowl).taste() == :perfect
  expect said.all(advice => advice.tone != :alarmed)
}

test "the advice names what there's too much of, and asks for no water that lemon has given" {
  (squeezes, pinches, words) = each((4, 2, "sharp"), (2, 4, "salty"), (4, 4, "sharp and salty"))
  var now = seasoned(squeezes: squeezes, pinches: pinches)
  expect now.add(:yolk)
  expect words_for(advice_for(now), now)
    == "It's too {words}. More butter will cure that, so melt another jug."
}

test "a cure that needs a yolk isn't offered once the eggs have gone" {
  var now = Kitchen(1)
  while now.add(:yolk) {}
  now.flame = :high
  while mean(now.bowl, it => it.yolk) > 200 { now.advance(:circling, 1.0) }
  now.flame = :off
  now.advance(:circling, 15.0)
  season(edit now, 0, 6)
  expect obey(edit now) == :no_cure and Summary.of(now.bowl).stage() == :peaks
}

test "a sauce that's too hot isn't offered a spoonful once the water has gone" {
  var now = Kitchen(1)
  for _ in 0..5 { _ = now.add(:spoonful) }
  now.flame = :high
  now.advance(:away, 30.0)
  now.flame = :off
  expect advice_for(now) == :cool_down
  expect now.add(:spoonful) and advice_for(now) == :cool_slowly
}

test "a cold sauce is warmed before it's seasoned or called ready" {
  var now = seasoned(squeezes: each(0, 2))
  now.flame = :off
  now.advance(:away, 60.0)
  expect advice_followed(edit now)[..2] == [:warm_it, :warming]
  expect advice_for(now) == :done
}

fn warns_of_drying(now: Kitchen) -> Bool {
  advice = advice_for(now)
  "{advice.headline} {words_for(advice, now)}".contains("drying out")
}

// Leaves the sauce until a patch splits. Returns how many seconds that took, and for how many of
// the last of them there was a warning.
fn forget(edit now: Kitchen, hand: Hand) -> (Int, Int) {
  var seconds = 0, warned = 0
  while Summary.of(now.bowl).split == 0 {
    warned = if warns_of_drying(now) { warned + 1 } else { 0 }
    now.advance(hand, 1.0)
    seconds += 1
  }

  expect now.bowl.patches.any(patch => patch.split == :too_little_water)
  (seconds, warned)
}

test "a forgotten sauce splits in its fourth minute, after a warning that isn't too early" {
  set_time_limit(120s)
  var now = finished(seed: each(0..3))
  (seconds, warned) = forget(edit now, each(Hand.away, Hand.circling))
  expect 180 < seconds < 240 and 25 <= warned <= 60
}

type Muddle = pools | unwhisked_water | unwhisked_lemon | too_salty | rewarmed

test "whatever else is wrong with a finished sauce, it's warned of drying in time" {
  set_time_limit(120s)
  var now = finished()
  match each(Muddle.all) {
    :pools => {
      now.refill()
      now.set_pour(:thread)
      now.advance(:away, 5.0)
      now.set_pour(:stop)
    }
    :unwhisked_water => expect now.add(:spoonful)
    :unwhisked_lemon => season(edit now, 2, 2)
    :too_salty => season(edit now, 0, 6)
    :rewarmed => {
      now.advance(:away, 190.0)
      now.flame = :off
      now.advance(:away, 60.0)
      now.flame = :low
    }
  }

  expect forget(edit now, :away).1 >= 25
}

test "a drying sauce is asked for one spoonful, which then only has to be whisked in" {
  var now = seasoned()
  while not warns_of_drying(now) { now.advance(:away, 1.0) }
  expect advice_for(now) == :drying and now.add(:spoonful)
  expect advice_followed(edit now) == [:dry_in_places, :done]
}

test "once the glass is empty, a drying sauce is taken off the flame, and can still be done right" {
  set_time_limit(120s)
  var now = seasoned()
  while now.add(:spoonful) {}
  now.advance(:circling, 10.0)
  while not warns_of_drying(now) { now.advance(:away, 10.0) }
  expect advice_followed(edit now).last() == :done and now.flame == :off
}

test "a jug that's still curing too much seasoning at the first peaks is left to pour" {
  var now = Kitchen(each(0..3))
  season(edit now, 3, 3)
  now.set_pour(:drip)
  while Summary.of(now.bowl).stage() != :peaks { now.advance(:circling, 0.1) }
  expect 5000 < now.bowl.jug < 9000
  expect words_for(advice_for(now), now)
    == "It's too sharp and salty. Keep whisking while more butter goes in."
}

test "a sauce that's ready but for a pouring jug is told to stop it, whichever jug that is" {
  set_time_limit(120s)
  var now = if each(false, true) { finished() } else { Kitchen(1) }
  now.refill()
  season(edit now, 2, 2)
  now.advance(:circling, 10.0)
  now.set_pour(each(Pour.drip, Pour.thread))

  var moments_ready = 0
  while now.pour != :stop {
    var stopped = copy now
    stopped.set_pour(:stop)
    if advice_for(stopped) == :done {
      moments_ready += 1
      expect advice_for(now) == :enough_butter
    }

    now.advance(:circling, 0.25)
  }

  expect moments_ready > 0
}

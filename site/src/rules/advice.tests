import ./bowl { Flame }
import ./kitchen { Hand, Pour }

// Does just what the advice says, whisking all the while, and returns the last thing that it said.
fn obey(edit now: Kitchen) -> Advice {
  for _ in 0..100 {
    match advice_for(now) {
      :begin | :pour_more => now.set_pour(:thread)
      :pooling | :stop_pouring => now.set_pour(:stop)
      :melt_more => now.refill()
      :too_cool | :getting_hot => now.flame = :low
      :scrambling | :cool_down => now.flame = :off
      :add_water => _ = now.add_water()
      :add_yolk | :too_coarse => _ = now.add_yolk()
      :add_both => _ = now.add_water() and now.add_yolk()
      :keep_pouring | :keep_whisking | :pools_left | :whisk_back => {}
      :start_over | :done => break
    }

    now.advance(:circling, 2.0)
  }

  advice_for(now)
}

test "after any bad start, following the advice leads to peaks" {
  set_time_limit(120s)
  var now = Kitchen(1)
  now.set_pour(each(Pour.stop, Pour.thread, Pour.glug))
  now.flame = each(Flame.off, Flame.low, Flame.high)
  for _ in 0..each(0, 5) { _ = now.add_water() }
  now.advance(if each(true, false) { :circling } else { :away }, 30.0)
  expect obey(edit now) == :done
}

test "a sauce that's poured too fast is given each remedy that it still needs" {
  var now = Kitchen(1)
  now.set_pour(:glug)
  now.advance(:circling, 3.0)
  expect advice_for(now) == :stop_pouring
  now.advance(:circling, 15.0)
  expect advice_for(now) == :add_both
  expect now.add_water() and advice_for(now) == :add_yolk
  expect now.add_yolk() and advice_for(now) == :whisk_back
}

test "once every egg is scrambled, it doesn't ask for another" {
  var now = Kitchen(1)
  while now.add_yolk() {}
  now.flame = :high
  now.advance(:circling, 90.0)
  expect obey(edit now) == :start_over
}

test "a thick sauce under an oil slick isn't called ready to serve" {
  var now = Kitchen(1)
  while now.add_yolk() {}
  expect now.add_water() and now.add_water()
  now.set_pour(:thread)
  now.advance(:circling, 52.0)
  now.refill()
  now.set_pour(:thread)
  now.advance(:circling, 27.0)
  expect advice_for(now) == :done

  now.set_pour(:glug)
  now.advance(:away, 4.0)
  expect Serving.of(now.bowl).taste() == :greasy and advice_for(now) == :pools_left
  expect obey(edit now) == :done and Serving.of(now.bowl).taste() == :perfect
}

test "a split sauce on a high flame isn't just told to whisk while it nears scrambling" {
  var now = Kitchen(1)
  now.set_pour(:glug)
  now.advance(:circling, 18.0)
  now.flame = :high
  now.advance(:circling, 8.0)
  expect 68.0 < Summary.of(now.bowl).warmth < 71.0
  expect advice_for(now) == :getting_hot
}

test "whatever else is going on, a high flame is warned of for 3 seconds before any yolk cooks" {
  set_time_limit(120s)
  var now = Kitchen(1)
  hand: Hand = each(Hand.away, Hand.circling)
  now.set_pour(each(Pour.stop, Pour.thread, Pour.stream, Pour.glug))
  now.advance(hand, 4.0)
  now.flame = :high
  for _ in 0..each(0, 6) { _ = now.add_water() }

  var tenths_warned = 0
  while now.bowl.patches.all(patch => patch.mixture.warmth < 72.0) {
    if advice_for(now) == :getting_hot { tenths_warned += 1 }
    now.advance(hand, 0.1)
  }

  expect tenths_warned >= 30
}

import ../rules/kitchen { Hand }

// How long each splash has been in the picture, leaving out the first two yolks.
fn ages(seen: Splashes) -> List<F64> {
  Addition.all.flat_map(addition => {
    seen.of(addition)[if addition == :yolk { 2 } else { 0 }..].map(splash => splash.age)
  })
}

fn play_frame(edit now: Kitchen, edit seen: Splashes) {
  now.advance(:away, 0.25)
  seen.advance(now, 0.25)
}

test "what's taken back leaves the picture, and the next falls afresh, even within one frame" {
  addition = each(Addition.all)
  var now = Kitchen(1), seen = Splashes()
  for _ in 0..2 {
    expect now.add(addition)
    play_frame(edit now, edit seen)
  }

  expect ages(seen) == [0.5, 0.25]
  now.take_back()
  expect now.add(addition)
  play_frame(edit now, edit seen)
  expect ages(seen) == [0.75, 0.25]
  now.take_back()
  play_frame(edit now, edit seen)
  expect ages(seen) == [1.0]
}

fn play(edit now: Kitchen, edit seen: Splashes, hand: Hand, seconds: Int) {
  for _ in 0..seconds * 4 {
    (before, could_cook) = (seen.of(:yolk).map(yolk => yolk.doneness), is_hot_anywhere(now))
    now.advance(hand, 0.25)
    seen.advance(now, 0.25)
    for i, was in before {
      expect was <= seen.of(:yolk)[i].doneness <= 1.0
      if not could_cook and not is_hot_anywhere(now) { expect seen.of(:yolk)[i].doneness == was }
    }
  }
}

fn is_hot_anywhere(now: Kitchen) -> Bool { now.bowl.patches.any(it => it.mixture.warmth >= 72.0) }

test "every whole yolk cooks by degrees in the heat, and neither old curds nor cooling changes it" {
  set_time_limit(120s)
  hand = each(Hand.away, Hand.circling)
  var now = Kitchen(each(0..3)), seen = Splashes()
  now.flame = :high
  while not is_hot_anywhere(now) { play(edit now, edit seen, hand, 1) }
  expect seen.of(:yolk).all(yolk => yolk.doneness < 0.5)
  play(edit now, edit seen, hand, 20)
  expect seen.of(:yolk).all(yolk => yolk.doneness == 1.0)

  now.flame = :off
  play(edit now, edit seen, hand, 60)
  expect now.add(:yolk)
  play(edit now, edit seen, hand, 10)
  expect seen.of(:yolk).map(yolk => yolk.doneness) == [1.0, 1.0, 0.0]

  now.flame = :high
  play(edit now, edit seen, hand, 60)
  expect seen.of(:yolk)[2].doneness == 1.0
}

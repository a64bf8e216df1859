import ../rules/helpers { add }

// How long each splash has been in the picture, leaving out the first two yolks.
fn ages(seen: Splashes) -> List<F64> {
  seen.yolks[2..].map(yolk => yolk.age) + seen.water_ages + seen.lemon_ages + seen.salt_ages
}

fn play_frame(edit now: Kitchen, edit seen: Splashes) {
  now.advance(:away, 0.25)
  seen.advance(now, 0.25)
}

test "what's taken back leaves the picture, and the next falls afresh, even within one frame" {
  addition = each(Addition.all)
  var now = Kitchen(1), seen = Splashes()
  for _ in 0..2 {
    expect add(edit now, addition)
    play_frame(edit now, edit seen)
  }

  expect ages(seen) == [0.5, 0.25]
  now.take_back()
  expect add(edit now, addition)
  play_frame(edit now, edit seen)
  expect ages(seen) == [0.75, 0.25]
  now.take_back()
  play_frame(edit now, edit seen)
  expect ages(seen) == [1.0]
}

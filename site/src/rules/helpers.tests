import ./kitchen { Kitchen }
import ./pouring { Pour }

// A new bowl, into which the jug pours for this long with "Whisk for me".
pub fn cooked(pour: Pour, seconds: F64, seed: Int = 1) -> Kitchen {
  var now = Kitchen(seed)
  now.set_pour(pour)
  now.advance(:circling, seconds)
  now
}

pub fn finished(seed: Int = 1) -> Kitchen { cooked(:thread, 60.0, seed: seed) }

pub fn season(edit now: Kitchen, squeezes: Int, pinches: Int) {
  for _ in 0..squeezes { _ = now.add(:squeeze) }
  for _ in 0..pinches { _ = now.add(:pinch) }
}

// A finished sauce with these whisked in for 10 seconds.
pub fn seasoned(squeezes: Int = 2, pinches: Int = 2, seed: Int = 1) -> Kitchen {
  var now = finished(seed: seed)
  season(edit now, squeezes, pinches)
  now.advance(:circling, 10.0)
  now
}

// The whisk, and the currents that it sets up. Distances are in radii of the sauce.
import ./vector { Vector }

// The wires meet the wall when the whisk's middle is this far out.
pub const range = 0.8

// It stirs the sauce up to this far away.
pub const reach = 0.6

// A brisk speed, which is about a turn of the bowl each second, and the most that does any good.
const brisk_speed = 3.5
const top_speed = 6.0

// `swirl` is how fast the whole sauce is turning, in radians a second.
pub data Whisk {
  position: Vector = Vector { x: 0.35, y: 0.1 },
  velocity: Vector = Vector {},
  is_dipped: Bool = false,
  swirl: F64 = 0.0,
}

// Goes straight in at the cook's hand, from wherever it was.
pub fn Whisk.dip(edit self, hand: Vector) {
  @position = hand.limited_to(range)
  @velocity = Vector {}
  @is_dipped = true
}

// Moves toward the cook's hand, or lifts out of the sauce if the hand has gone.
pub fn Whisk.follow(edit self, hand: Vector?, seconds: F64) {
  if seconds <= 0.0 { return }
  @is_dipped = hand is not none
  gap = (hand else @position).limited_to(range) - @position
  step = if gap.length() < 0.002 { Vector {} } else { gap * min(seconds * 20.0, 1.0) }
  @position += step
  @velocity = (step / seconds).limited_to(top_speed)
  @swirl += (@position.cross(@velocity) * 0.6 - @swirl) * min(seconds * 1.5, 1.0)
}

pub fn Whisk.is_moving(self) -> Bool { @velocity != Vector {} }

// How hard the cook is working, where 1 is brisk. Even slow whisking does a fair amount.
pub fn Whisk.effort(self) -> F64 { (@velocity.length() / brisk_speed).sqrt() }

// How hard the sauce is being beaten at a point.
pub fn Whisk.agitation(self, point: Vector) -> F64 {
  // A whisk that's still beats nothing, and nor does one that's out of reach.
  claim if result > 0.0 { @velocity.x != 0.0 or @velocity.y != 0.0 }
  claim if result > 0.0 { not ((point - @position).length_squared() > reach * reach) }

  nearness = max(1.0 - (point - @position).length_squared() / (reach * reach), 0.0)
  @effort() * nearness * nearness
}

// The sauce's velocity at a point. It's carried along with the wires, and curls back on each side.
pub fn Whisk.current(self, point: Vector) -> Vector {
  offset = (point - @position) / (reach * 0.7)
  nearness = max(1.0 - offset.length_squared(), 0.0)
  curl = offset.quarter_turn() * (4.0 * offset.cross(@velocity))
  (@velocity * nearness - curl) * (nearness * 0.45) + point.quarter_turn() * @swirl
}

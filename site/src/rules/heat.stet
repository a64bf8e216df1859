// The flame, and what it does to the sauce: warming it, cooking its yolk and steaming off its
// water.
import ./mixture { Mixture }
import ./patch { Patch }
import ./portion { each_second, tick_seconds }
import ./vector { Vector }

// The bowl sits over a pan of water, which each flame keeps at this temperature.
pub table Flame | warmth: F64 | label: Str {
  off           | 22.0        | "Off"
  low           | 60.0        | "Low"
  high          | 98.0        | "High"
}

// The sauce is shallowest at the edge, so that heats first.
pub fn warm(edit contents: Mixture, flame: Flame, center: Vector, luck: F64) {
  // Short of scrambling, heat changes nothing but the warmth.
  claim if contents.warmth < 72.0 {
    identical(contents, Mixture { ..old contents, warmth: contents.warmth })
  }

  exposure = 0.02 + 0.05 * center.length_squared()
  contents.warmth += (flame.warmth - contents.warmth) * exposure * tick_seconds
  contents.scramble(each_second(0.05, luck))
}

// Takes a unit of water from each patch that's warm enough, and returns how many that makes.
pub fn steam(edit patches: [Patch]) -> Size {
  var lost = 0
  for edit patch in patches {
    if patch.mixture.can_steam() {
      patch.mixture.water -= 1
      lost += 1
    }
  }

  lost
}

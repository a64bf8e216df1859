// How a mixture looks and feels. It all follows from how much surface its droplets have.
import ./mixture { Mixture }
import ./portion { Portion }

pub type Percent = Int where 0 <= it <= 100

pub fn thickness(contents: Mixture) -> Percent {
  thickness_for(contents.droplets.surface(), contents.water, contents.pool)
}

// Crowded droplets jam against each other. Water and grease let them slide.
pub fn thickness_for(surface: Size, water: Size, pool: Size) -> Percent {
  min(100 * surface / (385 + water / 2 + pool), 100)
}

// Each droplet's surface scatters a little light.
pub fn paleness(contents: Mixture) -> Percent {
  min(100 * contents.droplets.surface() / (330 + contents.yolk), 100)
}

pub proof fn whisking_never_thins_or_darkens(before: Mixture, portion: Portion) {
  claim if whisked(before, portion) returns after {
    thickness(after) >= thickness(before) and paleness(after) >= paleness(before)
  }
}

fn whisked(take contents: Mixture, portion: Portion) -> Mixture {
  contents.whisk(portion)
  contents
}

pub table Stage | label: Str {
  runny         | "Runny"
  creamy        | "Creamy"
  ribbons       | "Ribbons"
  soft_peaks    | "Soft peaks"
  peaks         | "Quivering peaks"
  split         | "Split"
}

// A sauce has split once a third of it has, and isn't finished while any of it has.
pub table stage(thick: Percent, split: Percent) -> Stage {
  _       | 34..=100 => :split
  100     | 0        => :peaks
  0..=24  | _        => :runny
  25..=49 | _        => :creamy
  50..=74 | _        => :ribbons
  _       | _        => :soft_peaks
}

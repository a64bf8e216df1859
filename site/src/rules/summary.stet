// The sauce as a whole.
import ./bowl { Bowl }
import ./grid { patch_count }
import ./mixture { Mixture }
import ./portion { units_per_gram }
import ./texture { Percent, Stage }

// `split` is rounded up, so that it's only 0 if every patch holds.
pub data Summary {
  in_droplets: Int,
  in_pools: Int,
  thickness: Percent,
  split: Percent,
  warmth: F64,
}

pub fn Summary.of(bowl: Bowl) -> Summary {
  claim result.in_droplets + result.in_pools + bowl.jug == bowl.melted
  claim result.in_pools == bowl.patches.sum(patch => Int(patch.mixture.pool))
  claim (result.split == 0) == every patch in bowl.patches { patch.split is none }

  // No sauce is called finished while a patch of it is split.
  claim if result.stage() == :peaks {
    every patch in bowl.patches { patch.split is none }
  }

  // Nor without at least 120 grams of butter in droplets.
  claim if result.stage() == :peaks { result.in_droplets >= 120_000 }

  patches = bowl.patches
  in_pools = patches.sum(patch => Int(patch.mixture.pool))
  surface = mean(bowl, it => it.droplets.surface())
  Summary {
    in_droplets: patches.sum(patch => patch.mixture.droplets.butter()),
    in_pools,
    thickness: texture.thickness_for(surface, mean(bowl, it => it.water), in_pools / patch_count),
    split: (100 * patches.count(patch => patch.is_split())).ceil_div(patch_count),
    warmth: patches.sum(patch => patch.mixture.warmth) / F64(patch_count),
  }
}

pub fn Summary.butter(self) -> Int { @in_droplets + @in_pools }
pub fn Summary.is_pooling(self) -> Bool { @in_pools > 10 * units_per_gram }
pub fn Summary.is_cold(self) -> Bool { @warmth < 40.0 }
pub fn Summary.stage(self) -> Stage { texture.stage(@thickness, @split) }

// What each patch would have if the whole bowl were stirred together.
pub fn mean(bowl: Bowl, part: fn(Mixture) -> Size) -> Size {
  bowl.patches.sum(patch => part(patch.mixture)) / patch_count
}

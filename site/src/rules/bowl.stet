// The bowl of sauce, and all that can be done to it. The work itself is in sharing.stet,
// whisking.stet and heat.stet, and the words that these claims use are in bowl_specs.stet.
import random { Rng }
import ./addition { Addition, units_in }
import ./bowl_specs {
  all_hold, are_fairly_judged, are_only_poorer, fresh_yolk_in, gain_of, has_steamed,
  have_same_seasoning, have_same_splits, have_same_totals, no_patch_has_more_than_the_bowl,
  pooled_in, robs_no_patch, total_of,
}
import ./grid { patch_count }
import ./heat { Flame }
import ./mixture { Ingredient, Mixture }
import ./patch { Patch }
import ./portion { Count, most_units }
import ./pouring { butter_warmth, jugful, under_jug }
import ./sharing { gather, spread }
import ./vector { Vector }
import ./whisk { Whisk }
import ./whisking { stir, work }

// A new bowl has two yolks, loosened with a little water.
const first_mixture = Mixture { yolk: 114, water: 70, warmth: 55.0 }
pub const first_yolk = first_mixture.yolk * patch_count
pub const first_water = first_mixture.water * patch_count

// `melted` is all the butter that has ever been put in the jug.
pub type Bowl {
  pub readonly patches: List<Patch>,
  pub readonly jug: Count,
  pub readonly melted: Count,
}
  claim @patches.size == patch_count
  // Every unit of butter is in the jug, a droplet or a pool.
  claim @jug + total_of(:butter, @patches) == @melted
  // These are the only ways into the bowl, and only steam and what's taken back leave it.
  claim every method except [pour] { gain_of(:butter, old @patches, @patches) == 0 }
  claim every method except [add, steam, take_out] { gain_of(:water, old @patches, @patches) == 0 }
  claim every method except [add, take_out] {
    every kind: Ingredient {
      kind is :butter | :water or gain_of(kind, old @patches, @patches) == 0
    }
  }
  claim every method except [melt] { @melted == old @melted }
  // Only a tick splits or mends a patch.
  claim every method except [tick] { have_same_splits(old @patches, @patches) }

pub fn Bowl.new() -> Bowl {
  claim every patch in result.patches { patch.split is none }
  claim result.jug == jugful and result.melted == jugful
  claim total_of(:yolk, result.patches) == 36_024 and total_of(:water, result.patches) == 22_120
  claim total_of(:lemon, result.patches) == 0 and total_of(:salt, result.patches) == 0

  patch = Patch { mixture: first_mixture }
  Bowl { patches: List.filled(patch_count, patch), jug: jugful, melted: jugful }
}

pub fn Bowl.total(self, ingredient: Ingredient) -> Int {
  claim result == total_of(ingredient, @patches)

  @patches.sum(patch => patch.mixture.amount(ingredient))
}

// This is quicker than adding up the patches.
pub fn Bowl.butter(self) -> Size {
  claim result == total_of(:butter, @patches)

  @melted - @jug
}

pub fn Bowl.melt(edit self, units: Count) {
  claim identical(@patches, old @patches)

  @jug += units
  @melted += units
}

// Pours this much butter, or all that's left if that's less.
pub fn Bowl.pour(edit self, units: Count) {
  claim @jug == max(old @jug - units, 0)

  poured = min(units, @jug)
  @jug -= poured
  spread(edit @patches, :butter, poured, butter_warmth, under_jug)
}

pub fn Bowl.add(edit self, addition: Addition) {
  proved require every kind: Ingredient {
    total_of(kind, @patches) + units_in(addition, kind) <= most_units
  }

  claim never panics
  claim every kind: Ingredient {
    gain_of(kind, old @patches, @patches) == units_in(addition, kind)
  }

  for done, ingredient in Ingredient.all {
    invariant every kind: Ingredient {
      gain_of(kind, old @patches, @patches)
        == (if Int(kind) < done { units_in(addition, kind) } else { 0 })
    }

    units = units_in(addition, ingredient)
    if units > 0 {
      spread(edit @patches, ingredient, units, addition.warmth, addition.landing)
    }
  }
}

// `before` is the bowl as it was just before the addition.
pub fn Bowl.take_out(edit self, addition: Addition, before: Bowl) {
  proved require every kind: Ingredient { units_in(addition, kind) <= total_of(kind, @patches) }
  claim every kind: Ingredient {
    gain_of(kind, old @patches, @patches) == -units_in(addition, kind)
  }

  claim @jug == old @jug and are_only_poorer(old @patches, @patches)
  claim every kind: Ingredient { robs_no_patch(kind, before.patches, old @patches, @patches) }

  for ingredient in Ingredient.all {
    units = units_in(addition, ingredient)
    if units > 0 {
      gather(edit @patches, ingredient, units, addition.landing, before.patches)
    }
  }
}

// Returns how many units of water have gone.
pub fn Bowl.steam(edit self) -> Size {
  claim gain_of(:water, old @patches, @patches) == -result
  claim every place in 0..patch_count {
    has_steamed(old @patches[place].mixture, @patches[place].mixture)
  }

  heat.steam(edit @patches)
}

// Moves the sauce on by one tick.
pub fn Bowl.tick(edit self, whisk: Whisk, flame: Flame, edit rng: Rng) {
  proved require every ingredient: Ingredient { total_of(ingredient, @patches) <= most_units }
  claim never panics
  claim @jug == old @jug
  claim are_fairly_judged(old @patches, @patches, whisk)

  // Lemon and salt spread only by whisking.
  claim if whisk.velocity == Vector {} { have_same_seasoning(old @patches, @patches) }

  // While the whole sauce holds, no butter goes back to grease and no yolk is spoiled.
  claim if all_hold(old @patches) { pooled_in(@patches) <= pooled_in(old @patches) }
  claim if all_hold(old @patches) and all_hold(@patches) {
    fresh_yolk_in(@patches) == fresh_yolk_in(old @patches)
  }

  stir(edit @patches, whisk, edit rng)
  for place in 0..patch_count {
    invariant have_same_totals(old @patches, @patches)

    proof no_patch_has_more_than_the_bowl(@patches, place)
    center = grid.center_of(place)
    work(edit @patches[place], center, whisk.agitation(center), flame, rng.float())
  }
}

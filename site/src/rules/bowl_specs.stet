// The words that claims use for the bowl's patches. They're stated apart from the code that they
// check, and none of them ever runs.
import ./droplets { Grade }
import ./grid { patch_count }
import ./mixture { Ingredient, Mixture, amount_of, is_only_poorer }
import ./patch { Patch, is_fairly_judged }
import ./whisk { Whisk }

pub spec fn total_of(ingredient: Ingredient, patches: [Patch]) -> Int {
  patches.sum(patch => amount_of(ingredient, patch.mixture))
}

pub spec fn gain_of(ingredient: Ingredient, before: [Patch], after: [Patch]) -> Int {
  total_of(ingredient, after) - total_of(ingredient, before)
}

pub proof fn no_patch_has_more_than_the_bowl(patches: [Patch], place: Int) {
  require 0 <= place < patches.size
  claim every ingredient: Ingredient {
    amount_of(ingredient, patches[place].mixture) <= total_of(ingredient, patches)
  }
}

pub spec fn has_lost(ingredient: Ingredient, units: Int, before: [Patch], after: [Patch]) -> Bool {
  are_only_poorer(before, after) and every kind: Ingredient {
    gain_of(kind, before, after) == (if kind == ingredient { -units } else { 0 })
      and every i in 0..before.size {
        kind == ingredient
          or amount_of(kind, after[i].mixture) == amount_of(kind, before[i].mixture)
      }
  }
}

pub spec fn are_only_poorer(before: [Patch], after: [Patch]) -> Bool {
  have_same_splits(before, after)
    and every i in 0..before.size { is_only_poorer(before[i].mixture, after[i].mixture) }
}

// A patch that gives any up keeps what it had `at_first`, or else the bowl's mean, rounded down.
pub spec fn robs_no_patch(
  ingredient: Ingredient,
  at_first: [Patch],
  before: [Patch],
  after: [Patch],
) -> Bool {
  every place in 0..patch_count {
    kept = amount_of(ingredient, after[place].mixture)
    kept == amount_of(ingredient, before[place].mixture)
      or kept >= amount_of(ingredient, at_first[place].mixture)
      or (kept + 1) * patch_count > total_of(ingredient, after)
  }
}

// A warm patch loses one unit of water, and everything else stays behind.
pub spec fn has_steamed(before: Mixture, after: Mixture) -> Bool {
  identical(after, Mixture { ..before, water: after.water })
    and after.water == if before.warmth >= 50.0 { max(before.water - 1, 0) } else { before.water }
}

// A patch counts as whisked if the whisk agitates it at all.
pub spec fn are_fairly_judged(before: [Patch], after: [Patch], whisk: Whisk) -> Bool {
  every place in 0..patch_count {
    is_whisked = whisk.agitation(grid.center_of(place)) > 0.0
    is_fairly_judged(before[place], after[place], is_whisked)
  }
}

pub spec fn all_hold(patches: [Patch]) -> Bool {
  every patch in patches { patch.split is none }
}

pub spec fn pooled_in(patches: [Patch]) -> Int { patches.sum(patch => Int(patch.mixture.pool)) }
pub spec fn fresh_yolk_in(patches: [Patch]) -> Int { patches.sum(patch => Int(patch.mixture.yolk)) }

pub spec fn have_same_droplets(before: [Patch], after: [Patch]) -> Bool {
  every grade: Grade { droplets_in(grade, after) == droplets_in(grade, before) }
}

spec fn droplets_in(grade: Grade, patches: [Patch]) -> Int {
  patches.sum(patch => Int(patch.mixture.droplets.count(grade)))
}

pub spec fn have_same_totals(before: [Patch], after: [Patch]) -> Bool {
  every ingredient: Ingredient { gain_of(ingredient, before, after) == 0 }
}

pub spec fn have_same_seasoning(before: [Patch], after: [Patch]) -> Bool {
  every place in 0..patch_count {
    after[place].mixture.lemon == before[place].mixture.lemon
      and after[place].mixture.salt == before[place].mixture.salt
  }
}

pub spec fn have_same_splits(before: [Patch], after: [Patch]) -> Bool {
  before.size == after.size and every i in 0..before.size { after[i].split == before[i].split }
}

// The two halves of a tick: the patches are stirred together, and then each is worked by itself.
import random { Rng }
import ./bowl_specs {
  fresh_yolk_in, have_same_droplets, have_same_seasoning, have_same_splits, have_same_totals,
  pooled_in,
}
import ./droplets { have_not_rejoined }
import ./grid { patch_count }
import ./heat { Flame }
import ./mixture { blend, blend_seasoning, has_same_amounts, is_countable, seep }
import ./patch { Patch, is_fairly_judged }
import ./portion { each_second }
import ./vector { Vector }
import ./whisk { Whisk }

// Each patch trades with one that's nearby, or downstream if there's a current.
pub fn stir(edit patches: [Patch], whisk: Whisk, edit rng: Rng) {
  require patches.size == patch_count
  claim have_same_totals(old patches, patches) and have_same_splits(old patches, patches)

  // Stirring only moves things about. It joins no droplets, makes no grease and spoils no yolk.
  claim have_same_droplets(old patches, patches)
  claim pooled_in(patches) == pooled_in(old patches)
  claim fresh_yolk_in(patches) == fresh_yolk_in(old patches)
  claim if not whisk.is_moving() { have_same_seasoning(old patches, patches) }

  for place in 0..patch_count {
    invariant have_same_totals(old patches, patches) and have_same_splits(old patches, patches)
    invariant have_same_droplets(old patches, patches)
    invariant pooled_in(patches) == pooled_in(old patches)
    invariant fresh_yolk_in(patches) == fresh_yolk_in(old patches)

    center = grid.center_of(place)
    current = whisk.current(center)
    jitter =
      Vector(rng.float() - 0.5, rng.float() - 0.5) * ((3.0 + 3.0 * whisk.effort()) * grid.spacing)
    partner = grid.place_at(center + current * 0.22 + jitter)
    if partner == place { continue }

    var here = patches[place].mixture, there = patches[partner].mixture
    mixing =
      min(9.0 * whisk.agitation(center) + 1.5 * current.length() + 2.5 * whisk.effort(), 13.0)
    mixed = each_second(mixing, rng.float())
    blend(edit here, edit there, mixed)

    // The sauce goes on turning after the whisk has stopped, but that spreads no seasoning.
    if whisk.is_moving() { blend_seasoning(edit here, edit there, mixed) }
    seep(edit here, edit there, each_second(1.2, rng.float()))
    patches[place].mixture = here
    patches[partner].mixture = there
  }
}

// Warms a patch and beats it, which is when it splits or mends.
pub fn work(edit patch: Patch, center: Vector, agitation: F64, flame: Flame, luck: F64) {
  proved require is_countable(patch.mixture)
  claim never panics
  claim has_same_amounts(old patch.mixture, patch.mixture)
  claim is_fairly_judged(old patch, patch, agitation > 0.0)
  claim if old patch.split is none { patch.mixture.pool <= old patch.mixture.pool }
  claim if old patch.split is none {
    have_not_rejoined(old patch.mixture.droplets, patch.mixture.droplets)
  }

  claim if old patch.split is none and patch.split is none {
    patch.mixture.yolk == old patch.mixture.yolk
  }

  heat.warm(edit patch.mixture, flame, center, luck)
  breaking = 8.0 * agitation * runniness(patch.mixture.warmth)
  patch.advance(each_second(breaking, luck), each_second(1.6, luck), is_whisked: agitation > 0.0)
}

// Cool butter is stiff, and slow to break up.
fn runniness(warmth: F64) -> F64 { max((warmth - 18.0) / 40.0, 0.1) }

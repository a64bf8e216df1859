// Shares an ingredient out among the patches, and gathers it up again.
import ./bowl_specs {
  gain_of, has_lost, have_same_splits, no_patch_has_more_than_the_bowl, robs_no_patch, total_of,
}
import ./grid { Place, patch_count }
import ./mixture { Ingredient, amount_of }
import ./patch { Patch }
import ./portion { Count, most_units }

pub fn spread(
  edit patches: [Patch],
  ingredient: Ingredient,
  units: Count,
  warmth: F64,
  over: [Place],
) {
  require not over.is_empty()
  proved require patches.size == patch_count
  proved require total_of(ingredient, patches) + units <= most_units
  claim never panics
  claim every kind: Ingredient {
    gain_of(kind, old patches, patches) == (if kind == ingredient { units } else { 0 })
  }

  claim have_same_splits(old patches, patches)

  var left = units
  for done, place in over {
    invariant every kind: Ingredient {
      gain_of(kind, old patches, patches) == (if kind == ingredient { units - left } else { 0 })
    }

    share = left / (over.size - done)
    proof no_patch_has_more_than_the_bowl(patches, place)
    patches[place].mixture.add(ingredient, share, warmth)
    left -= share
  }
}

// The reverse of `spread`. A patch gives back its share if it still has that on top of what it had
// before. Whatever has moved on is skimmed off.
pub fn gather(
  edit patches: [Patch],
  ingredient: Ingredient,
  units: Count,
  over: [Place],
  before: [Patch],
) {
  proved require patches.size == patch_count and before.size == patch_count
  proved require ingredient != :butter and units <= total_of(ingredient, patches)
  claim has_lost(ingredient, units, old patches, patches)
  claim robs_no_patch(ingredient, before, old patches, patches)

  var unshared = units, left = units
  for done, place in over {
    share = unshared / (over.size - done)
    unshared -= share
    had = before[place].mixture.amount(ingredient)
    if patches[place].mixture.amount(ingredient) >= had + share {
      patches[place].mixture.remove(ingredient, share)
      left -= share
    }
  }

  skim(edit patches, ingredient, left)
}

// Takes a unit at a time from the patches that have the most, so that it leaves no bare spot.
fn skim(edit patches: [Patch], ingredient: Ingredient, units: Count) {
  proved require patches.size == patch_count
  proved require ingredient != :butter and units <= total_of(ingredient, patches)
  claim has_lost(ingredient, units, old patches, patches)
  claim robs_no_patch(ingredient, old patches, old patches, patches)

  var left = units
  while left > 0 {
    invariant left >= 0 and has_lost(ingredient, units - left, old patches, patches)
    invariant robs_no_patch(ingredient, old patches, old patches, patches)

    most = patches.map(patch => patch.mixture.amount(ingredient)).max()
      else panic("the bowl has patches")
    proof the_bowl_has_no_more_than_its_patches(ingredient, patches, most)
    for place in 0..patch_count {
      invariant left >= 0 and has_lost(ingredient, units - left, old patches, patches)
      invariant most > 0 and total_of(ingredient, patches) <= most * patch_count

      if left > 0 and patches[place].mixture.amount(ingredient) == most {
        patches[place].mixture.remove(ingredient, 1)
        left -= 1
      }
    }
  }
}

proof fn the_bowl_has_no_more_than_its_patches(
  ingredient: Ingredient,
  patches: [Patch],
  most: Int,
) {
  require every patch in patches { amount_of(ingredient, patch.mixture) <= most }
  claim total_of(ingredient, patches) <= most * patches.size

  if patches.size > 0 {
    the_bowl_has_no_more_than_its_patches(ingredient, patches[1..], most)
  }
}

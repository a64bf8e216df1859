// The bowl of sauce, and the jug that its butter comes from.
import random { Rng }
import ./addition { Addition, units_in }
import ./droplets { Grade, have_not_rejoined }
import ./grid { Place, patch_count }
import ./mixture {
  Ingredient, Mixture, amount_of, blend, blend_seasoning, has_same_amounts, is_countable,
  is_only_poorer, seep,
}
import ./patch { Patch, is_fairly_judged }
import ./portion { Count, Portion, most_units, units_per_gram }
import ./vector { Vector }
import ./whisk { Whisk }

pub const tick_seconds = 1.0 / 30.0

pub const jugful = 150 * units_per_gram

// A new bowl has two yolks, loosened with a little water.
pub const first_yolk = 114 * patch_count
pub const first_water = 70 * patch_count

// Where the butter lands.
pub const pouring_spot = Vector { x: -0.4, y: -0.15 }
const under_jug = grid.places_within(pouring_spot, 0.13)

// The bowl sits over a pan of water, which each flame keeps at this temperature.
pub table Flame | warmth: F64 | label: Str {
  off           | 22.0        | "Off"
  low           | 60.0        | "Low"
  high          | 98.0        | "High"
}

// `melted` is all the butter that has ever been put in the jug.
pub type Bowl {
  pub readonly patches: List<Patch>,
  pub readonly jug: Count,
  pub readonly melted: Count,
}
  claim @patches.size == patch_count
  // Every unit of butter is in the jug, a droplet or a pool.
  claim @jug + total_of(:butter, @patches) == @melted
  // These are the only ways into the bowl, and only steam and what's taken back leave it.
  claim every method except [pour] { gain_of(:butter, old @patches, @patches) == 0 }
  claim every method except [add, steam, take_out] { gain_of(:water, old @patches, @patches) == 0 }
  claim every method except [add, take_out] {
    every kind: Ingredient {
      kind is :butter | :water or gain_of(kind, old @patches, @patches) == 0
    }
  }
  claim every method except [melt] { @melted == old @melted }
  // Only a tick splits or mends a patch.
  claim every method except [tick] { have_same_splits(old @patches, @patches) }

pub spec fn total_of(ingredient: Ingredient, patches: [Patch]) -> Int {
  patches.sum(patch => amount_of(ingredient, patch.mixture))
}

pub spec fn gain_of(ingredient: Ingredient, before: [Patch], after: [Patch]) -> Int {
  total_of(ingredient, after) - total_of(ingredient, before)
}

pub fn Bowl.new() -> Bowl {
  claim every patch in result.patches { patch.split is none }
  claim result.jug == jugful and result.melted == jugful
  claim total_of(:yolk, result.patches) == first_yolk
  claim total_of(:water, result.patches) == first_water
  claim total_of(:lemon, result.patches) == 0 and total_of(:salt, result.patches) == 0

  patch = Patch { mixture: Mixture { yolk: 114, water: 70, warmth: 55.0 } }
  Bowl { patches: List.filled(patch_count, patch), jug: jugful, melted: jugful }
}

pub fn Bowl.melt(edit self, units: Count) {
  claim identical(@patches, old @patches)

  @jug += units
  @melted += units
}

// Pours this much butter, or all that's left if that's less.
pub fn Bowl.pour(edit self, units: Count) {
  claim @jug == max(old @jug - units, 0)

  poured = min(units, @jug)
  @jug -= poured
  spread(edit @patches, :butter, poured, 58.0, under_jug)
}

pub fn Bowl.add(edit self, addition: Addition) {
  claim every kind: Ingredient {
    gain_of(kind, old @patches, @patches) == units_in(addition, kind)
  }

  for ingredient in Ingredient.all {
    units = units_in(addition, ingredient)
    if units > 0 {
      spread(edit @patches, ingredient, units, addition.warmth, addition.landing)
    }
  }
}

fn spread(edit patches: [Patch], ingredient: Ingredient, units: Count, warmth: F64, over: [Place]) {
  require not over.is_empty()
  claim every kind: Ingredient {
    gain_of(kind, old patches, patches) == (if kind == ingredient { units } else { 0 })
  }

  claim have_same_splits(old patches, patches)

  var left = units
  for done, place in over {
    invariant every kind: Ingredient {
      gain_of(kind, old patches, patches) == (if kind == ingredient { units - left } else { 0 })
    }

    share = left / (over.size - done)
    patches[place].mixture.add(ingredient, share, warmth)
    left -= share
  }
}

pub fn Bowl.total(self, ingredient: Ingredient) -> Int {
  claim result == total_of(ingredient, @patches)

  @patches.sum(patch => patch.mixture.amount(ingredient))
}

// `before` is the bowl as it was just before the addition.
pub fn Bowl.take_out(edit self, addition: Addition, before: Bowl) {
  proved require every kind: Ingredient { units_in(addition, kind) <= total_of(kind, @patches) }
  claim every kind: Ingredient {
    gain_of(kind, old @patches, @patches) == -units_in(addition, kind)
  }

  claim @jug == old @jug and are_only_poorer(old @patches, @patches)
  claim every kind: Ingredient { robs_no_patch(kind, before.patches, old @patches, @patches) }

  for ingredient in Ingredient.all {
    units = units_in(addition, ingredient)
    if units > 0 {
      gather(edit @patches, ingredient, units, addition.landing, before.patches)
    }
  }
}

// The reverse of `spread`. A patch gives back its share if it still has that on top of what it had
// before. Whatever has moved on is skimmed off.
fn gather(
  edit patches: [Patch],
  ingredient: Ingredient,
  units: Count,
  over: [Place],
  before: [Patch],
) {
  proved require patches.size == patch_count and before.size == patch_count
  proved require ingredient != :butter and units <= total_of(ingredient, patches)
  claim has_lost(ingredient, units, old patches, patches)
  claim robs_no_patch(ingredient, before, old patches, patches)

  var unshared = units, left = units
  for done, place in over {
    share = unshared / (over.size - done)
    unshared -= share
    had = before[place].mixture.amount(ingredient)
    if patches[place].mixture.amount(ingredient) >= had + share {
      patches[place].mixture.remove(ingredient, share)
      left -= share
    }
  }

  skim(edit patches, ingredient, left)
}

// Takes a unit at a time from the patches that have the most, so that it leaves no bare spot.
fn skim(edit patches: [Patch], ingredient: Ingredient, units: Count) {
  proved require patches.size == patch_count
  proved require ingredient != :butter and units <= total_of(ingredient, patches)
  claim has_lost(ingredient, units, old patches, patches)
  claim robs_no_patch(ingredient, old patches, old patches, patches)

  var left = units
  while left > 0 {
    invariant left >= 0 and has_lost(ingredient, units - left, old patches, patches)
    invariant robs_no_patch(ingredient, old patches, old patches, patches)

    most = patches.map(patch => patch.mixture.amount(ingredient)).max()
      else panic("the bowl has patches")
    proof the_bowl_has_no_more_than_its_patches(ingredient, patches, most)
    for place in 0..patch_count {
      invariant left >= 0 and has_lost(ingredient, units - left, old patches, patches)
      invariant most > 0 and total_of(ingredient, patches) <= most * patch_count

      if left > 0 and patches[place].mixture.amount(ingredient) == most {
        patches[place].mixture.remove(ingredient, 1)
        left -= 1
      }
    }
  }
}

proof fn the_bowl_has_no_more_than_its_patches(
  ingredient: Ingredient,
  patches: [Patch],
  most: Int,
) {
  require every patch in patches { amount_of(ingredient, patch.mixture) <= most }
  claim total_of(ingredient, patches) <= most * patches.size

  if patches.size > 0 {
    the_bowl_has_no_more_than_its_patches(ingredient, patches[1..], most)
  }
}

spec fn has_lost(ingredient: Ingredient, units: Int, before: [Patch], after: [Patch]) -> Bool {
  are_only_poorer(before, after) and every kind: Ingredient {
    gain_of(kind, before, after) == (if kind == ingredient { -units } else { 0 })
      and every i in 0..before.size {
        kind == ingredient
          or amount_of(kind, after[i].mixture) == amount_of(kind, before[i].mixture)
      }
  }
}

pub spec fn are_only_poorer(before: [Patch], after: [Patch]) -> Bool {
  have_same_splits(before, after)
    and every i in 0..before.size { is_only_poorer(before[i].mixture, after[i].mixture) }
}

// A patch that gives any up keeps what it had `at_first`, or else the bowl's mean, rounded down.
pub spec fn robs_no_patch(
  ingredient: Ingredient,
  at_first: [Patch],
  before: [Patch],
  after: [Patch],
) -> Bool {
  every place in 0..patch_count {
    kept = amount_of(ingredient, after[place].mixture)
    kept == amount_of(ingredient, before[place].mixture)
      or kept >= amount_of(ingredient, at_first[place].mixture)
      or (kept + 1) * patch_count > total_of(ingredient, after)
  }
}

// Takes a unit of water from each patch that's warm enough, and returns how many that makes.
pub fn Bowl.steam(edit self) -> Size {
  claim gain_of(:water, old @patches, @patches) == -result
  claim every place in 0..patch_count {
    has_steamed(old @patches[place].mixture, @patches[place].mixture)
  }

  var lost = 0
  for edit patch in @patches {
    if patch.mixture.can_steam() {
      patch.mixture.water -= 1
      lost += 1
    }
  }

  lost
}

// Everything but that one unit stays behind.
spec fn has_steamed(before: Mixture, after: Mixture) -> Bool {
  identical(after, Mixture { ..before, water: after.water })
    and after.water == if before.warmth >= 50.0 { max(before.water - 1, 0) } else { before.water }
}

// Moves the sauce on by one tick.
pub fn Bowl.tick(edit self, whisk: Whisk, flame: Flame, edit rng: Rng) {
  proved require every ingredient: Ingredient { total_of(ingredient, @patches) <= most_units }
  claim never panics
  claim @jug == old @jug
  claim are_fairly_judged(old self, self, whisk)

  // Lemon and salt spread only by whisking.
  claim if whisk.velocity == Vector {} { have_same_seasoning(old @patches, @patches) }

  // While the whole sauce holds, no butter goes back to grease and no yolk is spoiled.
  claim if all_hold(old @patches) { pooled_in(@patches) <= pooled_in(old @patches) }
  claim if all_hold(old @patches) and all_hold(@patches) {
    fresh_yolk_in(@patches) == fresh_yolk_in(old @patches)
  }

  stir(edit @patches, whisk, edit rng)
  for place in 0..patch_count {
    invariant have_same_totals(old @patches, @patches)

    proof no_patch_has_more_than_the_bowl(@patches, place)
    center = grid.center_of(place)
    work(edit @patches[place], center, whisk.agitation(center), flame, rng.float())
  }
}

proof fn no_patch_has_more_than_the_bowl(patches: [Patch], place: Int) {
  require 0 <= place < patches.size
  claim every ingredient: Ingredient {
    amount_of(ingredient, patches[place].mixture) <= total_of(ingredient, patches)
  }
}

fn work(edit patch: Patch, center: Vector, agitation: F64, flame: Flame, luck: F64) {
  proved require is_countable(patch.mixture)
  claim never panics
  claim has_same_amounts(old patch.mixture, patch.mixture)
  claim is_fairly_judged(old patch, patch, agitation > 0.0)
  claim if old patch.split is none { patch.mixture.pool <= old patch.mixture.pool }
  claim if old patch.split is none {
    have_not_rejoined(old patch.mixture.droplets, patch.mixture.droplets)
  }

  claim if old patch.split is none and patch.split is none {
    patch.mixture.yolk == old patch.mixture.yolk
  }

  heat(edit patch.mixture, flame, center, luck)
  breaking = 8.0 * agitation * runniness(patch.mixture.warmth)
  patch.advance(each_second(breaking, luck), each_second(1.6, luck), is_whisked: agitation > 0.0)
}

fn each_second(share: F64, luck: F64) -> Portion { Portion { share: share * tick_seconds, luck } }

// Cool butter is stiff, and slow to break up.
fn runniness(warmth: F64) -> F64 { max((warmth - 18.0) / 40.0, 0.1) }

// Each patch trades with one that's nearby, or downstream if there's a current.
fn stir(edit patches: [Patch], whisk: Whisk, edit rng: Rng) {
  require patches.size == patch_count
  claim have_same_totals(old patches, patches) and have_same_splits(old patches, patches)

  // Stirring only moves things about. It joins no droplets, makes no grease and spoils no yolk.
  claim have_same_droplets(old patches, patches)
  claim pooled_in(patches) == pooled_in(old patches)
  claim fresh_yolk_in(patches) == fresh_yolk_in(old patches)
  claim if not whisk.is_moving() { have_same_seasoning(old patches, patches) }

  for place in 0..patch_count {
    invariant have_same_totals(old patches, patches) and have_same_splits(old patches, patches)
    invariant have_same_droplets(old patches, patches)
    invariant pooled_in(patches) == pooled_in(old patches)
    invariant fresh_yolk_in(patches) == fresh_yolk_in(old patches)

    center = grid.center_of(place)
    current = whisk.current(center)
    jitter =
      Vector(rng.float() - 0.5, rng.float() - 0.5) * ((3.0 + 3.0 * whisk.effort()) * grid.spacing)
    partner = grid.place_at(center + current * 0.22 + jitter)
    if partner == place { continue }

    var here = patches[place].mixture, there = patches[partner].mixture
    mixing =
      min(9.0 * whisk.agitation(center) + 1.5 * current.length() + 2.5 * whisk.effort(), 13.0)
    mixed = each_second(mixing, rng.float())
    blend(edit here, edit there, mixed)

    // The sauce goes on turning after the whisk has stopped, but that spreads no seasoning.
    if whisk.is_moving() { blend_seasoning(edit here, edit there, mixed) }
    seep(edit here, edit there, each_second(1.2, rng.float()))
    patches[place].mixture = here
    patches[partner].mixture = there
  }
}

// The sauce is shallowest at the edge, so that heats first.
fn heat(edit contents: Mixture, flame: Flame, center: Vector, luck: F64) {
  // Short of scrambling, heat changes nothing but the warmth.
  claim if contents.warmth < 72.0 {
    identical(contents, Mixture { ..old contents, warmth: contents.warmth })
  }

  exposure = 0.02 + 0.05 * center.length_squared()
  contents.warmth += (flame.warmth - contents.warmth) * exposure * tick_seconds
  contents.scramble(each_second(0.05, luck))
}

// A patch counts as whisked if the whisk agitates it at all.
pub spec fn are_fairly_judged(before: Bowl, after: Bowl, whisk: Whisk) -> Bool {
  every place in 0..patch_count {
    is_whisked = whisk.agitation(grid.center_of(place)) > 0.0
    is_fairly_judged(before.patches[place], after.patches[place], is_whisked)
  }
}

spec fn all_hold(patches: [Patch]) -> Bool {
  every patch in patches { patch.split is none }
}

spec fn pooled_in(patches: [Patch]) -> Int { patches.sum(patch => Int(patch.mixture.pool)) }
spec fn fresh_yolk_in(patches: [Patch]) -> Int { patches.sum(patch => Int(patch.mixture.yolk)) }

spec fn have_same_droplets(before: [Patch], after: [Patch]) -> Bool {
  every grade: Grade { droplets_in(grade, after) == droplets_in(grade, before) }
}

spec fn droplets_in(grade: Grade, patches: [Patch]) -> Int {
  patches.sum(patch => Int(patch.mixture.droplets.count(grade)))
}

spec fn have_same_totals(before: [Patch], after: [Patch]) -> Bool {
  every ingredient: Ingredient { gain_of(ingredient, before, after) == 0 }
}

spec fn have_same_seasoning(before: [Patch], after: [Patch]) -> Bool {
  every place in 0..patch_count {
    after[place].mixture.lemon == before[place].mixture.lemon
      and after[place].mixture.salt == before[place].mixture.salt
  }
}

pub spec fn have_same_splits(before: [Patch], after: [Patch]) -> Bool {
  before.size == after.size and every i in 0..before.size { after[i].split == before[i].split }
}

import ./droplets { Droplets }

const all = Portion { share: 2.0 }
const still = Portion { share: 0.0 }

const smooth = Mixture { droplets: Droplets { fine: 486 }, yolk: 100, water: 40 }

fn left_to_split() -> Patch {
  var patch = Patch { mixture: Mixture { ..smooth, water: 30 } }
  for _ in 0..6 { patch.advance(still, all, is_whisked: false) }
  patch
}

test "a patch with all that it needs stays as it is" {
  var patch = Patch { mixture: smooth }
  patch.advance(still, all, is_whisked: false)
  expect patch == Patch { mixture: smooth }
}

test "a split patch runs into a pool, and whisking alone won't bring it back" {
  var patch = left_to_split()
  for _ in 0..10 { patch.advance(all, all, is_whisked: true) }
  expect patch.split == :too_little_water
  expect (patch.mixture.pool, patch.mixture.yolk) == (486, 63)
  expect (patch.yolk_needed(), patch.water_needed()) == (98, 92)
}

test "mending takes yolk, water, a whisk and no great heat" (
  has_yolk: Bool,
  has_water: Bool,
  is_whisked: Bool,
  is_hot: Bool,
) {
  var patch = left_to_split()
  patch.mixture.yolk = if has_yolk { 98 } else { 97 }
  patch.mixture.water = if has_water { 92 } else { 91 }
  patch.mixture.warmth = if is_hot { 72.0 } else { 71.0 }
  patch.advance(if is_whisked { all } else { still }, all, is_whisked)
  expect patch.is_split() != (has_yolk and has_water and is_whisked and not is_hot)
}

test "one patch can take everything in the kitchen, and lose it all to grease and curds" {
  var patch = Patch { mixture: Mixture { pool: 300_000, yolk: 108_024, water: 112_120 } }
  for _ in 0..10 { patch.advance(all, all, is_whisked: true) }
  expect patch.mixture.droplets == Droplets { fine: 300_000 } and not patch.is_split()

  patch.mixture.warmth = 98.0
  for _ in 0..10 { patch.advance(all, all, is_whisked: true) }
  patch.mixture.scramble(all)
  expect patch.split == :too_hot and (patch.mixture.pool, patch.mixture.yolk) == (300_000, 0)
}

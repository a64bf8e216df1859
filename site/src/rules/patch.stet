// One patch of sauce, which either holds or has split.
import ./droplets { have_not_rejoined }
import ./mixture { Mixture, Trouble, has_same_amounts, is_fit_to_mend, suffers_from }
import ./portion { Portion }

// `split` is what made it split. That stays until it's mended, even once the trouble has passed.
pub data Patch { mixture: Mixture = Mixture {}, split: Trouble? = none }

pub fn Patch.is_split(self) -> Bool { @split is not none }

// While a patch holds, it only has its droplets to provide for. To mend, it has its pool too.
pub fn Patch.yolk_needed(self) -> Size {
  if @is_split() { @mixture.yolk_to_mend() } else { @mixture.yolk_needed() }
}

pub fn Patch.water_needed(self) -> Size {
  if @is_split() { @mixture.water_to_mend() } else { @mixture.water_needed() }
}

pub fn Patch.can_hold(self) -> Bool {
  @mixture.trouble() is none
    and @mixture.yolk >= @yolk_needed()
    and @mixture.water >= @water_needed()
}

// Moves the patch on by a moment. Its droplets break up if it holds, and rejoin if it has split.
// Then it's judged, and this is the only place where a patch splits or mends.
pub fn Patch.advance(edit self, breaking: Portion, rejoining: Portion, is_whisked: Bool) {
  claim has_same_amounts(old @mixture, @mixture)
  claim is_fairly_judged(old self, self, is_whisked)

  // A sauce that's holding never turns greasy or spends yolk, and a split one takes no grease back
  // until it has mended.
  claim if old @split is none { @mixture.pool <= old @mixture.pool }
  claim if old @split is none { @mixture.yolk == old @mixture.yolk }
  claim if old @split is not none { @mixture.pool >= old @mixture.pool }

  // Only a split patch's droplets rejoin.
  claim if old @split is none { have_not_rejoined(old @mixture.droplets, @mixture.droplets) }

  if @is_split() { @mixture.weep(rejoining) } else { @mixture.whisk(breaking) }

  if not @is_split() {
    @split = @mixture.trouble()
  } else if is_whisked and @can_hold() {
    @split = none
  }
}

// A patch splits just when it has a trouble, and names one that it really has. It keeps that reason
// until it mends, which is just when it's whisked and fit to.
pub spec fn is_fairly_judged(before: Patch, after: Patch, is_whisked: Bool) -> Bool {
  should_mend = is_whisked and is_fit_to_mend(after.mixture)
  match (before.split, after.split) {
    (none, none) => is_untroubled(after.mixture)
    (none, some(trouble)) => suffers_from(after.mixture, trouble)
    (some(reason), some(kept)) => kept == reason and not should_mend
    (some(_), none) => should_mend and is_untroubled(after.mixture)
  }
}

pub spec fn is_untroubled(contents: Mixture) -> Bool {
  every trouble: Trouble { not suffers_from(contents, trouble) }
}

// However much lemon and salt a patch has, it's whisked, split and mended just as one with none.
pub proof fn seasoning_changes_nothing(
  patch: Patch,
  breaking: Portion,
  rejoining: Portion,
  is_whisked: Bool,
) {
  claim if advanced(patch, breaking, rejoining, is_whisked) returns seasoned
      and advanced(unseasoned(patch), breaking, rejoining, is_whisked) returns plain {
    identical(unseasoned(seasoned), plain)
  }
}

fn unseasoned(patch: Patch) -> Patch {
  Patch { ..patch, mixture: Mixture { ..patch.mixture, lemon: 0, salt: 0 } }
}

// A claim can't edit a patch, so it calls this.
pub fn advanced(
  take patch: Patch,
  breaking: Portion,
  rejoining: Portion,
  is_whisked: Bool,
) -> Patch {
  patch.advance(breaking, rejoining, is_whisked)
  patch
}

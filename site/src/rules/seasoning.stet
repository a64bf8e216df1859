// How the lemon and the salt stand, against the butter in the bowl.
import ./addition { dose }
import ./bowl { Bowl }
import ./bowl_specs { total_of }
import ./grid { patch_count }
import ./mixture { Mixture }
import ./portion { units_per_gram }

// One squeeze or pinch is right for this much butter, ends included.
pub const least_butter_a_dose = 50 * units_per_gram
const most_butter_a_dose = 100 * units_per_gram

pub table Seasoning | label: Str {
  lemon             | "Lemon"
  salt              | "Salt"
}

pub fn Seasoning.units_in(self, contents: Mixture) -> Size {
  match self {
    :lemon => contents.lemon
    :salt => contents.salt
  }
}

pub table Amount | label: Str {
  unjudged       | "Not yet judged"
  too_little     | "Too little"
  right          | "Right"
  too_much       | "Too much"
}

pub data Standing { amount: Amount, is_uneven: Bool = false }

pub fn Standing.of(seasoning: Seasoning, bowl: Bowl) -> Standing {
  claim never panics
  claim (result.amount == :unjudged) == (total_of(:butter, bowl.patches) == 0)
  claim (result.amount == :too_little) == has_too_little(seasoning, bowl)
  claim (result.amount == :too_much) == has_too_much(seasoning, bowl)
  claim result.is_uneven == is_unevenly_spread(seasoning, bowl)

  butter = bowl.butter()
  if butter == 0 { return Standing { amount: :unjudged } }

  units = bowl.patches.sum(patch => seasoning.units_in(patch.mixture))
  Standing {
    amount: amount_for(units, butter),
    is_uneven: bowl.patches.any(
      patch => is_far_from_mean(seasoning.units_in(patch.mixture), units)
    ),
  }
}

pub fn Standing.is_right(self) -> Bool { @amount == :right and not @is_uneven }

fn amount_for(units: Size, butter: Size) -> Amount {
  if butter > units * (most_butter_a_dose / dose) { return :too_little }
  if butter < units * (least_butter_a_dose / dose) { :too_much } else { :right }
}

// The mean is seldom a whole number, so this multiplies by the number of patches instead.
fn is_far_from_mean(units: Size, total: Size) -> Bool {
  2 * units * patch_count < total or units * patch_count > 2 * total
}

// The rules again, stated apart from the code. With no butter in the bowl, none of them applies.
pub spec fn has_too_little(seasoning: Seasoning, bowl: Bowl) -> Bool {
  total_of(:butter, bowl.patches) > 100 * units_of(seasoning, bowl)
}

pub spec fn has_too_much(seasoning: Seasoning, bowl: Bowl) -> Bool {
  0 < total_of(:butter, bowl.patches) < 50 * units_of(seasoning, bowl)
}

pub spec fn is_unevenly_spread(seasoning: Seasoning, bowl: Bowl) -> Bool {
  total = units_of(seasoning, bowl)
  total_of(:butter, bowl.patches) > 0 and any patch in bowl.patches {
    units = if seasoning == :lemon { patch.mixture.lemon } else { patch.mixture.salt }
    632 * units < total or 158 * units > total
  }
}

spec fn units_of(seasoning: Seasoning, bowl: Bowl) -> Int {
  if seasoning == :lemon { total_of(:lemon, bowl.patches) } else { total_of(:salt, bowl.patches) }
}

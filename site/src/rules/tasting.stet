// What the table makes of the sauce, whenever it's served.
import ./bowl { Bowl }
import ./grid { patch_count }
import ./seasoning { Standing, has_too_little, has_too_much, is_unevenly_spread }
import ./summary { Summary, mean }
import ./texture { Stage }

pub table Taste | title: Str                  | remark: Str {
  perfect       | "Eggs Benedict, done right" | "Pale, glossy and thick enough to stay where it's put."
  lumpy         | "So nearly there"           | "It's thick and rich, but the heat has left curds in it."
  buttery       | "So nearly there"           | "It's thick and rich, but there's butter lying on top."
  unfinished    | "So nearly there"           | "It's thick and rich, but it isn't quite finished."
  pourable      | "A good pouring sauce"      | "Nobody will complain, though it could have stood taller."
  thin          | "More of a soup"            | "It ran straight off the egg, for want of fine droplets."
  splitting     | "On the turn"               | "It began to come apart on the way to the table."
  greasy        | "An oil slick"              | "Too much of the butter is lying in pools."
  scrambled     | "Scrambled eggs, on eggs"   | "The yolks cooked before they could hold the butter."
}

// The plate lists these under any title.
pub table Fault  | label: Str {
  cold           | "Cold"
  needs_lemon    | "Needs lemon"
  too_sharp      | "Too sharp"
  needs_salt     | "Needs salt"
  too_salty      | "Too salty"
  not_whisked_in | "Seasoning not whisked in"
}

// At the table, a sauce with any split patch counts as wholly split.
pub data Serving {
  stage: Stage,
  is_greasy: Bool,
  has_curds: Bool,
  is_pooling: Bool,
  is_cold: Bool,
  lemon: Standing,
  salt: Standing,
}

pub fn Serving.of(bowl: Bowl) -> Serving {
  claim never panics

  // A sauce with a split patch is never served as a good one, or as nearly so.
  claim if any patch in bowl.patches { patch.split is not none } {
    result.taste() is :splitting | :greasy | :scrambled
  }

  // Nor is one done right with over 10 grams of butter lying on it.
  claim if result.taste() == :perfect { Summary.of(bowl).in_pools <= 10_000 }

  // Nor one that's cold, or wrongly or unevenly seasoned.
  claim if result.taste() == :perfect {
    every fault: Fault { not applies_to(fault, bowl) }
  }

  // The plate lists each fault that applies, and no other.
  claim every fault: Fault { result.faults().has(fault) == applies_to(fault, bowl) }

  // Curds count from a mean of 5 units a patch, as the help says.
  claim result.has_curds == (bowl.patches.sum(patch => Int(patch.mixture.curds)) >= 5 * 316)
  claim result.has_curds == (result.taste() is :lumpy | :scrambled)

  // The picture shows butter whenever over 10 grams are in pools, or the words speak of it. It
  // shows none on a sauce that's done right, or that has no pools.
  claim if Summary.of(bowl).in_pools > 10_000 or result.taste() is :buttery | :greasy {
    result.shows_butter()
  }

  claim if result.shows_butter() { result.taste() != :perfect and Summary.of(bowl).in_pools > 0 }

  whole = Summary.of(bowl)
  Serving {
    stage: if whole.split > 0 { :split } else { whole.stage() },
    is_greasy: whole.in_pools * 5 > whole.butter(),
    has_curds: mean(bowl, it => it.curds) >= 5,
    is_pooling: whole.is_pooling(),
    is_cold: whole.is_cold(),
    lemon: Standing.of(:lemon, bowl),
    salt: Standing.of(:salt, bowl),
  }
}

spec fn applies_to(fault: Fault, bowl: Bowl) -> Bool {
  match fault {
    :cold => bowl.patches.sum(patch => patch.mixture.warmth) / F64(patch_count) < 40.0
    :needs_lemon => has_too_little(:lemon, bowl)
    :too_sharp => has_too_much(:lemon, bowl)
    :needs_salt => has_too_little(:salt, bowl)
    :too_salty => has_too_much(:salt, bowl)
    :not_whisked_in => is_unevenly_spread(:lemon, bowl) or is_unevenly_spread(:salt, bowl)
  }
}

pub fn Serving.shows_butter(self) -> Bool { @is_greasy or @is_pooling }

pub fn Serving.faults(self) -> List<Fault> { Fault.all.filter(fault => @has(fault)) }

fn Serving.has(self, fault: Fault) -> Bool {
  match fault {
    :cold => @is_cold
    :needs_lemon => @lemon.amount == :too_little
    :too_sharp => @lemon.amount == :too_much
    :needs_salt => @salt.amount == :too_little
    :too_salty => @salt.amount == :too_much
    :not_whisked_in => @lemon.is_uneven or @salt.is_uneven
  }
}

pub fn Serving.taste(self) -> Taste {
  taste = taste_of(@stage, @is_greasy, @has_curds, @is_pooling)
  is_finished = not @is_cold and @lemon.is_right() and @salt.is_right()
  if taste == :perfect and not is_finished { :unfinished } else { taste }
}

table taste_of(stage: Stage, is_greasy: Bool, has_curds: Bool, is_pooling: Bool) -> Taste {
  :peaks or :soft_peaks   | false | true | _    => :lumpy
  _                       | _     | true | _    => :scrambled
  _                       | true  | _    | _    => :greasy
  :peaks                  | _     | _    | true => :buttery
  :peaks                  | _     | _    | _    => :perfect
  :soft_peaks or :ribbons | _     | _    | _    => :pourable
  :split                  | _     | _    | _    => :splitting
  _                       | _     | _    | _    => :thin
}

claim every stage: Stage {
  every is_pooling: Bool {
    taste_of(stage, true, false, is_pooling) != :perfect
      and taste_of(stage, false, true, is_pooling) != :perfect
  }
}

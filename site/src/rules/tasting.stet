// What the table makes of the sauce, whenever it's served.
import ./bowl { Bowl }
import ./summary { Summary, mean }
import ./texture { Stage }

pub table Taste | title: Str                  | remark: Str {
  perfect       | "Eggs Benedict, done right" | "Pale, glossy and thick enough to stay where it's put."
  lumpy         | "So nearly there"           | "It's thick and rich, but the heat has left curds in it."
  buttery       | "So nearly there"           | "It's thick and rich, but there's butter lying on top."
  pourable      | "A good pouring sauce"      | "Nobody will complain, though it could have stood taller."
  thin          | "More of a soup"            | "It ran straight off the egg, for want of fine droplets."
  splitting     | "On the turn"               | "It began to come apart on the way to the table."
  greasy        | "An oil slick"              | "Too much of the butter is lying in pools."
  scrambled     | "Scrambled eggs, on eggs"   | "The yolks cooked before they could hold the butter."
}

// At the table, a sauce with any split patch counts as wholly split.
pub data Serving { stage: Stage, is_greasy: Bool, has_curds: Bool, is_pooling: Bool }

pub fn Serving.of(sauce: Bowl) -> Serving {
  claim never panics

  // A sauce with a split patch is never served as a good one, or as nearly so.
  claim if any patch in sauce.patches { patch.split is not none } {
    result.taste() is :splitting | :greasy | :scrambled
  }

  // Nor is one done right with over 10 grams of butter lying on it.
  claim if result.taste() == :perfect { Summary.of(sauce).in_pools <= 10_000 }

  whole = Summary.of(sauce)
  Serving {
    stage: if whole.split > 0 { :split } else { whole.stage() },
    is_greasy: whole.in_pools * 5 > whole.butter(),
    has_curds: mean(sauce, it => it.curds) >= 5,
    is_pooling: whole.is_pooling(),
  }
}

pub fn Serving.taste(self) -> Taste { taste_of(@stage, @is_greasy, @has_curds, @is_pooling) }

table taste_of(stage: Stage, is_greasy: Bool, has_curds: Bool, is_pooling: Bool) -> Taste {
  :peaks or :soft_peaks   | false | true | _    => :lumpy
  _                       | _     | true | _    => :scrambled
  _                       | true  | _    | _    => :greasy
  :peaks                  | _     | _    | true => :buttery
  :peaks                  | _     | _    | _    => :perfect
  :soft_peaks or :ribbons | _     | _    | _    => :pourable
  :split                  | _     | _    | _    => :splitting
  _                       | _     | _    | _    => :thin
}

claim every stage: Stage {
  every is_pooling: Bool {
    taste_of(stage, true, false, is_pooling) != :perfect
      and taste_of(stage, false, true, is_pooling) != :perfect
  }
}

// What the table makes of the sauce, whenever it's served.
import ./bowl { Bowl }
import ./summary { Summary, mean }
import ./texture { Stage }

pub table Taste | title: Str                  | remark: Str {
  perfect       | "Eggs Benedict, done right" | "Pale, glossy and thick enough to stay where it's put."
  lumpy         | "So nearly there"           | "It's thick and rich, but the heat has left curds in it."
  pourable      | "A good pouring sauce"      | "Nobody will complain, though it could have stood taller."
  thin          | "More of a soup"            | "It ran straight off the egg, for want of fine droplets."
  splitting     | "On the turn"               | "It began to come apart on the way to the table."
  greasy        | "An oil slick"              | "Too much of the butter is lying in pools."
  scrambled     | "Scrambled eggs, on eggs"   | "The yolks cooked before they could hold the butter."
}

pub data Serving { stage: Stage, is_greasy: Bool, has_curds: Bool }

pub fn Serving.of(sauce: Bowl) -> Serving {
  claim never panics

  // A sauce with a split patch is never served as a good one, or as nearly so.
  claim if any patch in sauce.patches { patch.split is not none } {
    result.taste() is :splitting | :greasy | :scrambled
  }

  // Nor is one done right with over 10 grams of butter lying on it.
  claim if result.taste() == :perfect { Summary.of(sauce).in_pools <= 10_000 }

  whole = Summary.of(sauce)
  Serving {
    stage: whole.stage(),
    is_greasy: whole.in_pools * 5 > whole.butter(),
    has_curds: mean(sauce, it => it.curds) >= 5,
  }
}

pub fn Serving.taste(self) -> Taste { taste_of(@stage, @is_greasy, @has_curds) }

table taste_of(stage: Stage, is_greasy: Bool, has_curds: Bool) -> Taste {
  :peaks or :soft_peaks   | false | true => :lumpy
  _                       | _     | true => :scrambled
  _                       | true  | _    => :greasy
  :peaks                  | _     | _    => :perfect
  :soft_peaks or :ribbons | _     | _    => :pourable
  :split                  | _     | _    => :splitting
  _                       | _     | _    => :thin
}

claim every stage: Stage {
  taste_of(stage, true, false) != :perfect and taste_of(stage, false, true) != :perfect
}

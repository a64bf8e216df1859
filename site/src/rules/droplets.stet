// Butter droplets come in four sizes. Each breaks into three of the next size down.
import ./portion { Count, Portion }

// - `butter` is how many units of butter a droplet holds.
// - `surface` is how much of it there is for yolk to coat. Breaking it up adds half as much again.
// - `thirst` is how much water keeps it off its neighbors. Big droplets squash together easily, so
//   the same butter needs far less water once it's finely broken.
pub table Grade | butter: Size | surface: Size | thirst: Size | label: Str {
  large         | 27           | 8             | 135          | "Large"
  medium        | 9            | 4             | 27           | "Medium"
  small         | 3            | 2             | 6            | "Small"
  fine          | 1            | 1             | 1            | "Fine"
}

// How many droplets there are of each size.
pub data Droplets { large: Count = 0, medium: Count = 0, small: Count = 0, fine: Count = 0 }

pub fn Droplets.count(self, grade: Grade) -> Size {
  match grade {
    :large => @large
    :medium => @medium
    :small => @small
    :fine => @fine
  }
}

pub fn Droplets.butter(self) -> Size {
  claim result == 27 * @large + 9 * @medium + 3 * @small + @fine

  @total(grade => grade.butter)
}

pub fn Droplets.surface(self) -> Size {
  claim result == 8 * @large + 4 * @medium + 2 * @small + @fine

  @total(grade => grade.surface)
}

pub fn Droplets.thirst(self) -> Size {
  claim result == 135 * @large + 27 * @medium + 6 * @small + @fine

  @total(grade => grade.thirst)
}

fn Droplets.total(self, each_has: fn(Grade) -> Size) -> Size {
  @large * each_has(:large)
    + @medium * each_has(:medium)
    + @small * each_has(:small)
    + @fine * each_has(:fine)
}

// Rejoining would leave less butter in the droplets that are some size or smaller.
pub spec fn have_not_rejoined(before: Droplets, after: Droplets) -> Bool {
  every grade: Grade { butter_up_to(grade, after) >= butter_up_to(grade, before) }
}

spec fn butter_up_to(grade: Grade, droplets: Droplets) -> Int {
  Droplets { large, medium, small, fine } = droplets
  match grade {
    :fine => fine
    :small => fine + 3 * small
    :medium => fine + 3 * small + 9 * medium
    :large => fine + 3 * small + 9 * medium + 27 * large
  }
}

// Breaks a portion of each size in three, for as long as their surface stays within
// `most_surface`. Small droplets are the hardest to break.
pub fn Droplets.break_up(edit self, portion: Portion, most_surface: Int) {
  claim @butter() == old @butter()
  claim old @surface() <= @surface() <= max(old @surface(), most_surface)

  small = min(portion.times(0.8).of(@small), @room_to_break(:small, :fine, most_surface))
  @small -= small
  @fine += 3 * small

  medium = min(portion.times(0.9).of(@medium), @room_to_break(:medium, :small, most_surface))
  @medium -= medium
  @small += 3 * medium

  large = min(portion.of(@large), @room_to_break(:large, :medium, most_surface))
  @large -= large
  @medium += 3 * large
}

fn Droplets.room_to_break(self, from: Grade, into: Grade, most_surface: Int) -> Int {
  max(most_surface - @surface(), 0) / (3 * into.surface - from.surface)
}

// Joins a portion of the droplets in threes. Large ones have nothing bigger to become, so they run
// out as grease, along with any that are too few to make a three. Returns the butter that ran out.
pub fn Droplets.rejoin(edit self, portion: Portion) -> Size {
  claim @butter() + result == old @butter()
  claim @surface() <= old @surface()

  before = @butter()
  @large -= portion.of(@large)
  join(edit @medium, edit @large, portion)
  join(edit @small, edit @medium, portion)
  join(edit @fine, edit @small, portion)
  before - @butter()
}

fn join(edit smaller: Count, edit larger: Count, portion: Portion) {
  if smaller < 3 {
    smaller -= portion.of(smaller)
  } else {
    threes = portion.of(smaller / 3)
    smaller -= 3 * threes
    larger += threes
  }
}

// What's in one patch of sauce, and what whisking, heat and neglect do to it.
import ./droplets { Droplets, Grade }
import ./portion { Count, Portion, most_units }

// Yolk scrambles at this temperature, in degrees Celsius.
pub const scrambling_point = 72.0

// A finished sauce gives off steam from this temperature up.
const steaming_point = 50.0

// One unit of yolk coats this much surface, and one unit of water meets this much thirst.
pub const yolk_reach = 5
pub const water_reach = 16

// Everything but the warmth is counted in whole units. Only `yolk` can coat droplets. Spent yolk
// has been swallowed by grease, and curds have been cooked.
pub data Mixture {
  droplets: Droplets = Droplets {},
  pool: Count = 0,
  yolk: Count = 0,
  spent_yolk: Count = 0,
  curds: Count = 0,
  water: Count = 0,
  lemon: Count = 0,
  salt: Count = 0,
  warmth: F64 = 50.0,
}

pub type Trouble = too_hot | too_little_yolk | too_little_water

pub type Ingredient = butter | yolk | water | lemon | salt

// How much of an ingredient a mixture has, whatever has become of it.
pub spec fn amount_of(ingredient: Ingredient, mixture: Mixture) -> Int {
  match ingredient {
    :butter => mixture.droplets.butter() + mixture.pool
    :yolk => mixture.yolk + mixture.spent_yolk + mixture.curds
    :water => mixture.water
    :lemon => mixture.lemon
    :salt => mixture.salt
  }
}

pub spec fn has_same_amounts(before: Mixture, after: Mixture) -> Bool {
  every ingredient: Ingredient {
    amount_of(ingredient, after) == amount_of(ingredient, before)
  }
}

// However its ingredients change form, each part of such a mixture still fits in a Count.
pub spec fn is_countable(mixture: Mixture) -> Bool {
  every ingredient: Ingredient { amount_of(ingredient, mixture) <= most_units }
}

pub fn Mixture.butter(self) -> Size {
  claim result == amount_of(:butter, self)

  @droplets.butter() + @pool
}

pub fn Mixture.amount(self, ingredient: Ingredient) -> Size {
  claim result == amount_of(ingredient, self)

  match ingredient {
    :butter => @butter()
    :yolk => @yolk + @spent_yolk + @curds
    :water => @water
    :lemon => @lemon
    :salt => @salt
  }
}

// Lemon and salt are only flavor, and take up no room.
pub fn Mixture.volume(self) -> Size { @butter() + @yolk + @spent_yolk + @curds + @water }

pub fn Mixture.yolk_needed(self) -> Size { @droplets.surface().ceil_div(yolk_reach) }
pub fn Mixture.water_needed(self) -> Size { @droplets.thirst().ceil_div(water_reach) }

// Why this mixture can't hold together, if it can't.
pub fn Mixture.trouble(self) -> Trouble? {
  claim (result is none) == every trouble: Trouble { not suffers_from(self, trouble) }
  claim if result is some(trouble) { suffers_from(self, trouble) }

  if @warmth >= scrambling_point { return :too_hot }
  if @yolk < @yolk_needed() { return :too_little_yolk }
  if @water < @water_needed() { return :too_little_water }
  none
}

// The brief's three reasons to split, stated apart from the code that looks for them.
pub spec fn suffers_from(mixture: Mixture, trouble: Trouble) -> Bool {
  match trouble {
    :too_hot => mixture.warmth >= 72.0
    :too_little_yolk => 5 * mixture.yolk < mixture.droplets.surface()
    :too_little_water => 16 * mixture.water < mixture.droplets.thirst()
  }
}

// What it takes to mend, stated apart from the code in the same way.
pub spec fn is_fit_to_mend(mixture: Mixture) -> Bool {
  not suffers_from(mixture, :too_hot)
    and 5 * mixture.yolk >= mixture.droplets.surface() + mixture.pool
    and 16 * mixture.water >= mixture.droplets.thirst() + 3 * mixture.pool
}

// What a split mixture needs before it can take its pool back: yolk to coat that as fine droplets,
// and water to keep it apart on the way there.
pub fn Mixture.yolk_to_mend(self) -> Size { (@droplets.surface() + @pool).ceil_div(yolk_reach) }

pub fn Mixture.water_to_mend(self) -> Size {
  (@droplets.thirst() + 3 * @pool).ceil_div(water_reach)
}

// The most surface that whisking makes with this much yolk. Pieces that find no yolk would join
// again at once, so breaking stops while a tenth is still free.
pub fn most_surface_for(yolk: Size) -> Int { yolk * yolk_reach * 9 / 10 }

// Breaks droplets up, and tears new ones from the pool.
pub fn Mixture.whisk(edit self, portion: Portion) {
  claim @butter() == old @butter()
  claim @pool <= old @pool and @droplets.surface() >= old @droplets.surface()
  claim identical(self, Mixture { ..old self, droplets: @droplets, pool: @pool })

  @droplets.break_up(portion, most_surface_for(@yolk))

  // The pool is torn whether or not the sauce can take it, which is how haste splits it.
  @tear_pool(portion.times(2.0))
}

fn Mixture.tear_pool(edit self, portion: Portion) {
  if @pool >= Grade.large.butter {
    torn = portion.of(@pool / Grade.large.butter)
    @pool -= torn * Grade.large.butter
    @droplets.large += torn
  } else if @pool >= Grade.medium.butter {
    torn = portion.of(@pool / Grade.medium.butter)
    @pool -= torn * Grade.medium.butter
    @droplets.medium += torn
  } else {
    torn = portion.times(0.5).of(@pool)
    @pool -= torn
    @droplets.fine += torn
  }
}

// Lets droplets rejoin. Those that run into the pool drag some yolk down with them.
pub fn Mixture.weep(edit self, portion: Portion) {
  claim has_same_amounts(old self, self)
  claim @pool >= old @pool
  claim @curds == old @curds and if @pool == old @pool { @yolk == old @yolk }

  grease = @droplets.rejoin(portion)
  @pool += grease
  swallowed = min(grease / 13, @yolk)
  @yolk -= swallowed
  @spent_yolk += swallowed
}

// Cooks a portion of the yolk into curds, if it's hot enough.
pub fn Mixture.scramble(edit self, portion: Portion) {
  claim has_same_amounts(old self, self)
  claim if old @warmth < 72.0 { identical(self, old self) }

  cooked = if @warmth >= scrambling_point { portion.of(@yolk) } else { 0 }
  @yolk -= cooked
  @curds += cooked
}

pub fn Mixture.can_steam(self) -> Bool { @warmth >= steaming_point and @water > 0 }

pub fn Mixture.add(edit self, ingredient: Ingredient, units: Count, warmth: F64) {
  claim every kind: Ingredient {
    amount_of(kind, self)
      == amount_of(kind, old self) + (if kind == ingredient { units } else { 0 })
  }

  // Butter arrives as a pool, and yolk arrives fresh.
  claim @droplets == old @droplets and @spent_yolk == old @spent_yolk and @curds == old @curds

  // Lemon and salt change nothing else, not even the warmth.
  claim if ingredient is :lemon | :salt {
    identical(self, Mixture { ..old self, lemon: @lemon, salt: @salt })
  }

  if units == 0 { return }
  match ingredient {
    :butter => @pool += units
    :yolk => @yolk += units
    :water => @water += units
    :lemon => @lemon += units
    :salt => @salt += units
  }

  if ingredient is :lemon | :salt { return }
  @warmth += (warmth - @warmth) * F64(units) / F64(@volume())
}

pub fn Mixture.remove(edit self, ingredient: Ingredient, units: Size) {
  proved require ingredient != :butter and units <= amount_of(ingredient, self)
  claim every kind: Ingredient {
    amount_of(kind, self)
      == amount_of(kind, old self) - (if kind == ingredient { units } else { 0 })
  }

  claim is_only_poorer(old self, self)

  // Spoiled yolk stays for as long as there's fresh yolk to take.
  claim if @yolk > 0 { @curds == old @curds and @spent_yolk == old @spent_yolk }

  match ingredient {
    :butter => panic("butter can't be taken back")
    :yolk => {
      fresh = min(units, @yolk)
      cooked = min(units - fresh, @curds)
      @yolk -= fresh
      @curds -= cooked
      @spent_yolk -= units - fresh - cooked
    }
    :water => @water -= units
    :lemon => @lemon -= units
    :salt => @salt -= units
  }
}

// It has gained nothing, and its butter and its warmth are just as they were.
pub spec fn is_only_poorer(before: Mixture, after: Mixture) -> Bool {
  after.droplets == before.droplets
    and after.pool == before.pool
    and identical(after.warmth, before.warmth)
    and after.yolk <= before.yolk
    and after.spent_yolk <= before.spent_yolk
    and after.curds <= before.curds
    and after.water <= before.water
    and after.lemon <= before.lemon
    and after.salt <= before.salt
}

// Makes two mixtures more alike, in all but their seasoning. A share of a half makes them the same.
pub fn blend(edit a: Mixture, edit b: Mixture, portion: Portion) {
  claim is_fair_trade(old a, old b, a, b)

  // Droplets change places whole, and none joins another on the way.
  claim every grade: Grade {
    a.droplets.count(grade) + b.droplets.count(grade)
      == old a.droplets.count(grade) + old b.droplets.count(grade)
  }

  even_out(edit a.droplets.large, edit b.droplets.large, portion)
  even_out(edit a.droplets.medium, edit b.droplets.medium, portion)
  even_out(edit a.droplets.small, edit b.droplets.small, portion)
  even_out(edit a.droplets.fine, edit b.droplets.fine, portion)
  even_out(edit a.yolk, edit b.yolk, portion)
  even_out(edit a.spent_yolk, edit b.spent_yolk, portion)
  even_out(edit a.curds, edit b.curds, portion)
  even_out(edit a.water, edit b.water, portion)
  seep(edit a, edit b, portion)
}

pub fn blend_seasoning(edit a: Mixture, edit b: Mixture, portion: Portion) {
  claim is_fair_trade(old a, old b, a, b)
  claim identical(a, Mixture { ..old a, lemon: a.lemon, salt: a.salt })
  claim identical(b, Mixture { ..old b, lemon: b.lemon, salt: b.salt })

  even_out(edit a.lemon, edit b.lemon, portion)
  even_out(edit a.salt, edit b.salt, portion)
}

// Shares only what spreads without being stirred, which is pooled butter and warmth.
pub fn seep(edit a: Mixture, edit b: Mixture, portion: Portion) {
  claim is_fair_trade(old a, old b, a, b)
  claim a.droplets == old a.droplets and b.droplets == old b.droplets

  even_out(edit a.pool, edit b.pool, portion)
  passed = (a.warmth - b.warmth) * portion.share
  a.warmth -= passed
  b.warmth += passed
}

// Whatever one mixture has lost, the other has gained.
spec fn is_fair_trade(a_before: Mixture, b_before: Mixture, a: Mixture, b: Mixture) -> Bool {
  every kind: Ingredient {
    amount_of(kind, a) + amount_of(kind, b) == amount_of(kind, a_before) + amount_of(kind, b_before)
  }
}

fn even_out(edit a: Count, edit b: Count, portion: Portion) {
  moved: Int = if a >= b { portion.of(a - b) } else { -portion.of(b - a) }
  a -= moved
  b += moved
}

// Whole yolks, splashes of water and falling seasoning. The patches already hold these, so this is
// only their picture.
import browser
import math { pi }
import ../rules/bowl { Addition, spooning_spot }
import ../rules/grid
import ../rules/kitchen { Kitchen }
import ../rules/mixture { Mixture, scrambling_point }
import ../rules/vector { Vector }
import ./color { Color }
import ./field { ramp }
import ./drawing { Pen, circle, fill, fill_around, glow, oval, placed, stroke }
import ./scene { Level }

const falling_seconds = 0.3

// `doneness` is 0 while it looks raw, and 1 once it looks cooked through.
type Yolk { at: Vector, age: F64 = 0.0, wholeness: F64 = 1.0, doneness: F64 = 0.0 }

// There's an entry for each yolk, spoonful, squeeze and pinch that's in the bowl.
pub type Splashes {
  yolks: List<Yolk>,
  water_ages: List<F64> = [],
  lemon_ages: List<F64> = [],
  salt_ages: List<F64> = [],
  offered_at: F64? = none,
}

const first_yolks = [
  Yolk { at: Vector(-0.2, 0.0), age: 9.0 },
  Yolk { at: Vector(0.2, -0.22), age: 9.0 },
]

pub fn Splashes.new() -> Splashes { Splashes { yolks: first_yolks[..] } }

pub fn Splashes.advance(edit self, now: Kitchen, seconds: F64) {
  @forget_taken_back(now)
  if @yolks.size < first_yolks.size + now.used(:yolk) {
    @yolks.push(Yolk { at: spooning_spot + Vector.at_angle(F64(@yolks.size) * 2.0) * 0.12 })
  }

  keep_up(edit @water_ages, now.used(:spoonful), seconds)
  keep_up(edit @lemon_ages, now.used(:squeeze), seconds)
  keep_up(edit @salt_ages, now.used(:pinch), seconds)

  for edit yolk in @yolks {
    yolk.age += seconds
    if yolk.age < 2.0 * falling_seconds { continue }
    yolk.at = (yolk.at + now.whisk.current(yolk.at) * (0.5 * seconds)).limited_to(0.7)
    yolk.cook_with(now.bowl.patches[grid.place_at(yolk.at)].mixture)

    // A yolk that has been nicked goes on running by itself.
    running = if yolk.wholeness < 0.8 { 1.2 } else { 0.0 }
    yolk.wholeness =
      max(yolk.wholeness - (running + 3.0 * now.whisk.agitation(yolk.at)) * seconds, 0.0)
  }
}

// It looks cooked through once 30% of the yolk under it has cooked. Drifting over curds that have
// cooled does nothing.
fn Yolk.cook_with(edit self, under: Mixture) {
  if under.warmth < scrambling_point or under.curds == 0 { return }
  @doneness = max(@doneness, ramp(F64(under.curds) / F64(under.curds + under.yolk), 0.0, 0.3))
}

fn Splashes.forget_taken_back(edit self, now: Kitchen) {
  // One that's new since the last frame has yet to fall, even if it replaces one that was taken
  // back.
  newcomer = if now.offered_at() == @offered_at { none } else { now.offered() }
  @offered_at = now.offered_at()
  for addition in Addition.all {
    kept = now.used(addition) - if newcomer == addition { 1 } else { 0 }
    match addition {
      :pinch => @salt_ages.truncate(kept)
      :squeeze => @lemon_ages.truncate(kept)
      :spoonful => @water_ages.truncate(kept)
      :yolk => @yolks.truncate(first_yolks.size + kept)
    }
  }
}

fn keep_up(edit ages: List<F64>, added: Int, seconds: F64) {
  if ages.size < added { ages.push(0.0) }
  for edit age in ages { age += seconds }
}

pub fn Splashes.draw(self, pen: Pen, level: Level) {
  for age in @water_ages {
    if age < 2.0 {
      placed(pen, level.to_picture(spooning_spot), 0.0, () => draw_water(pen, age))
    }
  }

  for yolk in @yolks {
    if yolk.wholeness > 0.0 {
      placed(pen, level.to_picture(yolk.at), 0.0, () => yolk.draw(pen))
    }
  }

  for age in @lemon_ages { draw_sprinkle(pen, level, age, 6.0, "#f4ff8a") }
  for age in @salt_ages { draw_sprinkle(pen, level, age, 2.5, "#ffffff") }
}

// Drops or grains fall one after another, in a sunflower's spiral, and then sink in.
fn draw_sprinkle(pen: Pen, level: Level, age: F64, size: F64, color: Str) {
  if age >= 1.5 { return }
  pen.begin_path()
  for drop in 0..16 {
    offset = Vector.at_angle(F64(drop) * 2.4) * (0.055 * F64(drop).sqrt())
    height = height_at(max(age - 0.015 * F64(drop), 0.0))
    circle(pen, level.to_picture(spooning_spot + offset) - Vector(0.0, height), size)
  }

  pen.global_alpha = ramp(age, 1.5, 0.7)
  fill(pen, color)
  pen.global_alpha = 1
}

fn height_at(age: F64) -> F64 { 340.0 * max(1.0 - (age / falling_seconds).powi(2), 0.0) }

// A yolk's colors from its lit side to its shaded one, each when it's raw and when it's cooked.
const yolk_shades = [
  (Color(255.0, 201.0, 58.0), Color(255.0, 240.0, 184.0)),
  (Color(255.0, 163.0, 19.0), Color(248.0, 226.0, 156.0)),
  (Color(224.0, 109.0, 0.0), Color(216.0, 184.0, 108.0)),
]

fn Yolk.draw(self, pen: Pen) {
  jiggle = 0.2 * (@age * 22.0).sin() * (-3.0 * @age).exp()
  pen.global_alpha = ramp(@wholeness, 0.0, 0.8)
  glow(pen, Vector(9.0, 7.0), 62.0, ["#a84a00c0", "#a84a0090", "#a84a0000"])
  pen.translate(0, -height_at(@age))
  pen.scale(1.4 - 0.4 * @wholeness + jiggle, 0.5 + 0.5 * @wholeness - jiggle)
  pen.begin_path()
  pen.ellipse(0, 0, 45, 40, 0, pi, 0)
  pen.ellipse(0, 0, 45, 25, 0, 0, pi)
  shades = yolk_shades.map(((raw, cooked)) => raw.toward(cooked, @doneness).css())
  fill_around(pen, Vector(-10.0, -18.0), 60.0, shades.map(shade => shade[..]))
  pen.global_alpha *= 1.0 - @doneness
  pen.begin_path()
  pen.ellipse(0, -2, 33, 28, 0, 3.6, 4.3)
  stroke(pen, "#fffaf0d8", 6.0)
}

fn draw_water(pen: Pen, age: F64) {
  pen.begin_path()
  for drop in 0..5 {
    height = height_at(max(age - 0.06 * F64(drop), 0.0))
    if height > 0.0 { circle(pen, Vector(0.0, -height), 15.0 - 2.5 * F64(drop)) }
  }

  fill(pen, "#bfe8ffd0")

  for ring in 0..3 {
    spread = age - falling_seconds - 0.15 * F64(ring)
    if spread < 0.0 { continue }
    pen.global_alpha = ramp(spread, 1.2, 0.0)
    oval(pen, Vector {}, 130.0 * spread.sqrt())
    fill(pen, "#e4f6ff38")
    stroke(pen, "#ffffffc0", 3.0)
  }
}

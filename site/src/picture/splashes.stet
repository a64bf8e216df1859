// Whole yolks, splashes of water and falling seasoning. The patches already hold these, so this is
// only their picture.
import browser
import math { pi }
import ../rules/addition { Addition, spooning_spot }
import ../rules/grid
import ../rules/kitchen { Kitchen }
import ../rules/mixture { Mixture, scrambling_point }
import ../rules/vector { Vector }
import ./color { Color }
import ./field { ramp }
import ./drawing { Pen, circle, fill, fill_around, glow, oval, placed, stroke }
import ./scene { Level }

const falling_seconds = 0.3

// Most are drawn by their `age` alone, but a yolk drifts, breaks and cooks. Its `doneness` is 0
// while it looks raw, and 1 once it looks cooked through.
type Splash { age: F64 = 0.0, at: Vector, wholeness: F64 = 1.0, doneness: F64 = 0.0 }

// For each kind of addition, there's a splash for each one that's in the bowl.
pub type Splashes { by_addition: List<List<Splash>>, offered_at: F64? = none }

// These are there before the cook adds anything.
table first_splashes(addition: Addition) -> [Splash] {
  :yolk => first_yolks
  else  => []
}

const first_yolks = [
  Splash { at: Vector(-0.2, 0.0), age: 9.0 },
  Splash { at: Vector(0.2, -0.22), age: 9.0 },
]

pub fn Splashes.new() -> Splashes {
  Splashes { by_addition: Addition.all.map(addition => first_splashes(addition).list()) }
}

fn Splashes.of(self, addition: Addition) -> edit List<Splash> { @by_addition[Int(addition)] }

pub fn Splashes.advance(edit self, now: Kitchen, seconds: F64) {
  // One that's new since the last frame has yet to fall, even if it replaces one that was taken
  // back.
  newcomer = if now.offered_at() == @offered_at { none } else { now.offered() }
  @offered_at = now.offered_at()
  for addition in Addition.all {
    edit splashes = @of(addition)
    in_bowl = first_splashes(addition).size + now.counter.used(addition)
    splashes.truncate(if newcomer == addition { in_bowl - 1 } else { in_bowl })
    if splashes.size < in_bowl {
      splashes.push(Splash { at: spooning_spot + Vector.at_angle(F64(splashes.size) * 2.0) * 0.12 })
    }

    for edit splash in splashes { splash.age += seconds }
  }

  for edit yolk in @of(:yolk) { move_yolk(edit yolk, now, seconds) }
}

fn move_yolk(edit yolk: Splash, now: Kitchen, seconds: F64) {
  if yolk.age < 2.0 * falling_seconds { return }
  yolk.at = (yolk.at + now.whisk.current(yolk.at) * (0.5 * seconds)).limited_to(0.7)
  cook_yolk(edit yolk, now.bowl.patches[grid.place_at(yolk.at)].mixture)

  // A yolk that has been nicked goes on running by itself.
  running = if yolk.wholeness < 0.8 { 1.2 } else { 0.0 }
  yolk.wholeness =
    max(yolk.wholeness - (running + 3.0 * now.whisk.agitation(yolk.at)) * seconds, 0.0)
}

// It looks cooked through once 30% of the yolk under it has cooked. Drifting over curds that have
// cooled does nothing.
fn cook_yolk(edit yolk: Splash, under: Mixture) {
  if under.warmth < scrambling_point or under.curds == 0 { return }
  yolk.doneness =
    max(yolk.doneness, ramp(F64(under.curds) / F64(under.curds + under.yolk), 0.0, 0.3))
}

pub fn Splashes.draw(self, pen: Pen, level: Level) {
  for water in @of(:spoonful) {
    if water.age < 2.0 {
      placed(pen, level.to_picture(spooning_spot), 0.0, () => draw_water(pen, water.age))
    }
  }

  for yolk in @of(:yolk) {
    if yolk.wholeness > 0.0 {
      placed(pen, level.to_picture(yolk.at), 0.0, () => draw_yolk(pen, yolk))
    }
  }

  for juice in @of(:squeeze) { draw_sprinkle(pen, level, juice.age, 6.0, "#f4ff8a") }
  for salt in @of(:pinch) { draw_sprinkle(pen, level, salt.age, 2.5, "#ffffff") }
}

// Drops or grains fall one after another, in a sunflower's spiral, and then sink in.
fn draw_sprinkle(pen: Pen, level: Level, age: F64, size: F64, color: Str) {
  if age >= 1.5 { return }
  pen.begin_path()
  for drop in 0..16 {
    offset = Vector.at_angle(F64(drop) * 2.4) * (0.055 * F64(drop).sqrt())
    height = height_at(max(age - 0.015 * F64(drop), 0.0))
    circle(pen, level.to_picture(spooning_spot + offset) - Vector(0.0, height), size)
  }

  pen.global_alpha = ramp(age, 1.5, 0.7)
  fill(pen, color)
  pen.global_alpha = 1
}

fn height_at(age: F64) -> F64 { 340.0 * max(1.0 - (age / falling_seconds).powi(2), 0.0) }

// A yolk's colors from its lit side to its shaded one, each when it's raw and when it's cooked.
const yolk_shades = [
  (Color(255.0, 201.0, 58.0), Color(255.0, 240.0, 184.0)),
  (Color(255.0, 163.0, 19.0), Color(248.0, 226.0, 156.0)),
  (Color(224.0, 109.0, 0.0), Color(216.0, 184.0, 108.0)),
]

fn draw_yolk(pen: Pen, yolk: Splash) {
  jiggle = 0.2 * (yolk.age * 22.0).sin() * (-3.0 * yolk.age).exp()
  pen.global_alpha = ramp(yolk.wholeness, 0.0, 0.8)
  glow(pen, Vector(9.0, 7.0), 62.0, ["#a84a00c0", "#a84a0090", "#a84a0000"])
  pen.translate(0, -height_at(yolk.age))
  pen.scale(1.4 - 0.4 * yolk.wholeness + jiggle, 0.5 + 0.5 * yolk.wholeness - jiggle)
  pen.begin_path()
  pen.ellipse(0, 0, 45, 40, 0, pi, 0)
  pen.ellipse(0, 0, 45, 25, 0, 0, pi)
  shades = yolk_shades.map(((raw, cooked)) => "{raw.toward(cooked, yolk.doneness).css()}")
  fill_around(pen, Vector(-10.0, -18.0), 60.0, shades.map(shade => shade[..]))
  pen.global_alpha *= 1.0 - yolk.doneness
  pen.begin_path()
  pen.ellipse(0, -2, 33, 28, 0, 3.6, 4.3)
  stroke(pen, "#fffaf0d8", 6.0)
}

fn draw_water(pen: Pen, age: F64) {
  pen.begin_path()
  for drop in 0..5 {
    height = height_at(max(age - 0.06 * F64(drop), 0.0))
    if height > 0.0 { circle(pen, Vector(0.0, -height), 15.0 - 2.5 * F64(drop)) }
  }

  fill(pen, "#bfe8ffd0")

  for ring in 0..3 {
    spread = age - falling_seconds - 0.15 * F64(ring)
    if spread < 0.0 { continue }
    pen.global_alpha = ramp(spread, 1.2, 0.0)
    oval(pen, Vector {}, 130.0 * spread.sqrt())
    fill(pen, "#e4f6ff38")
    stroke(pen, "#ffffffc0", 3.0)
  }
}

// The enamel bowl, and the copper pan and the burner that it sits on.
import browser
import math { pi }
import ../rules/heat { Flame }
import ../rules/vector { Vector }
import ./drawing { Pen, fill, fill_along, fill_gradient, glow, oval, placed, shadow, stroke }
import ./field { ramp }
import ./scene { Level, rim_center, rim_radius, squash }

const pan_center = rim_center + Vector { y: 122.0 }
const pan_radius = 268.0
const pan_depth = 58.0
const burner_center = pan_center + Vector { y: pan_depth + 30.0 }

// None of this ever changes, so it has a canvas of its own, which isn't drawn for each frame.
pub fn draw_backdrop(pen: Pen) {
  shadow(pen, burner_center + Vector(24.0, -22.0), 350.0)
  oval(pen, burner_center + Vector(0.0, 6.0), 262.0)
  fill(pen, "#0d1518")
  stroke(pen, "#33454a", 3.0)
  draw_pan(pen)
  draw_bowl(pen)
}

pub fn draw_flame(pen: Pen, flame: Flame, seconds: F64) {
  match flame {
    :off => {}
    :low => draw_jets(pen, 20.0, seconds, ["#d6f1ff", "#4aa3ff", "#3560ff40"])
    :high => draw_jets(pen, 62.0, seconds, ["#d6f1ff", "#4aa3ffe0", "#ffb347d0", "#ff6a2a30"])
  }
}

fn draw_jets(pen: Pen, height: F64, seconds: F64, colors: [Str]) {
  for jet in 4..29 {
    around = Vector.at_angle(pi * F64(jet) / 32.0)
    tall = height * (1.0 + 0.16 * (seconds * 13.0 + F64(jet * jet)).sin())
    placed(pen, burner_center + Vector(around.x, around.y * squash) * 250.0, around.x * 0.5, () => {
      pen.begin_path()
      pen.move_to(0, -tall)
      pen.bezier_curve_to(5, -tall * 0.5, 13, 2, 0, 2)
      pen.bezier_curve_to(-13, 2, -5, -tall * 0.5, 0, -tall)
      fill_along(pen, Vector {}, Vector(0.0, -tall), colors)
    })
  }
}

fn draw_pan(pen: Pen) {
  Vector { x, y } = pan_center
  pen.begin_path()
  pen.ellipse(x, y, pan_radius, pan_radius * squash, 0, pi, 0)
  pen.ellipse(x, y + pan_depth, pan_radius - 8.0, (pan_radius - 8.0) * squash, 0, 0, pi)
  copper = ["#6b2f17", "#c9713f", "#ffc9a0", "#c9713f", "#9c4a24", "#b8602f", "#7a3619", "#4a1f0f"]
  fill_along(pen, Vector(x - pan_radius, y), Vector(x + pan_radius, y), copper)
  oval(pen, pan_center, pan_radius)
  fill(pen, "#2b1710")
  stroke(pen, "#e59b6b", 6.0)
}

fn draw_bowl(pen: Pen) {
  Vector { x, y } = rim_center
  pen.begin_path()
  pen.ellipse(x, y, rim_radius, 266.0, 0, 0, pi)
  outside = ["#c4ccd0", "#fbfaf4", "#eeede6", "#cfd5d6", "#a3b0b6", "#72858e"]
  fill_along(pen, Vector(x - rim_radius, y), Vector(x + rim_radius, y + 130.0), outside)

  oval(pen, rim_center, rim_radius)
  inside = [
    "#fffdf6", "#e9e7de", "#cfd2ce", "#b9bfbf", "#b7bebf", "#cdd1ce", "#e9e8e0", "#fffef9",
    "#fffdf6",
  ]
  fill_gradient(pen, pen.create_conic_gradient(0, x, y + 90.0), inside)
  draw_rim(pen, pi)
}

// The sauce throws a little of its color up the wall.
pub fn draw_tide_mark(pen: Pen, level: Level) {
  oval(pen, level.center, level.radius - 2.0)
  for width in [3.0, 7.0, 11.0] { stroke(pen, "#d9961424", width) }
}

// Draws only what can be seen through the bowl's mouth, or stands above it.
pub fn within_bowl(pen: Pen, draw: fn()) {
  pen.save()
  pen.begin_path()
  pen.ellipse(rim_center.x, rim_center.y, rim_radius, rim_radius * squash, 0, 0, pi)
  pen.line_to(0, 0)
  pen.line_to(scene.width, 0)
  pen.clip()
  draw()
  pen.restore()
  draw_rim(pen, 0.0)
}

// Draws the half of the rim that runs clockwise from an angle.
fn draw_rim(pen: Pen, from: F64) {
  Vector { x, y } = rim_center
  pen.begin_path()
  pen.ellipse(x, y, rim_radius, rim_radius * squash, 0, from, from + pi)
  stroke(pen, "#27539c", 13.0)
  pen.begin_path()
  pen.ellipse(x, y - 3.0, rim_radius, rim_radius * squash, 0, from + 1.75, from + 2.6)
  stroke(pen, "#b9d4ffa0", 2.5)
}

// Wisps begin to rise a few degrees before the yolks would scramble. They only warn of heat, and
// have nothing to do with the steam that the rules count.
pub fn draw_heat_wisps(pen: Pen, level: Level, warmth: F64, seconds: F64) {
  strength = ramp(warmth, 61.0, 74.0)
  if strength == 0.0 { return }
  for wisp in 0..12 {
    age = (seconds * 0.35 + F64(wisp) * 0.618).floor_mod(1.0)
    source = level.to_picture(Vector.at_angle(F64(wisp) * 1.1) * 0.7)
    pen.global_alpha = strength * 4.0 * age * (1.0 - age)
    rise = Vector(24.0 * (age * 5.0 + F64(wisp)).sin(), -150.0 * age)
    glow(pen, source + rise, 45.0 + 55.0 * age, ["#ffffff60", "#ffffff28", "#ffffff00"])
  }

  pen.global_alpha = 1
}

// The jug of melted butter, and what falls from it.
import browser
import ../rules/kitchen { Kitchen }
import ../rules/pouring { Pour, jugful, pouring_spot }
import ../rules/vector { Vector }
import ./drawing { Pen, circle, fill, fill_along, oval, placed, shadow, stroke, trace_line }
import ./field { ramp }
import ./outline { curve }
import ./scene { Level, prop_reach }

// Its middle on the counter, and roughly where that is while it pours.
const resting_middle = Vector { x: 104.0, y: 530.0 }
const pouring_middle = Vector { x: 285.0, y: 110.0 }

// The jug is drawn about its spout, so that it tips from there.
const resting_spout = resting_middle + Vector { x: 62.0, y: -66.0 }
const pouring_height = 96.0

const body = curve([Vector {}, Vector(-16.0, 14.0), Vector(-15.0, 36.0)])
  + curve([
    Vector(-13.0, 112.0), Vector(-13.0, 137.0), Vector(-105.0, 137.0), Vector(-105.0, 112.0),
  ])
  + curve([Vector(-102.0, 2.0), Vector(-56.0, -10.0), Vector {}])

const handle =
  curve([Vector(-106.0, 20.0), Vector(-146.0, 12.0), Vector(-142.0, 86.0), Vector(-109.0, 94.0)])

const wall_width = 3.0
const handle_width = 8.0

type Pose { spout: Vector, tilt: F64, lift: F64, fullness: F64 }

fn Pose.of(now: Kitchen, level: Level) -> Pose {
  pouring_spout = Vector(level.to_picture(pouring_spot).x - 12.0, pouring_height)
  lift = ramp(now.jug_lift, 0.0, 1.0)
  fullness = F64(now.bowl.jug) / F64(jugful)
  Pose {
    spout: resting_spout + (pouring_spout - resting_spout) * lift,
    tilt: lift * lift * (1.2 - 0.85 * fullness),
    lift,
    fullness,
  }
}

pub fn is_drawn_at(pixel: Vector, now: Kitchen, level: Level) -> Bool {
  Pose { spout, tilt, .. } = Pose.of(now, level)
  offset = pixel - spout
  upright = offset * tilt.cos() - offset.quarter_turn() * tilt.sin()
  outline.is_inside(body, upright)
    or outline.is_on(body, wall_width, upright)
    or outline.is_on(handle, handle_width, upright)
}

// Its place on the counter counts even while it's lifted.
pub fn is_near(pixel: Vector, is_pouring: Bool) -> Bool {
  (pixel - resting_middle).length() < prop_reach
    or (is_pouring and (pixel - pouring_middle).length() < prop_reach)
}

pub fn draw(pen: Pen, now: Kitchen, level: Level) {
  Pose { spout, tilt, lift, fullness } = Pose.of(now, level)
  landing = level.to_picture(pouring_spot)
  shadow(pen, resting_middle + Vector(14.0, 60.0), 76.0 * (1.0 - lift))
  if now.is_pouring() { draw_stream(pen, spout, landing, now.pour, now.seconds) }
  placed(pen, spout, tilt, () => {
    trace_line(pen, body)
    fill(pen, "#dff6ff2c")
    if fullness > 0.0 {
      draw_butter(pen, tilt, (126.0 - 100.0 * fullness) * (1.0 - lift * lift) - 3.0)
    }

    draw_glass(pen)
  })
}

// The butter stays level, at `depth` below the spout, however the jug is tipped.
fn draw_butter(pen: Pen, tilt: F64, depth: F64) {
  pen.save()
  pen.clip()
  pen.rotate(-tilt)
  pen.begin_path()
  pen.rect(-200, depth, 400, 200)
  fill_along(pen, Vector(0.0, depth), Vector(0.0, depth + 110.0), ["#ffd94f", "#e9b117", "#c98a08"])
  pen.fill_style = "#fff0a8"
  pen.fill_rect(-200, depth, 400, 4)
  pen.restore()
}

fn draw_glass(pen: Pen) {
  trace_line(pen, body)
  stroke(pen, "#cfe9efd0", wall_width)
  trace_line(pen, handle)
  stroke(pen, "#cfe9efa0", handle_width)
  pen.begin_path()
  pen.move_to(-91, 16)
  pen.line_to(-93, 106)
  stroke(pen, "#ffffff70", 6.0)
  pen.begin_path()
  for mark in 0..6 {
    pen.move_to(-30, 26 + mark * 16)
    pen.line_to(if mark % 2 == 0 { -50 } else { -41 }, 26 + mark * 16)
  }

  stroke(pen, "#c8452fd0", 2.0)
}

fn draw_stream(pen: Pen, spout: Vector, landing: Vector, pour: Pour, seconds: F64) {
  width = F64(pour.units_a_tick).sqrt() * 0.42
  oval(pen, landing, 6.0 + width * 1.5 + (seconds * 21.0).sin())
  fill(pen, "#e9b117c0")
  stroke(pen, "#fff0a8a0", 1.5)

  pen.begin_path()
  if pour == :drip {
    for drop in 0..3 {
      fallen = (seconds * 1.8 + F64(drop) / 3.0).floor_mod(1.0)
      circle(pen, spout + Vector(12.0 * fallen, (landing.y - spout.y) * fallen * fallen), width)
    }

    fill(pen, "#ffdf66")
  } else {
    pen.move_to(spout.x - 2.0, spout.y)
    pen.bezier_curve_to(
      landing.x,
      spout.y + 8.0,
      landing.x + (seconds * 9.0).sin(),
      spout.y + 70.0,
      landing.x,
      landing.y,
    )
  }

  stroke(pen, "#d99c0c", width)
  stroke(pen, "#ffdf66", width * 0.45)
}

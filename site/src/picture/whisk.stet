// The whisk, with its wires in the sauce or above it.
import browser
import ../rules/vector { Vector }
import ./drawing { Pen, circle, fill_along, glow, placed, stroke }

// `lift` is 0 when the wires are in the sauce at `at`, and 1 when they're held clear above it.
pub fn draw(pen: Pen, at: Vector, lift: F64) {
  glow(pen, at + Vector(22.0 + 40.0 * lift, 4.0), 70.0, ["#8a4a0048", "#8a4a0028", "#8a4a0000"])

  // The handle points to a wrist that's up on the right, and leans further to stay in the picture.
  tip = at + Vector(-20.0 + 26.0 * lift, 38.0 - 118.0 * lift)
  lean = max((900.0 - at.x).atan2(at.y + 330.0), min(tip.y / 350.0, 1.0).acos())
  pen.save()
  clip_above(pen, at)
  placed(pen, tip, lean, () => {
    draw_wires(pen)
    draw_handle(pen)
  })

  pen.restore()
}

// Hides whatever is under the surface.
fn clip_above(pen: Pen, at: Vector) {
  pen.begin_path()
  pen.ellipse(at.x, at.y, 62, 18, 0, 0, 7)
  pen.rect(at.x - 500.0, at.y - 600.0, 1000, 600)
  pen.clip()
}

fn draw_wires(pen: Pen) {
  for spread in [10.0, 28.0, 45.0, 57.0] {
    pen.begin_path()
    pen.move_to(-spread * 0.12, -190)
    pen.bezier_curve_to(-spread * 0.3, -135, -spread * 1.9, -8, 0, -spread * 0.1)
    pen.bezier_curve_to(spread * 1.9, -8, spread * 0.3, -135, spread * 0.12, -190)
    stroke(pen, "#55626a", 3.8)
    stroke(pen, "#e8eef1", 1.5)
  }
}

fn draw_handle(pen: Pen) {
  pen.begin_path()
  pen.round_rect(-13, -325, 26, 120, 12)
  fill_along(pen, Vector(-13.0, 0.0), Vector(13.0, 0.0), [
    "#a8662f", "#dba368", "#a8662f", "#5e3516",
  ])
  pen.begin_path()
  pen.round_rect(-12, -216, 24, 32, 4)
  fill_along(pen, Vector(-12.0, 0.0), Vector(12.0, 0.0), [
    "#8b989f", "#ffffff", "#9aa7ae", "#4f5b62",
  ])
  pen.begin_path()
  circle(pen, Vector(0.0, -332.0), 8.0)
  stroke(pen, "#b9c4c9", 2.5)
}

// The little magnifier that lies on the sauce. Each `at` is the middle of its glass.
import browser
import ../rules/vector { Vector }
import ./drawing { Pen, fill, oval, stroke, trace_line }
import ./outline
import ./scene

const handle = [Vector(-25.0, 11.0), Vector(-54.0, 24.0)]
const handle_width = 9.0
const glass_radius = 28.0
const frame_width = 6.0

// It's small, so a press that just misses it is still near: this far from the middle of its glass,
// or of its handle.
const glass_reach = 34.0
const handle_reach = 20.0
const handle_middle = Vector(-42.0, 19.0)

pub fn is_drawn_at(pixel: Vector, at: Vector) -> Bool {
  scene.is_on_oval(pixel - at, glass_radius, frame_width)
    or outline.is_on(handle, handle_width, pixel - at)
}

pub fn is_near(pixel: Vector, at: Vector) -> Bool {
  (pixel - at).length() < glass_reach or (pixel - at - handle_middle).length() < handle_reach
}

pub fn draw(pen: Pen, at: Vector) {
  draw_frame(pen, at + Vector(4.0, 5.0), "#6b3a0040")
  draw_frame(pen, at, "#10323a")
  fill(pen, "#ffffff30")
  stroke(pen, "#dfe9ea", 2.0)
}

fn draw_frame(pen: Pen, at: Vector, color: Str) {
  trace_line(pen, handle.map(point => at + point))
  stroke(pen, color, handle_width)
  oval(pen, at, glass_radius)
  stroke(pen, color, frame_width)
}

// Shorthand for drawing on a canvas.
import browser
import math { tau }
import ../rules/vector { Vector }
import ./scene { squash }

pub type Pen = CanvasRenderingContext2D

// Begins a path that's a level circle, seen at the picture's slant.
pub fn oval(pen: Pen, center: Vector, radius: F64) {
  pen.begin_path()
  pen.ellipse(center.x, center.y, radius, radius * squash, 0, 0, tau)
}

// Begins a path that runs through these points.
pub fn trace_line(pen: Pen, line: [Vector]) {
  pen.begin_path()
  for point in line { pen.line_to(point.x, point.y) }
}

// Adds a circle to the path.
pub fn circle(pen: Pen, center: Vector, radius: F64) {
  pen.move_to(center.x + radius, center.y)
  pen.arc(center.x, center.y, radius, 0, tau)
}

pub fn fill(pen: Pen, color: Str) {
  pen.fill_style = color
  pen.fill()
}

pub fn stroke(pen: Pen, color: Str, width: F64) {
  pen.stroke_style = color
  pen.line_width = width
  pen.line_cap = :round
  pen.line_join = :round
  pen.stroke()
}

// Fills the path with colors that are spaced evenly along a line.
pub fn fill_along(pen: Pen, from: Vector, to: Vector, colors: [Str]) {
  fill_gradient(pen, pen.create_linear_gradient(from.x, from.y, to.x, to.y), colors)
}

// Fills the path with colors that are spaced evenly outward from a point.
pub fn fill_around(pen: Pen, at: Vector, radius: F64, colors: [Str]) {
  fill_gradient(pen, pen.create_radial_gradient(at.x, at.y, 0, at.x, at.y, radius), colors)
}

pub fn fill_gradient(pen: Pen, gradient: CanvasGradient, colors: [Str]) {
  for i, color in colors {
    gradient.add_color_stop(F64(i) / F64(colors.size - 1), color)
  }

  pen.fill_style = gradient
  pen.fill()
}

// Draws with the origin moved to `at`, and turned by `angle`.
pub fn placed(pen: Pen, at: Vector, angle: F64, draw: fn()) {
  pen.save()
  pen.translate(at.x, at.y)
  pen.rotate(angle)
  draw()
  pen.restore()
}

// A soft patch of light or shade that lies flat.
pub fn glow(pen: Pen, center: Vector, radius: F64, colors: [Str]) {
  placed(pen, center, 0.0, () => {
    pen.scale(1, squash)
    pen.begin_path()
    circle(pen, Vector {}, radius)
    fill_around(pen, Vector {}, radius, colors)
  })
}

pub fn shadow(pen: Pen, center: Vector, radius: F64) {
  glow(pen, center, radius, ["#04141899", "#04141880", "#04141800"])
}

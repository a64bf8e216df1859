// Draws a slide, as it's seen through the magnifier.
import browser
import math { tau }
import ../rules/slide { Body, Slide }
import ../rules/specimen { Piece }
import ../rules/vector { Vector }
import ./drawing { Pen, fill_around }

pub fn draw(pen: Pen, seen: Slide, pixels: F64) {
  pen.set_transform(pixels / 2.0, 0, 0, pixels / 2.0, pixels / 2.0, pixels / 2.0)
  pen.begin_path()
  pen.rect(-1, -1, 2, 2)
  fill_around(pen, Vector(-0.2, -0.2), 1.3, ["#3a93a0", "#236f7f", "#103f4c"])

  fill_each(pen, bodies_of(seen, piece => piece.kind == :grain), "#ff9d2e")

  // Puddles are drawn a little large, and edges first, so that those that touch run together.
  puddles = bodies_of(seen, piece => piece.kind == :puddle)
  fill_each(pen, puddles, "#a87400", scale: 1.04, extra: 0.012)
  fill_each(pen, puddles, "#dfa812", scale: 1.04)
  fill_each(pen, puddles, "#e5b11a", scale: 0.88, toward_light: 0.06)

  droplets = bodies_of(seen, piece => piece.kind is :droplet(_))
  fill_each(pen, bodies_of(seen, is_coated), "#f59a1e", extra: 0.002)
  fill_each(pen, bodies_of(seen, is_coated), "#ffeca0", extra: -0.007)
  fill_each(pen, bodies_of(seen, piece => piece.is_bare), "#e9b824")
  shiny = (droplets + puddles).filter(body => body.radius > 0.045)
  fill_each(pen, shiny, "#fffbe8c0", scale: 0.2, toward_light: 0.33)

  curds = bodies_of(seen, piece => piece.kind == :curd).flat_map(lobes_of)
  fill_each(pen, curds, "#9c7c48", extra: 0.012)
  fill_each(pen, curds, "#f1e3bd", extra: 0.004)
}

// A curd is lumpy, so that it isn't taken for a droplet.
fn lobes_of(curd: Body) -> List<Body> {
  List.filled_by(5, i => {
    heading = Vector.at_angle(F64(i) * 1.2 + curd.at.x * 3.0)
    Body {
      at: curd.at + heading * (curd.radius * 0.5),
      radius: curd.radius * (0.36 + 0.06 * F64(i)),
    }
  })
}

fn is_coated(piece: Piece) -> Bool { piece.kind is :droplet(_) and not piece.is_bare }

fn bodies_of(seen: Slide, is_wanted: fn(Piece) -> Bool) -> List<Body> {
  var bodies = List<Body>()
  for i, piece in seen.pieces {
    if is_wanted(piece) { bodies.push(seen.bodies[i]) }
  }

  bodies
}

fn fill_each(
  pen: Pen,
  bodies: [Body],
  color: Str,
  scale: F64 = 1.0,
  extra: F64 = 0.0,
  toward_light: F64 = 0.0,
) {
  pen.fill_style = color
  for body in bodies {
    center = body.at - Vector(1.0, 1.0) * (body.radius * toward_light)
    pen.begin_path()
    pen.arc(center.x, center.y, max(body.radius * scale + extra, 0.0), 0, tau)
    pen.fill()
  }
}

// Draws a slide, as it's seen through the magnifier.
import browser
import math { tau }
import ../rules/slide { Body, Slide }
import ../rules/vector { Vector }
import ./drawing { Pen, fill_around }
import ./layers { Layer, bodies_in }

pub fn draw(pen: Pen, seen: Slide, pixels: F64) {
  claim every layer: Layer { paint(_, layer, bodies_in(layer, seen)) called }

  pen.set_transform(pixels / 2.0, 0, 0, pixels / 2.0, pixels / 2.0, pixels / 2.0)
  pen.begin_path()
  pen.rect(-1, -1, 2, 2)
  fill_around(pen, Vector(-0.2, -0.2), 1.3, ["#3a93a0", "#236f7f", "#103f4c"])
  for layer in Layer.all { paint(pen, layer, bodies_in(layer, seen)) }
}

fn paint(pen: Pen, layer: Layer, bodies: [Body]) {
  claim every body in bodies { fill_disc(_, layer.disc_for(body)) called }

  pen.fill_style = layer.color
  for body in bodies { fill_disc(pen, layer.disc_for(body)) }
}

fn fill_disc(pen: Pen, disc: Body) {
  pen.begin_path()
  pen.arc(disc.at.x, disc.at.y, disc.radius, 0, tau)
  pen.fill()
}

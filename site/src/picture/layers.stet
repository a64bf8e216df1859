// What the lens paints for a slide: layers of discs, from the bottom up.
import ../rules/slide { Body, Slide }
import ../rules/specimen { Piece }
import ../rules/vector { Vector }

// Puddles are drawn a little large, and edges first, so that those that touch run together. The
// kinds that can be smallest go on top, so that their larger neighbors don't hide them. Bare
// droplets are dark, since a fine one is too small to be known by its lack of a coat.
pub table Layer | color: Str  | scale: F64 | extra: F64 | toward_light: F64 {
  puddle_edges  | "#a87400"   | 1.04       | 0.012      | 0.0
  puddles       | "#dfa812"   | 1.04       | 0.0        | 0.0
  puddle_tops   | "#e5b11a"   | 0.88       | 0.0        | 0.06
  curd_edges    | "#9c7c48"   | 1.0        | 0.012      | 0.0
  curds         | "#f1e3bd"   | 1.0        | 0.004      | 0.0
  coats         | "#f59a1e"   | 1.0        | 0.002      | 0.0
  coated        | "#ffeca0"   | 1.0        | -0.007     | 0.0
  bare_edges    | "#4a1e04"   | 1.0        | 0.002      | 0.0
  bare          | "#96440e"   | 1.0        | -0.005     | 0.0
  shine         | "#fffbe8c0" | 0.2        | 0.0        | 0.33
  specks        | "#ff9d2e"   | 1.0        | 0.0        | 0.0
}

pub fn Layer.disc_for(self, body: Body) -> Body {
  Body {
    at: body.at - Vector(1.0, 1.0) * (body.radius * @toward_light),
    radius: max(body.radius * @scale + @extra, 0.0),
  }
}

spec fn is_among(body: Body, bodies: [Body]) -> Bool {
  any other in bodies { identical(other, body) }
}

// The layer that tells the cook what a piece is. The others are edges and highlights.
spec fn layer_for(piece: Piece) -> Layer {
  match piece.kind {
    :grain => :specks
    :puddle => :puddles
    :droplet(_) => if piece.is_bare { :bare } else { :coated }
    :curd => :curds
  }
}

pub fn bodies_in(layer: Layer, seen: Slide) -> List<Body> {
  claim never panics

  // No piece is left out.
  claim every i, piece in seen.pieces {
    if layer_for(piece) == layer {
      if layer == :curds {
        every lobe in lobes_of(seen.bodies[i]) { is_among(lobe, result) }
      } else {
        is_among(seen.bodies[i], result)
      }
    }
  }

  // And none is made up.
  spec pieces = seen.pieces.count(piece => layer_for(piece) == layer)
  claim if layer is :specks | :puddles | :coated | :bare { result.size == pieces }
  claim if layer == :curds { result.size == 5 * pieces }

  match layer {
    :specks => bodies_of(seen, piece => piece.kind == :grain)
    :puddle_edges | :puddles | :puddle_tops => bodies_of(seen, piece => piece.kind == :puddle)
    :coats | :coated => bodies_of(seen, piece => piece.kind is :droplet(_) and not piece.is_bare)
    :bare_edges | :bare => bodies_of(seen, piece => piece.kind is :droplet(_) and piece.is_bare)
    :shine => bodies_of(seen, piece => piece.kind is :droplet(_) | :puddle)
      .filter(body => body.radius > 0.045)
    :curd_edges | :curds => bodies_of(seen, piece => piece.kind == :curd).flat_map(lobes_of)
  }
}

// A curd is lumpy, so that it isn't taken for a droplet.
fn lobes_of(curd: Body) -> List<Body> {
  claim result.size == 5

  List.filled_by(5, i => {
    heading = Vector.at_angle(F64(i) * 1.2 + curd.at.x * 3.0)
    Body {
      at: curd.at + heading * (curd.radius * 0.5),
      radius: curd.radius * (0.36 + 0.06 * F64(i)),
    }
  })
}

fn bodies_of(seen: Slide, is_wanted: fn(Piece) -> Bool) -> List<Body> {
  claim result.size == seen.pieces.count(is_wanted)
  claim every i, piece in seen.pieces {
    if is_wanted(piece) { is_among(seen.bodies[i], result) }
  }

  var bodies = List<Body>()
  for i, piece in seen.pieces {
    if is_wanted(piece) { bodies.push(seen.bodies[i]) }
  }

  bodies
}

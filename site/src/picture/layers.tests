import ../rules/droplets { Droplets, Grade }
import ../rules/mixture { Mixture, Trouble }
import ../rules/slide { settled }

// Every disc, in the order that it's painted. The shine is left out, since it can be seen through.
fn discs_of(seen: Slide) -> List<(Layer, Body)> {
  Layer.all
    .filter(layer => layer != :shine)
    .flat_map(layer => bodies_in(layer, seen).map(body => (layer, layer.disc_for(body))))
}

fn topmost(discs: [(Layer, Body)], point: Vector) -> Layer? {
  (try discs.last_where(((_, disc)) => (point - disc.at).length() < disc.radius)).0
}

fn looks_like(piece: Piece, layer: Layer?) -> Bool {
  match piece.kind {
    :grain => layer == :specks
    :puddle => layer == :puddle_tops
    :droplet(_) => layer == (if piece.is_bare { Layer.bare } else { Layer.coated })
    :curd => layer == :curds
  }
}

// The pieces whose middles don't show as what they are, each with what shows there instead.
fn hidden_in(contents: Mixture, split: Trouble?) -> List<(Piece, Layer?)> {
  seen = settled(contents, split: split)
  discs = discs_of(seen)
  var hidden = List<(Piece, Layer?)>()
  for i, piece in seen.pieces {
    layer = topmost(discs, seen.bodies[i].at)
    if not looks_like(piece, layer) { hidden.push((piece, layer)) }
  }

  hidden
}

test "every piece can be seen for what it is, and none is painted over" {
  set_time_limit(120s)
  droplets =
    each(Droplets {}, Droplets { large: 3, medium: 6, small: 7, fine: 11 }, Droplets { fine: 475 })
  contents = Mixture {
    droplets,
    pool: each(0, 475, 1600),
    yolk: each(0, 8, 114),
    curds: each(0, 75),
    water: 70,
  }

  expect hidden_in(contents, if each(false, true) { :too_hot } else { none }) == []
}

test "a droplet is painted at its size, with a ring of yolk unless it's bare" {
  for is_split in [false, true] {
    contents = Mixture { droplets: Droplets { medium: 1 }, yolk: if is_split { 0 } else { 1 } }
    seen = settled(contents, split: if is_split { :too_little_yolk } else { none })
    (inside, edge) = if is_split {
      (Layer.bare, Layer.bare_edges)
    } else {
      (Layer.coated, Layer.coats)
    }

    outward =
      [0.14, 0.148, 0.155].map(x => topmost(discs_of(seen), seen.bodies[0].at + Vector(x, 0.0)))
    expect outward == [some(inside), some(edge), none]
  }
}

test "a patch of plain water has nothing to paint" {
  expect discs_of(settled(Mixture { water: 70 })).is_empty()
}

test "no two layers have the same color" {
  expect Set.of(Layer.all.map(layer => layer.color)).size == Layer.all.size
}

// How light a layer looks, from 0 to 1, by the formula of the web's accessibility guidelines.
fn luminance(layer: Layer) -> F64 {
  [(1, 0.2126), (3, 0.7152), (5, 0.0722)].sum(((at, weight)) => {
    level = layer.color[at..at + 2].parse_digits(16) else panic("a color is written in hex")
    weight * ((F64(level) / 255.0 + 0.055) / 1.055).pow(2.4)
  })
}

test "a bare droplet of any size is far darker than a coated one, a puddle, a curd or a speck" {
  droplets = Droplets { large: 1, medium: 1, small: 1, fine: 1 }
  seen = settled(Mixture { droplets, pool: 475, water: 70 }, split: :too_little_yolk)
  grade = Grade.all[each(0..4)]
  i = seen.pieces.find_where(piece => piece.kind == :droplet(grade)) else panic("it has each size")
  body = seen.bodies[i]
  shown = topmost(discs_of(seen), body.at + Vector(0.7 * body.radius, 0.0)) else panic("it's drawn")

  // The guidelines ask for a contrast of three to one, which doesn't rely on seeing color.
  for other in [Layer.coats, :coated, :puddles, :puddle_tops, :curds, :specks] {
    expect luminance(other) + 0.05 >= 3.0 * (luminance(shown) + 0.05)
  }
}

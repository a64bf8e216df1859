// What the magnifier finds in a patch, piece by piece.
import ./droplets { Droplets, Grade }
import ./mixture { Mixture, suffers_from, yolk_reach }
import ./portion { Count }

// A pool is shown as puddles of up to this many units, and curds as lumps.
const puddleful = 162
const lumpful = 6

// A `grain` is a unit of yolk that isn't yet coating anything.
pub type Kind = puddle | droplet(Grade) | curd | grain

pub data Piece { kind: Kind, units: Count, is_bare: Bool = false }

spec fn droplets_among(pieces: [Piece], grade: Grade) -> Int {
  pieces.count(piece => piece.kind == :droplet(grade))
}

spec fn pool_among(pieces: [Piece]) -> Int {
  pieces.sum(piece => if piece.kind == :puddle { Int(piece.units) } else { 0 })
}

spec fn has_bare(pieces: [Piece]) -> Bool { pieces.count(piece => piece.is_bare) > 0 }

pub fn pieces_in(contents: Mixture) -> List<Piece> {
  claim every grade: Grade {
    droplets_among(result, grade) == contents.droplets.count(grade)
  }

  claim every piece in result {
    if piece.kind is :droplet(grade) { piece.units == grade.butter }
  }

  claim pool_among(result) == contents.pool
  claim has_bare(result) == suffers_from(contents, :too_little_yolk)

  // Yolk goes to the smallest droplets first.
  var cover: Size = contents.yolk * yolk_reach
  fine = coated(:fine, contents.droplets.fine, edit cover)
  small = coated(:small, contents.droplets.small, edit cover)
  medium = coated(:medium, contents.droplets.medium, edit cover)
  large = coated(:large, contents.droplets.large, edit cover)
  grains = List.filled(cover / yolk_reach, Piece { kind: :grain, units: 1 })
  puddles = divided(:puddle, contents.pool, puddleful)
  puddles + large + medium + small + fine + divided(:curd, contents.curds, lumpful) + grains
}

// Coats as many of these droplets as `cover` allows, and leaves the rest bare.
fn coated(grade: Grade, count: Count, edit cover: Size) -> List<Piece> {
  claim every other: Grade {
    droplets_among(result, other) == (if other == grade { count } else { 0 })
  }

  claim pool_among(result) == 0 and has_bare(result) == (old cover < count * grade.surface)

  covered = min(count, cover / grade.surface)
  cover -= covered * grade.surface
  droplet = Piece { kind: :droplet(grade), units: grade.butter }
  List.filled(covered, droplet) + List.filled(count - covered, Piece { ..droplet, is_bare: true })
}

fn divided(kind: Kind, units: Count, most: Count) -> List<Piece> {
  require kind is not :droplet(_)
  claim every grade: Grade { droplets_among(result, grade) == 0 }
  claim pool_among(result) == (if kind == :puddle { units } else { 0 }) and not has_bare(result)

  var pieces = List.filled(units / most, Piece { kind, units: most })
  if units % most > 0 { pieces.push(Piece { kind, units: units % most }) }
  pieces
}

test "a patch that's short of yolk shows its largest droplets bare" {
  droplets = Droplets { large: 2, fine: 1 }
  expect pieces_in(Mixture { droplets, pool: 170, yolk: 2, curds: 4 }) == [
    Piece { kind: :puddle, units: 162 },
    Piece { kind: :puddle, units: 8 },
    Piece { kind: :droplet(:large), units: 27 },
    Piece { kind: :droplet(:large), units: 27, is_bare: true },
    Piece { kind: :droplet(:fine), units: 1 },
    Piece { kind: :curd, units: 4 },
  ]
}

test "yolk that isn't needed shows as grains" {
  pieces = pieces_in(Mixture { droplets: Droplets { small: 6 }, yolk: 10 })
  expect pieces.count(piece => piece.kind == :grain) == 7
}

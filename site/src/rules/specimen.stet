// What the magnifier finds in a patch, piece by piece.
import ./droplets { Droplets, Grade, have_not_rejoined }
import ./patch { Patch, advanced }
import ./portion { Count, Portion }

// A pool is shown as puddles of up to this many units, and curds as lumps.
const puddleful = 162
const lumpful = 6

// A `grain` is a unit of yolk that isn't coating a droplet.
pub type Kind = puddle | droplet(Grade) | curd | grain

pub data Piece { kind: Kind, units: Count, is_bare: Bool = false }

spec fn droplets_among(pieces: [Piece], grade: Grade) -> Int {
  pieces.count(piece => piece.kind == :droplet(grade))
}

spec fn units_among(pieces: [Piece], kind: Kind) -> Int {
  pieces.sum(piece => if piece.kind == kind { Int(piece.units) } else { 0 })
}

spec fn has_bare(pieces: [Piece]) -> Bool { pieces.count(piece => piece.is_bare) > 0 }

// Splitting strips every droplet's coat, whatever caused it, and mending puts them back.
pub fn pieces_in(patch: Patch) -> List<Piece> {
  claim every piece in result {
    piece.is_bare == (piece.kind is :droplet(_) and patch.split is not none)
  }

  claim every grade: Grade {
    droplets_among(result, grade) == patch.mixture.droplets.count(grade)
  }

  claim every piece in result {
    match piece.kind {
      :droplet(grade) => piece.units == grade.butter
      :grain => piece.units == 1
      :puddle | :curd => piece.units > 0
    }
  }

  claim units_among(result, :puddle) == patch.mixture.pool
  claim units_among(result, :curd) == patch.mixture.curds

  spec coated_surface = if patch.split is none { patch.mixture.droplets.surface() } else { 0 }
  claim units_among(result, :grain) == max(5 * patch.mixture.yolk - coated_surface, 0) / 5

  contents = patch.mixture
  in_coats = if patch.is_split() { 0 } else { contents.yolk_needed() }
  divided(:puddle, contents.pool, puddleful)
    + droplets_in(contents.droplets, patch.is_split())
    + divided(:curd, contents.curds, lumpful)
    + divided(:grain, max(contents.yolk - in_coats, 0), 1)
}

fn droplets_in(droplets: Droplets, is_bare: Bool) -> List<Piece> {
  claim every grade: Grade { droplets_among(result, grade) == droplets.count(grade) }
  claim every kind: Kind { kind is :droplet(_) or units_among(result, kind) == 0 }

  Grade.all.flat_map(grade => {
    List.filled(droplets.count(grade), Piece {
      kind: :droplet(grade),
      units: grade.butter,
      is_bare,
    })
  })
}

fn divided(kind: Kind, units: Count, most: Count) -> List<Piece> {
  require kind is not :droplet(_)
  claim every grade: Grade { droplets_among(result, grade) == 0 }
  claim every other: Kind {
    units_among(result, other) == (if other == kind { units } else { 0 })
  }

  var pieces = List.filled(units / most, Piece { kind, units: most })
  if units % most > 0 { pieces.push(Piece { kind, units: units % most }) }
  pieces
}

// The cook never sees coated droplets run together.
pub proof fn only_bare_droplets_rejoin(
  before: Patch,
  breaking: Portion,
  rejoining: Portion,
  is_whisked: Bool,
) {
  claim if advanced(before, breaking, rejoining, is_whisked) returns after {
    if pieces_in(before) returns pieces {
      has_bare(pieces) or have_not_rejoined(before.mixture.droplets, after.mixture.droplets)
    }
  }
}

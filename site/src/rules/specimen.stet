// What the magnifier finds in a patch, piece by piece.
import ./droplets { Droplets, Grade, have_not_rejoined }
import ./mixture { Mixture, suffers_from, yolk_reach }
import ./patch { Patch }
import ./portion { Count, Portion }

// A pool is shown as puddles of up to this many units, and curds as lumps.
const puddleful = 162
const lumpful = 6

// A `grain` is a unit of yolk that the droplets don't need.
pub type Kind = puddle | droplet(Grade) | curd | grain

pub data Piece { kind: Kind, units: Count, is_bare: Bool = false }

spec fn droplets_among(pieces: [Piece], grade: Grade) -> Int {
  pieces.count(piece => piece.kind == :droplet(grade))
}

spec fn coated_among(pieces: [Piece], grade: Grade) -> Int {
  pieces.count(piece => piece.kind == :droplet(grade) and not piece.is_bare)
}

spec fn units_among(pieces: [Piece], kind: Kind) -> Int {
  pieces.sum(piece => if piece.kind == kind { Int(piece.units) } else { 0 })
}

spec fn has_bare(pieces: [Piece]) -> Bool { pieces.count(piece => piece.is_bare) > 0 }

// How many droplets of one size there's yolk for, once all the smaller ones have had theirs.
spec fn coatable(contents: Mixture, grade: Grade) -> Int {
  Droplets { large, medium, small, fine } = contents.droplets
  match grade {
    :fine => min(fine, 5 * contents.yolk)
    :small => min(small, max(5 * contents.yolk - fine, 0) / 2)
    :medium => min(medium, max(5 * contents.yolk - fine - 2 * small, 0) / 4)
    :large => min(large, max(5 * contents.yolk - fine - 2 * small - 4 * medium, 0) / 8)
  }
}

pub fn pieces_in(patch: Patch) -> List<Piece> {
  claim every piece in result {
    piece.is_bare == (piece.kind is :droplet(_) and patch.split is not none)
  }

  claim every grade: Grade {
    droplets_among(result, grade) == patch.mixture.droplets.count(grade)
  }

  claim every grade: Grade {
    coated_among(result, grade) == coatable(patch.mixture, grade)
  }

  claim every piece in result {
    match piece.kind {
      :droplet(grade) => piece.units == grade.butter
      :grain => piece.units == 1 and not piece.is_bare
      :puddle | :curd => piece.units > 0 and not piece.is_bare
    }
  }

  claim units_among(result, :puddle) == patch.mixture.pool
  claim units_among(result, :curd) == patch.mixture.curds
  claim units_among(result, :grain)
    == max(5 * patch.mixture.yolk - patch.mixture.droplets.surface(), 0) / 5
  claim has_bare(result) == suffers_from(patch.mixture, :too_little_yolk)

  // No yolk is shown as spare while a droplet goes without.
  claim if has_bare(result) { units_among(result, :grain) == 0 }

  contents = patch.mixture
  spare_yolk = max(contents.yolk - contents.yolk_needed(), 0)
  divided(:puddle, contents.pool, puddleful)
    + droplets_in(contents)
    + divided(:curd, contents.curds, lumpful)
    + divided(:grain, spare_yolk, 1)
}

// Yolk goes to the smallest droplets first.
fn droplets_in(contents: Mixture) -> List<Piece> {
  claim every grade: Grade {
    droplets_among(result, grade) == contents.droplets.count(grade)
  }

  claim every grade: Grade { coated_among(result, grade) == coatable(contents, grade) }
  claim every kind: Kind { kind is :droplet(_) or units_among(result, kind) == 0 }
  claim has_bare(result) == suffers_from(contents, :too_little_yolk)

  var cover: Size = contents.yolk * yolk_reach
  fine = coated(:fine, contents.droplets.fine, edit cover)
  small = coated(:small, contents.droplets.small, edit cover)
  medium = coated(:medium, contents.droplets.medium, edit cover)
  large = coated(:large, contents.droplets.large, edit cover)
  large + medium + small + fine
}

// Coats as many of these droplets as `cover` allows, and leaves the rest bare.
fn coated(grade: Grade, count: Count, edit cover: Size) -> List<Piece> {
  spec most = min(count, old cover / grade.surface)
  claim every other: Grade {
    droplets_among(result, other) == (if other == grade { count } else { 0 })
      and coated_among(result, other) == (if other == grade { most } else { 0 })
  }

  claim cover == old cover - most * grade.surface
  claim every kind: Kind { kind is :droplet(_) or units_among(result, kind) == 0 }
  claim has_bare(result) == (old cover < count * grade.surface)

  covered = min(count, cover / grade.surface)
  cover -= covered * grade.surface
  droplet = Piece { kind: :droplet(grade), units: grade.butter }
  List.filled(covered, droplet) + List.filled(count - covered, Piece { ..droplet, is_bare: true })
}

fn divided(kind: Kind, units: Count, most: Count) -> List<Piece> {
  require kind is not :droplet(_)
  claim every grade: Grade {
    droplets_among(result, grade) == 0 and coated_among(result, grade) == 0
  }

  claim every other: Kind {
    units_among(result, other) == (if other == kind { units } else { 0 })
  }

  claim not has_bare(result)

  var pieces = List.filled(units / most, Piece { kind, units: most })
  if units % most > 0 { pieces.push(Piece { kind, units: units % most }) }
  pieces
}

// The cook never sees coated droplets run together.
pub proof fn only_bare_droplets_rejoin(before: Patch, portion: Portion, is_whisked: Bool) {
  claim if advanced(before, portion, is_whisked) returns after {
    if pieces_in(before) returns pieces {
      has_bare(pieces) or have_not_rejoined(before.mixture.droplets, after.mixture.droplets)
    }
  }
}

fn advanced(take patch: Patch, portion: Portion, is_whisked: Bool) -> Patch {
  patch.advance(portion, portion, is_whisked)
  patch
}

test "a patch that's short of yolk shows its largest droplets bare" {
  droplets = Droplets { large: 2, fine: 1 }
  expect pieces_in(Patch { mixture: Mixture { droplets, pool: 170, yolk: 2, curds: 4 } }) == [
    Piece { kind: :puddle, units: 162 },
    Piece { kind: :puddle, units: 8 },
    Piece { kind: :droplet(:large), units: 27 },
    Piece { kind: :droplet(:large), units: 27, is_bare: true },
    Piece { kind: :droplet(:fine), units: 1 },
    Piece { kind: :curd, units: 4 },
  ]
}

test "yolk that isn't needed shows as grains" {
  pieces = pieces_in(Patch { mixture: Mixture { droplets: Droplets { small: 6 }, yolk: 10 } })
  expect pieces.count(piece => piece.kind == :grain) == 7
}

test "yolk that's too little for a large droplet doesn't show as spare" {
  expect pieces_in(Patch { mixture: Mixture { droplets: Droplets { large: 1 }, yolk: 1 } })
    == [Piece { kind: :droplet(:large), units: 27, is_bare: true }]
}

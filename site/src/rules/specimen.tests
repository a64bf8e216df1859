import ./helpers { cooked }
import ./mixture { Mixture, Trouble }

test "whatever split a patch, its droplets are all bare and its fresh yolk is all grains" (
  split: Trouble,
) {
  mixture = Mixture { droplets: Droplets { large: 2, fine: 1 }, pool: 170, yolk: 2, curds: 4 }
  expect pieces_in(Patch { mixture, split }) == [
    Piece { kind: :puddle, units: 162 },
    Piece { kind: :puddle, units: 8 },
    Piece { kind: :droplet(:large), units: 27, is_bare: true },
    Piece { kind: :droplet(:large), units: 27, is_bare: true },
    Piece { kind: :droplet(:fine), units: 1, is_bare: true },
    Piece { kind: :curd, units: 4 },
    Piece { kind: :grain, units: 1 },
    Piece { kind: :grain, units: 1 },
  ]
}

test "yolk that isn't needed shows as grains" {
  pieces = pieces_in(Patch { mixture: Mixture { droplets: Droplets { small: 6 }, yolk: 10 } })
  expect pieces.count(piece => piece.kind == :grain) == 7
}

test "four seconds into a glug, just the split patches are bare, with a grain for all their yolk" {
  now = cooked(:glug, 4.0)
  expect 50 < now.bowl.patches.count(patch => patch.split == :too_little_water) < 150
  for patch in now.bowl.patches {
    pieces = pieces_in(patch)
    droplets = pieces.filter(piece => piece.kind is :droplet(_))
    expect not droplets.is_empty() and droplets.all(piece => piece.is_bare == patch.is_split())
    expect (pieces.count(piece => piece.kind == :grain) == patch.mixture.yolk) == patch.is_split()
  }
}

test "after a rescue, every droplet has its coat back" {
  var now = cooked(:glug, 7.0, seed: each(0..3))
  expect now.bowl.patches.any(patch => pieces_in(patch).any(piece => piece.is_bare))
  now.advance(:circling, 9.0)
  expect now.add(:spoonful) and now.add(:yolk)
  now.advance(:circling, 20.0)
  expect not now.bowl.patches.any(patch => pieces_in(patch).any(piece => piece.is_bare))
}

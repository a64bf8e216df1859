// Where the patches lie. The sauce is a disc of radius 1, cut into squares.
import ./vector { Vector }

pub const side = 20
pub const spacing = 2.0 / F64(side)
pub const patch_count = 316

pub type Place = Int where 0 <= it < patch_count

const squares = List.filled_by(side * side, i => Vector(middle_of(i % side), middle_of(i / side)))
const centers = squares.filter(center => center.length() < 1.0)

// A square that's outside the disc belongs to the nearest patch.
const owners = squares.map(square => closest_to(square))

fn middle_of(line: Int) -> F64 { (F64(line) + 0.5) * spacing - 1.0 }
fn line_of(position: F64) -> Int { ((position + 1.0) / spacing).to_int_clamped(0, side - 1) }

fn closest_to(point: Vector) -> Place {
  places_within(Vector {}, 1.0).min_by(place => (centers[place] - point).length())
    else panic("the disc has patches")
}

pub fn center_of(place: Place) -> Vector { centers[place] }
pub fn place_at(point: Vector) -> Place { owners[line_of(point.y) * side + line_of(point.x)] }

pub fn places_within(point: Vector, radius: F64) -> List<Place> {
  var places = List<Place>()
  for place, center in centers {
    if (center - point).length() <= radius { places.push(place) }
  }

  places
}

expect centers.size == patch_count
expect center_of(place_at(Vector(9.0, 0.01))).x.is_near(0.95, 0.001)

test "each patch is found at its own center" {
  for place in 0..patch_count { expect place_at(center_of(place)) == place }
}

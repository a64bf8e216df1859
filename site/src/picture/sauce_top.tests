import ../rules/droplets { Droplets }
import ../rules/grid
import ../rules/mixture { Mixture }
import ./relief { side }

const plain_yolk = Mixture { yolk: 114, water: 70 }
const stiff = Mixture { ..plain_yolk, droplets: Droplets { fine: 475 } }

fn bowl_of(contents: Mixture) -> List<Patch> {
  List.filled(grid.patch_count, Patch { mixture: contents })
}

// The red, green and blue that are painted at a point of a level sauce.
fn painted_at(pixels: [u8], x: F64, y: F64) -> List<Int> {
  column = ((x + 1.0) * F64(side / 2)).to_int_clamped()
  row = ((y + 1.0) * F64(side / 2)).to_int_clamped() + surface.margin
  List.filled_by(3, channel => Int(pixels[(row * side + column) * 4 + channel]))
}

test "each part of the bowl is painted from the patches that lie there" {
  var patches = bowl_of(plain_yolk), top = SauceTop()
  for place in grid.places_within(Vector(0.5, 0.0), 0.25) { patches[place].mixture = stiff }
  for place in grid.places_within(Vector(0.0, 0.5), 0.25) {
    patches[place].mixture = Mixture { pool: 900 }
  }

  top.advance(patches, Whisk {}, 0.25)
  pixels = top.paint()
  expect painted_at(pixels, 0.5, 0.0) is [245..=255, 215..=235, 125..=150]
  expect painted_at(pixels, 0.0, 0.5) is [215..=232, 155..=185, 0..=45]
  expect painted_at(pixels, 0.0, -0.5) is [244..=255, 140..=160, 0..=35]
}

// How deep the whisk's marks are, two seconds after a stroke.
fn marks_left_in(contents: Mixture) -> F32 {
  var top = SauceTop()
  for x in [-0.5, 0.5, 0.5, 0.5, 0.5, 0.5, 0.5, 0.5, 0.5, 0.5] {
    top.advance(bowl_of(contents), Whisk { position: Vector(x, 0.0) }, 0.25)
  }

  top.relief.height.values.max() else 0.0
}

test "a thick sauce keeps the marks of the whisk, and a thin one doesn't" {
  expect marks_left_in(stiff) > 0.02 and marks_left_in(plain_yolk) < 0.001
}

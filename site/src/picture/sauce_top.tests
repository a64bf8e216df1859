import random
import ../rules/droplets { Droplets }
import ../rules/heat { Flame }
import ../rules/kitchen { Kitchen }
import ../rules/mixture { Mixture }
import ../rules/pouring { Pour, pouring_spot }
import ../rules/slide { Slide }
import ./image
import ./relief { side }

const plain_yolk = Mixture { yolk: 114, water: 70 }
const stiff = Mixture { ..plain_yolk, droplets: Droplets { fine: 475 } }

fn bowl_of(contents: Mixture) -> List<Patch> {
  List.filled(grid.patch_count, Patch { mixture: contents })
}

// The red, green and blue that are painted at a point of a level sauce.
fn painted_at(pixels: [u8], x: F64, y: F64) -> List<Int> {
  column = ((x + 1.0) * F64(side / 2)).to_int_clamped()
  row = ((y + 1.0) * F64(side / 2)).to_int_clamped() + image.margin
  List.filled_by(3, channel => Int(pixels[(row * side + column) * 4 + channel]))
}

test "each part of the bowl is painted from the patches that lie there" {
  var patches = bowl_of(plain_yolk), top = SauceTop()
  for place in grid.places_within(Vector(0.5, 0.0), 0.25) { patches[place].mixture = stiff }
  for place in grid.places_within(Vector(0.0, 0.5), 0.25) {
    patches[place].mixture = Mixture { pool: 900 }
  }

  top.advance(patches, Whisk {}, 0.25, true)
  pixels = top.paint()
  expect painted_at(pixels, 0.5, 0.0) is [245..=255, 215..=235, 125..=150]
  expect painted_at(pixels, 0.0, 0.5) is [215..=232, 155..=185, 0..=45]
  expect painted_at(pixels, 0.0, -0.5) is [244..=255, 140..=160, 0..=35]
}

// How deep the whisk's marks are, two seconds after a stroke.
fn marks_left_in(contents: Mixture, starts_dipped: Bool = true) -> F32 {
  var top = SauceTop()
  for x in [-0.5, 0.5, 0.5, 0.5, 0.5, 0.5, 0.5, 0.5, 0.5, 0.5] {
    whisk = Whisk { position: Vector(x, 0.0), is_dipped: starts_dipped or x > 0.0 }
    top.advance(bowl_of(contents), whisk, 0.25, true)
  }

  top.relief.height.values.max() else 0.0
}

test "a thick sauce keeps the marks of the whisk, and a thin one doesn't" {
  expect marks_left_in(stiff) > 0.02 and marks_left_in(plain_yolk) < 0.001
}

test "a lifted whisk leaves no marks on its way to where it goes in" {
  expect marks_left_in(stiff, starts_dipped: false) < 0.001
}

fn left_alone(edit top: SauceTop, contents: Mixture, seconds: Int, trembles: Bool = true) {
  for _ in 0..seconds * 4 { top.advance(bowl_of(contents), Whisk {}, 0.25, trembles) }
}

fn after_one_flick(contents: Mixture) -> SauceTop {
  var top = SauceTop()
  top.advance(bowl_of(contents), Whisk { velocity: Vector(3.0, 0.0), is_dipped: true }, 0.25, true)
  left_alone(edit top, contents, 1)
  top
}

test "a stiff peak stands, a soft one slumps, and a runny sauce has none" {
  expect after_one_flick(plain_yolk).peaks.standing.is_empty()

  soft = Mixture { ..plain_yolk, droplets: Droplets { fine: 330 } }
  for (contents, left) in [(stiff, 1), (soft, 0)] {
    var top = after_one_flick(contents)
    expect top.peaks.standing.size == 1
    left_alone(edit top, contents, 4)
    expect top.peaks.standing.size == left
  }
}

test "a peak falls when the sauce under it splits" {
  var top = after_one_flick(stiff)
  left_alone(edit top, Mixture { ..plain_yolk, pool: 475 }, 1)
  expect top.peaks.standing.is_empty()
}

test "only a thick sauce wobbles, and it comes to rest for someone who wants less motion" {
  expect after_one_flick(plain_yolk).wobble(Vector {}) == 0.0
  var top = after_one_flick(stiff)
  expect top.wobble(Vector {}).abs() > 0.2
  left_alone(edit top, stiff, 6, trembles: false)
  expect top.quiver < 0.01
}

test "a reckless cook can't make the sauce, its picture or the slide panic" {
  set_time_limit(180s)
  var rng = random.new(each(0..4)), now = Kitchen(1), top = SauceTop(), seen = Slide()
  for _ in 0..100 {
    match rng.below(8) {
      0 => _ = now.add(:spoonful)
      1 => _ = now.add(:yolk)
      2 => now.refill()
      3 => now.flame = Flame.all[rng.below(3)]
      else => now.set_pour(Pour.all[rng.below(5)])
    }

    for _ in 0..rng.below(12) {
      now.advance(:at(Vector(rng.normal(), rng.normal())), 0.25 * rng.float())
    }

    seconds = [0.0, 0.004, 0.25][rng.below(3)]
    top.advance(now.bowl.patches, now.whisk, seconds, true)
    seen.show(now.bowl.patches[grid.place_at(pouring_spot)], now.whisk.effort(), seconds)
    expect painted_at(top.paint(), 0.0, 0.0)[0] > 150
    expect seen.bodies.all(body => body.at.length() < 1.001)
  }
}

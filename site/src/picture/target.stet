// What a press on the picture lands on.
import ../rules/addition { Addition }
import ../rules/grid { Place }
import ../rules/kitchen { Kitchen }
import ../rules/vector { Vector }
import ./image { Image }
import ./jug
import ./magnifier
import ./pantry
import ./scene { Level }

pub type Target = jug | ingredient(Addition) | lens | sauce | counter

// What's drawn at a pixel comes first, and only then what's near it.
pub fn target_at(pixel: Vector, now: Kitchen, sauce_image: Image, lens_place: Place) -> Target {
  lens = Level.of(now.bowl).to_picture(grid.center_of(lens_place))
  drawn = drawn_at(pixel, now, sauce_image, lens) else return near(pixel, now, lens)

  // A tap on the sauce would bring the magnifier there anyway, so a near miss can pick it up.
  if drawn == :sauce and magnifier.is_near(pixel, lens) { :lens } else { drawn }
}

// These can cover each other, so they're tried from front to back. The ingredients are behind
// them all, so they're left to `near`.
fn drawn_at(pixel: Vector, now: Kitchen, sauce_image: Image, lens: Vector) -> Target? {
  level = Level.of(now.bowl)
  if jug.is_drawn_at(pixel, now, level) { return :jug }
  if magnifier.is_drawn_at(pixel, lens) { return :lens }
  if sauce_image.is_drawn_at(level.to_sauce(pixel)) { :sauce } else { none }
}

fn near(pixel: Vector, now: Kitchen, lens: Vector) -> Target {
  if jug.is_near(pixel, now.is_pouring()) { return :jug }
  for addition in Addition.all {
    if pantry.is_near(pixel, addition) { return :ingredient(addition) }
  }

  if magnifier.is_near(pixel, lens) { :lens } else { :counter }
}

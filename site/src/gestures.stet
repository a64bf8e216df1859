// What the pointer does on the big canvas.
import ./cook
import ./picture/scene { Level, Prop }
import ./rules/grid
import ./rules/vector { Vector }

// A press is a click until it has moved this far, and this is how near it has to be to pick up the
// magnifier.
const click_slack = 10.0
const lens_slack = 34.0

type Target = prop(Prop) | lens | sauce | counter

// A press on the sauce that may yet turn out to be a click, or one that's carrying the magnifier.
type Grip = clicking(pointer: Int, from: Vector) | carrying(pointer: Int)

var grip: Grip? = none
pub var is_over_prop = false

pub fn press(event: PointerEvent) {
  if event.button != 0 { return }
  match target_at(pixel_of(event)) {
    :prop(:jug) => cook.toggle_pouring()
    :prop(:water) => cook.add_water()
    :prop(:eggs) => cook.add_yolk()
    :lens => @grip = :carrying(event.id)
    :sauce => @grip = :clicking(event.id, pixel_of(event))
    :counter => {}
  }

  move(event)
}

pub fn move(event: PointerEvent) {
  pixel = pixel_of(event)
  point = level().to_sauce(pixel)
  if @grip == :carrying(event.id) {
    cook.look_at(point)
    cook.move_hand(none)
    return
  }

  if @grip is some(:clicking(pointer, from)) and pointer == event.id {
    if (pixel - from).length() > click_slack { @grip = none }
  }

  @is_over_prop = target_at(pixel) is :prop(_)

  // The whisk stays in a hand that swings a good way wide of the bowl.
  cook.move_hand(if Vector(point.x, point.y * 0.65).length() < 1.3 { point } else { none })
}

pub fn release(event: PointerEvent) {
  match @grip else return {
    :clicking(pointer, from) if pointer == event.id => cook.look_at(level().to_sauce(from))
    :carrying(pointer) if pointer == event.id => {}
    else => return
  }

  @grip = none
}

pub fn cancel() {
  @grip = none
  cook.move_hand(none)
}

fn level() -> Level { Level.of(cook.attempt.bowl) }

fn pixel_of(event: PointerEvent) -> Vector {
  Vector(event.x, event.y) * (scene.width / max(event.width, 1.0))
}

fn target_at(pixel: Vector) -> Target {
  if scene.prop_at(pixel, cook.attempt.is_pouring()) is some(prop) { return :prop(prop) }
  lens = level().to_picture(grid.center_of(cook.lens_place))
  if (pixel - lens).length() < lens_slack { return :lens }
  if level().to_sauce(pixel).length() < 1.0 { :sauce } else { :counter }
}

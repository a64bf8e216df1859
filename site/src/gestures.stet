// What the pointer does on the big canvas.
import ./cook
import ./picture/scene { Level, Prop }
import ./picture/tools
import ./rules/grid
import ./rules/vector { Vector }

// A press is a click until it has moved this far.
const click_slack = 10.0

type Target = prop(Prop) | lens | sauce | counter

// A press on the sauce that may yet turn out to be a click.
type Click { pointer: Int, from: Vector }

// Each of these belongs to one pointer, so that two fingers can do different things.
var whisk_holder: Int? = none
var lens_holder: Int? = none
var click: Click? = none

pub var is_over_prop = false

// A canvas that's been replaced or covered may never hear that a pointer was lifted.
task let_go {
  restart on cook.attempt_number, cook.interlude

  for holder in [@whisk_holder, @lens_holder, @click?.pointer] { cancel(holder else continue) }
}

pub fn press(event: PointerEvent) {
  if event.button != 0 { return }
  match target_at(pixel_of(event)) {
    :prop(:jug) => cook.toggle_pouring()
    :prop(:water) => cook.add_water()
    :prop(:eggs) => cook.add_yolk()
    :lens => @lens_holder = event.id
    :sauce => {
      @click = Click { pointer: event.id, from: pixel_of(event) }
      @whisk_holder = event.id
    }
    :counter => {}
  }

  move(event)
}

pub fn move(event: PointerEvent) {
  pixel = pixel_of(event)
  point = level().to_sauce(pixel)
  if @lens_holder == event.id {
    cook.look_at(point)
    drop_whisk(event.id)
    return
  }

  if @click is some(click) and click.pointer == event.id {
    if (pixel - click.from).length() > click_slack { @click = none }
  }

  @is_over_prop = target_at(pixel) is :prop(_)

  // The whisk stays in a hand that swings a good way wide of the bowl.
  if Vector(point.x, point.y * 0.65).length() >= 1.3 {
    drop_whisk(event.id)
  } else if @whisk_holder is none or @whisk_holder == event.id {
    @whisk_holder = event.id
    cook.move_hand(point)
  }
}

pub fn release(event: PointerEvent) {
  if @click is some(click) and click.pointer == event.id {
    cook.look_at(level().to_sauce(click.from))
  }

  end_press(event.id)
}

pub fn cancel(pointer: Int) {
  end_press(pointer)
  drop_whisk(pointer)
}

pub fn drop_whisk(pointer: Int) {
  if @whisk_holder != pointer { return }
  @whisk_holder = none
  cook.move_hand(none)
}

fn end_press(pointer: Int) {
  if @click?.pointer == pointer { @click = none }
  if @lens_holder == pointer { @lens_holder = none }
}

fn level() -> Level { Level.of(cook.attempt.bowl) }

fn pixel_of(event: PointerEvent) -> Vector {
  Vector(event.x, event.y) * (scene.width / max(event.width, 1.0))
}

fn target_at(pixel: Vector) -> Target {
  if scene.prop_at(pixel, cook.attempt.is_pouring()) is some(prop) { return :prop(prop) }
  lens = level().to_picture(grid.center_of(cook.lens_place))
  if tools.is_on_magnifier(pixel - lens) { return :lens }
  if level().to_sauce(pixel).length() < 1.0 { :sauce } else { :counter }
}

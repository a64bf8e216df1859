// What the pointer does on the big canvas.
import ./cook
import ./picture/image { Image }
import ./picture/scene { Level }
import ./picture/target { Target, target_at }
import ./rules/vector { Vector }
import ./taps { Taps }

// The whisk stays in a hand that swings a good way wide of the bowl: this many radii of the sauce
// to either side. The picture squashes the bowl from front to back, so a swing that way counts for
// only this share of its length.
const widest_swing = 1.3
const depth_share = 0.65

// Where a finger or a mouse went down.
type Press { target: Target, pixel: Vector }

// Each of these belongs to one pointer, so that two fingers can do different things.
var whisk_holder: Int? = none
var lens_holder: Int? = none

var picture_taps = Taps<Press>()

pub var is_over_prop = false

// A canvas that's been replaced or covered may never hear that a pointer was lifted.
task let_go {
  restart on cook.attempt_number, cook.interlude

  for holder in [@whisk_holder, @lens_holder] { cancel(holder else continue) }
  @picture_taps.clear()
}

pub fn press(event: PointerEvent, sauce_image: Image) {
  if event.button != 0 { return }
  pixel = pixel_of(event)
  target = target_under(pixel, sauce_image)
  @picture_taps.begin(event.id, in_window(event), Press { target, pixel })
  match target {
    :jug => cook.toggle_pouring()
    :ingredient(addition) => cook.add(addition)
    :lens => @lens_holder = event.id
    :sauce | :counter => {}
  }

  move(event, sauce_image)
}

pub fn move(event: PointerEvent, sauce_image: Image) {
  pixel = pixel_of(event)
  if @lens_holder == event.id {
    carry_lens(event.id, pixel)
  } else {
    @is_over_prop = target_under(pixel, sauce_image) is :jug | :ingredient(_)
    notice_drag(event)
    if not @picture_taps.has(event.id) { swing_whisk(event.id, pixel) }
  }
}

fn carry_lens(pointer: Int, pixel: Vector) {
  cook.look_at(level().to_sauce(pixel))
  drop_whisk(pointer)
}

// A tap leaves the whisk alone, and a drag that began on the sauce takes it from whoever has it.
fn notice_drag(event: PointerEvent) {
  drag = @picture_taps.end_if_dragged(event.id, in_window(event)) else return
  if drag.target == :sauce { @whisk_holder = event.id }
}

fn swing_whisk(pointer: Int, pixel: Vector) {
  point = level().to_sauce(pixel)
  if Vector(point.x, point.y * depth_share).length() >= widest_swing {
    drop_whisk(pointer)
  } else if @whisk_holder is none or @whisk_holder == pointer {
    @whisk_holder = pointer
    cook.move_hand(point)
  }
}

pub fn release(event: PointerEvent) {
  if @picture_taps.end(event.id) is some(tap) and tap.target == :sauce {
    cook.look_at(level().to_sauce(tap.pixel))
  }

  drop_lens(event.id)
}

pub fn cancel(pointer: Int) {
  _ = @picture_taps.end(pointer)
  drop_lens(pointer)
  drop_whisk(pointer)
}

pub fn drop_whisk(pointer: Int) {
  if @whisk_holder != pointer { return }
  @whisk_holder = none
  cook.move_hand(none)
}

fn drop_lens(pointer: Int) {
  if @lens_holder == pointer { @lens_holder = none }
}

fn level() -> Level { Level.of(cook.attempt.bowl) }

// A tap is measured in the window, since longer advice can move the canvas under it.
fn in_window(event: PointerEvent) -> Vector { Vector(event.client_x, event.client_y) }

fn pixel_of(event: PointerEvent) -> Vector {
  Vector(event.x, event.y) * (scene.width / max(event.width, 1.0))
}

fn target_under(pixel: Vector, sauce_image: Image) -> Target {
  target_at(pixel, cook.attempt, sauce_image, cook.lens_place)
}

// What the pointer does on the big canvas.
import ./cook
import ./picture/image { Image }
import ./picture/scene { Level }
import ./picture/target { Target, target_at }
import ./rules/vector { Vector }

// A press is a tap until it has moved this many pixels of the screen, whatever the picture's size.
pub const tap_slack = 10.0

// A press, by a finger or a mouse, that may yet turn out to be a tap. `from` is in the window,
// since longer advice can move the canvas under it. Only one on the sauce `looks_at` a pixel.
type Tap { from: Vector, looks_at: Vector? }

// Each of these belongs to one pointer, so that two fingers can do different things.
var whisk_holder: Int? = none
var lens_holder: Int? = none

// Each pointer has its own, since several fingers can be down at once.
var taps = Map<Int, Tap>()

pub var is_over_prop = false

// A canvas that's been replaced or covered may never hear that a pointer was lifted.
task let_go {
  restart on cook.attempt_number, cook.interlude

  for holder in [@whisk_holder, @lens_holder] { cancel(holder else continue) }
  @taps.clear()
}

pub fn press(event: PointerEvent, sauce: Image) {
  if event.button != 0 { return }
  pixel = pixel_of(event)
  target = target_under(pixel, sauce)
  @taps[event.id] = Tap {
    from: in_window(event),
    looks_at: if target == :sauce { pixel } else { none },
  }

  match target {
    :jug => cook.toggle_pouring()
    :ingredient(addition) => cook.add(addition)
    :lens => @lens_holder = event.id
    :sauce | :counter => {}
  }

  move(event, sauce)
}

pub fn move(event: PointerEvent, sauce: Image) {
  pixel = pixel_of(event)
  point = level().to_sauce(pixel)
  if @lens_holder == event.id {
    cook.look_at(point)
    drop_whisk(event.id)
    return
  }

  @is_over_prop = target_under(pixel, sauce) is :jug | :ingredient(_)

  // A tap leaves the whisk alone, and a drag that began on the sauce takes it from whoever has it.
  if @taps.get(event.id) is some(tap) {
    if (in_window(event) - tap.from).length() <= tap_slack { return }
    if tap.looks_at is not none { @whisk_holder = event.id }
    _ = @taps.swap_remove(event.id)
  }

  // The whisk stays in a hand that swings a good way wide of the bowl.
  if Vector(point.x, point.y * 0.65).length() >= 1.3 {
    drop_whisk(event.id)
  } else if @whisk_holder is none or @whisk_holder == event.id {
    @whisk_holder = event.id
    cook.move_hand(point)
  }
}

pub fn release(event: PointerEvent) {
  if @taps.get(event.id)?.looks_at is some(pixel) { cook.look_at(level().to_sauce(pixel)) }
  end_press(event.id)
}

pub fn cancel(pointer: Int) {
  end_press(pointer)
  drop_whisk(pointer)
}

pub fn drop_whisk(pointer: Int) {
  if @whisk_holder != pointer { return }
  @whisk_holder = none
  cook.move_hand(none)
}

fn end_press(pointer: Int) {
  _ = @taps.swap_remove(pointer)
  if @lens_holder == pointer { @lens_holder = none }
}

fn level() -> Level { Level.of(cook.attempt.bowl) }

fn in_window(event: PointerEvent) -> Vector { Vector(event.client_x, event.client_y) }

fn pixel_of(event: PointerEvent) -> Vector {
  Vector(event.x, event.y) * (scene.width / max(event.width, 1.0))
}

fn target_under(pixel: Vector, sauce: Image) -> Target {
  target_at(pixel, cook.attempt, sauce, cook.lens_place)
}

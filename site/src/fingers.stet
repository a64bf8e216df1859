// A browser only makes a click of a finger that has had the screen to itself. This makes one of any
// other finger's tap, so every button on the page needs only its `on.click`.
import browser
import ./cook
import ./gestures { tap_slack }
import ./rules/vector { Vector }

// `from` is on the screen, since a page that scrolls or zooms moves with the finger.
type Tap { control: HTMLElement, from: Vector }

var taps = Map<Int, Tap>()

// Whether two fingers have been down at once, since the screen was last clear.
var is_crowded = false

// These are touch events, since no pointer events come while another finger is scrolling.
pub fn listen() {
  document.on_touchstart(event => press(event), passive: true)
  document.on_touchmove(event => move(event), passive: true)
  document.on_touchend(event => release(event))

  // The browser has taken the fingers over, as it does for a pinch.
  document.on_pointercancel(_ => @taps.clear())
}

fn press(event: TouchEvent) {
  @is_crowded = event.touches.size > 1
  for finger in event.changed_touches {
    _ = @taps.swap_remove(finger.identifier)
    control = control_under(finger) else continue
    @taps[finger.identifier] = Tap { control, from: on_screen(finger) }
  }
}

fn move(event: TouchEvent) {
  for finger in event.changed_touches {
    tap = @taps.get(finger.identifier) else continue
    if (on_screen(finger) - tap.from).length() > tap_slack {
      _ = @taps.swap_remove(finger.identifier)
    }
  }
}

fn release(event: TouchEvent) {
  move(event)
  for finger in event.changed_touches {
    tap = @taps.swap_remove(finger.identifier) else continue
    if not @is_crowded or is_behind_dialog(tap.control) { continue }

    // A browser that would have clicked for this finger mustn't do so as well.
    if event.cancelable { event.prevent_default() }
    click(tap.control)
  }
}

action click(control: HTMLElement) {
  overlap if running

  await control.click()
}

fn control_under(finger: Touch) -> HTMLElement? {
  finger.target.as<browser.Element>()?.closest("button, label")?.as<HTMLElement>()
}

fn is_behind_dialog(control: HTMLElement) -> Bool {
  cook.interlude is not none and control.closest("dialog") is none
}

fn on_screen(finger: Touch) -> Vector { Vector(finger.screen_x, finger.screen_y) }

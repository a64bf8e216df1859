// A browser only makes a click of a finger that has had the screen to itself. This makes one of any
// other finger's tap, so every button on the page needs only its `on.click`.
import browser
import ./cook
import ./rules/vector { Vector }
import ./taps { Taps }

var control_taps = Taps<HTMLElement>()

// Whether two fingers have been down at once, since the screen was last clear.
var is_crowded = false

// These are touch events, since no pointer events come while another finger is scrolling.
pub fn listen() {
  document.on_touchstart(event => press(event), passive: true)
  document.on_touchmove(event => move(event), passive: true)
  document.on_touchend(event => release(event))

  // The browser has taken the fingers over, as it does for a pinch.
  document.on_pointercancel(_ => @control_taps.clear())
}

fn press(event: TouchEvent) {
  @is_crowded = event.touches.size > 1
  for finger in event.changed_touches {
    _ = @control_taps.end(finger.identifier)
    control = control_under(finger) else continue
    @control_taps.begin(finger.identifier, on_screen(finger), control)
  }
}

fn move(event: TouchEvent) {
  for finger in event.changed_touches {
    _ = @control_taps.end_if_dragged(finger.identifier, on_screen(finger))
  }
}

fn release(event: TouchEvent) {
  move(event)
  for finger in event.changed_touches {
    control = @control_taps.end(finger.identifier) else continue
    if not @is_crowded or is_behind_dialog(control) { continue }

    // A browser that would have clicked for this finger mustn't do so as well.
    if event.cancelable { event.prevent_default() }
    click(control)
  }
}

// This is why the page needs browser.Navigation. Stet counts any click that code makes under that
// port, since the element might be a link, and it counts dispatching an event there too. Only a
// button or a label is clicked here, and the page has no links or forms, so it navigates nowhere.
// Without this, each control would need a second handler for fingers, to keep in step with its own.
action click(control: HTMLElement) {
  overlap if running

  await control.click()
}

fn control_under(finger: Touch) -> HTMLElement? {
  finger.target.as<browser.Element>()?.closest("button, label")?.as<HTMLElement>()
}

fn is_behind_dialog(control: HTMLElement) -> Bool {
  cook.interlude is not none and control.closest("dialog") is none
}

// A tap is measured on the screen, since a page that scrolls or zooms moves with the finger.
fn on_screen(finger: Touch) -> Vector { Vector(finger.screen_x, finger.screen_y) }

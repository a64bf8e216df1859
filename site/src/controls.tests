import test_tabs { BrowserTab, css, wait }
import ./helpers { is_whisk_held, ledger, open_kitchen, slide, take_up_whisk, tap_at, text, touch }
import ./places
import ./rules/vector { Vector }

with test_tabs

fn touch_button(tab: BrowserTab, button: Str, finger: Int) {
  box = tab.bounding_box(button)
  tab.finger_down(button, box.width / 2.0, box.height / 2.0, finger: finger)
}

fn tap_button(tab: BrowserTab, button: Str, finger: Int) {
  touch_button(tab, button, finger)
  tab.finger_up(finger: finger)
}

test "while one finger whisks, another can take back, add, pour and turn the flame off" {
  set_time_limit(120s)
  tab = open_kitchen(width: 390, has_touch: true)
  take_up_whisk(tab)
  tap_at(tab, places.salt, finger: 2)
  expect text(tab, "#seasonings") == "6 squeezes, 5 pinches"
  tap_button(tab, "Take back the pinch", 2)
  expect text(tab, "#seasonings, #take-back") == "6 squeezes, 6 pinches"

  for button in ["Water", "Thread", "Off"] { tap_button(tab, button, 2) }
  wait(2s)
  expect text(tab, "[aria-pressed=true], #spares") == "Thread | Off | 5 spoonfuls, 4 eggs"
  expect is_whisk_held(tab) and ledger(tab).in_droplets == 0
  slide(tab, 1, Vector(420.0, 300.0))
  wait(500ms)
  expect ledger(tab).in_droplets > 0

  tab.finger_up()
  tap_button(tab, "Water", 1)
  expect text(tab, "#spares") == "4 spoonfuls, 4 eggs"
}

test "a second finger adds nothing that has run out, and leaves the offer alone" {
  set_time_limit(120s)
  tab = open_kitchen(width: 390, has_touch: true)
  for _ in 0..4 { tab.tap("Fresh yolk") }
  tab.tap("Salt")
  take_up_whisk(tab)
  expect tab.is_disabled("Fresh yolk")

  // A step can't name a disabled button, so this finger goes to the button's place.
  (button, row) = (tab.bounding_box("Fresh yolk"), tab.bounding_box(css(".controls")))
  tab.finger_down(css(".controls"), button.x - row.x + 20.0, button.y - row.y + 12.0, finger: 2)
  tab.finger_up(finger: 2)
  tap_at(tab, places.eggs, finger: 2)
  expect text(tab, "#spares, #seasonings") == "6 spoonfuls, 0 eggs | 6 squeezes, 5 pinches"
  expect text(tab, "#take-back") == "Take back the pinch"
}

const every_button = [
  "Water", "Take back the spoonful", "Fresh yolk", "Take back the yolk", "Lemon",
  "Take back the squeeze", "Salt", "Take back the pinch", "Off", "High", "Low", "Drip", "Thread",
  "Stream", "Stop", "Whisk for me", "Whisk for me", "How it works", "Back to the bowl", "Glug",
  "Melt another jug", "Serve", "Make another", "Water", "Start over",
]

fn settings(tab: BrowserTab) -> Text {
  text(tab, "#jug, #spares, #seasonings, #take-back, [aria-pressed=true], dialog h2")
    + " | {tab.count(css("input:checked"))}"
}

// Presses each button in turn, and returns how the page stood after each.
fn tour(tab: BrowserTab, push: fn(Str)) -> List<Text> {
  every_button.map(button => {
    push(button)
    if button == "Glug" { wait(5500ms) }

    // A button that's added to the page has to be added to the tour.
    for label in tab.texts(css("button:not(.icon)")) { expect every_button.has(label) }
    "{button}: {settings(tab)}"
  })
}

// What another finger does during a tap.
type Company = absent | whisks | rests | lifts_first | lands_later | comes_and_goes

fn tap_in(company: Company, tab: BrowserTab, button: Str) {
  if company is :rests | :lifts_first { rest_finger(tab) }
  touch_button(tab, button, 2)
  if company is :lands_later | :comes_and_goes { rest_finger(tab) }
  if company is :lifts_first | :comes_and_goes { tab.finger_up() }
  if company == :whisks {
    tab.finger_move(foremost(tab), 150.0 + F64(button.size), 330.0)
  }

  tab.finger_up(finger: 2)
  if company is :rests | :lands_later { tab.finger_up() }
}

fn rest_finger(tab: BrowserTab) { tab.finger_down(foremost(tab), 4.0, 200.0) }

fn foremost(tab: BrowserTab) -> Text {
  css(if tab.count(css("dialog")) > 0 { "dialog" } else { "html" })
}

test "whatever another finger does, a tap on any button does just what one click does" {
  set_time_limit(600s)
  tab = open_kitchen(width: 390, height: 1400, has_touch: true)
  clicked = tour(tab, button => tab.click(button))
  for company in Company.all {
    if company == :whisks { take_up_whisk(tab) }
    expect (company, tour(tab, button => tap_in(company, tab, button))) == (company, clicked)
    if company == :whisks { tab.finger_up() }
  }
}

test "two fingers can each tap a button at once" {
  set_time_limit(120s)
  tab = open_kitchen(width: 390, has_touch: true)
  if each(false, true) { take_up_whisk(tab) }
  touch_button(tab, "Lemon", 2)
  touch_button(tab, "Salt", 3)
  for finger in [2, 3] { tab.finger_up(finger: finger) }
  expect text(tab, "#seasonings") == "5 squeezes, 5 pinches"
}

test "a finger may wobble on a button, but a swipe doesn't press it, even if it comes back" {
  set_time_limit(120s)
  (button, is_whisking) = (each("Water", "Whisk for me"), each(false, true))
  tab = open_kitchen(width: 390, has_touch: true)
  if is_whisking { take_up_whisk(tab) }
  at_first = settings(tab)
  for path in [[(50.0, 12.0), (50.0, 12.0)], [(20.0, -40.0), (20.0, 12.0)]] {
    tab.finger_down(button, 20.0, 12.0, finger: 2)
    for (x, y) in path { tab.finger_move(button, x, y, finger: 2) }
    tab.finger_up(finger: 2)
    expect settings(tab) == at_first
  }

  tab.finger_down(button, 20.0, 12.0, finger: 2)
  tab.finger_move(button, 26.0, 18.0, finger: 2)
  tab.finger_up(finger: 2)
  wait(500ms)
  expect settings(tab) != at_first and is_whisk_held(tab) == (is_whisking or button != "Water")
}

test "a button answers a tap while another finger is scrolling the page" {
  set_time_limit(120s)
  tab = open_kitchen(width: 390, has_touch: true)
  tab.finger_down(css("html"), 4.0, 700.0)
  tab.finger_move(css("html"), 4.0, 600.0)
  expect tab.bounding_box(css("h1")).y < 0.0
  tap_button(tab, "Water", 2)
  tab.finger_up()
  expect text(tab, "#spares") == "5 spoonfuls, 4 eggs"
}

type Interruption = by_a_call | by_a_pinch | by_a_dialog

test "a finger on a button doesn't press it once its touch has been interrupted" {
  set_time_limit(120s)
  tab = open_kitchen(width: 390, has_touch: true)
  touch_button(tab, "Water", 2)
  tab.finger_down(css("html"), 4.0, 500.0)
  match each(Interruption.all) {
    :by_a_call => tab.cancel_touch()
    :by_a_pinch => {
      tab.finger_move(css("html"), 4.0, 200.0)
      tab.finger_up(finger: 2)
    }
    :by_a_dialog => {
      tab.press_in("How it works", "enter")
      tab.finger_up(finger: 2)
    }
  }

  expect text(tab, "#spares") == "6 spoonfuls, 4 eggs"
}

test "a tap counts once on a switch or on its words, even if the whisking began after it" {
  set_time_limit(120s)
  part = each(css("header input"), css("header label"))
  tab = open_kitchen(width: 390, has_touch: true)
  tab.finger_down(part, tab.bounding_box(part).width - 8.0, 10.0, finger: 2)
  take_up_whisk(tab)
  tab.finger_up(finger: 2)
  expect tab.is_checked("Whisk for me")
}

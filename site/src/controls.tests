import test_tabs { BrowserTab, css, wait }
import ./helpers { is_whisk_held, open_at, slide, text, touch }

with test_tabs

fn press(tab: BrowserTab, button: Str, finger: Int) {
  box = tab.bounding_box(button)
  tab.finger_down(button, box.width / 2.0, box.height / 2.0, finger: finger)
}

fn tap(tab: BrowserTab, button: Str, finger: Int) {
  press(tab, button, finger)
  tab.finger_up(finger: finger)
}

fn take_up_whisk(tab: BrowserTab) {
  touch(tab, 1, 400.0, 300.0)
  slide(tab, 1, 330.0, 300.0)
}

test "while one finger whisks, another can take back, add, pour and turn the flame off" {
  set_time_limit(120s)
  tab = open_at(390, 800, true)
  take_up_whisk(tab)
  touch(tab, 2, 70.0, 216.0)
  tab.finger_up(finger: 2)
  expect text(tab, "#seasonings") == "6 squeezes, 5 pinches"
  tap(tab, "Take back the pinch", 2)
  expect text(tab, "#seasonings, #take-back") == "6 squeezes, 6 pinches"

  for button in ["Water", "Thread", "Off"] { tap(tab, button, 2) }
  wait(2s)
  expect text(tab, "[aria-pressed=true], #spares") == "Thread | Off | 5 spoonfuls, 4 eggs"
  expect is_whisk_held(tab) and tab.texts(css("#ledger dd"))[2] == "0"
  slide(tab, 1, 420.0, 300.0)
  wait(500ms)
  expect tab.texts(css("#ledger dd"))[2] != "0"

  tab.finger_up()
  tap(tab, "Water", 1)
  expect text(tab, "#spares") == "4 spoonfuls, 4 eggs"
}

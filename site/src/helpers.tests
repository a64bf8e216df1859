import test_tabs { BrowserTab, TestColor, css, open_blank_tab, wait }
import ./places
import ./rules/vector { Vector }

// Every frame has to be painted, so these tests run at the lowest rate that the page keeps up with.
pub fn open_kitchen(width: Int = 1280, height: Int = 800, has_touch: Bool = false) -> BrowserTab {
  tab = open_blank_tab()
  if has_touch { tab.add_touch_screen() }
  tab.visit("/")
  tab.resize(width, height)
  tab.set_frame_rate(4)
  wait(500ms)
  tab
}

// A thread with "Whisk for me" for a minute, and then the whisk taken away.
pub fn finished_sauce() -> BrowserTab {
  tab = open_kitchen()
  for button in ["Thread", "Whisk for me"] { tab.click(button) }
  wait(60s)
  tab.click("Whisk for me")
  tab
}

// A finished sauce with two squeezes and two pinches, whisked for 10 seconds.
pub fn seasoned_sauce() -> BrowserTab {
  tab = finished_sauce()
  for button in ["Lemon", "Lemon", "Salt", "Salt"] { tab.click(button) }
  whisk_for(tab, 10s)
  tab
}

pub fn pour_for(tab: BrowserTab, pour: Str, time: Duration) {
  tab.click(pour)
  wait(time)
  tab.click("Stop")
}

pub fn whisk_for(tab: BrowserTab, time: Duration) {
  tab.click("Whisk for me")
  wait(time)
  tab.click("Whisk for me")
}

// Serves the sauce and goes back to it. Returns the plate's title, and then what it listed.
pub fn verdict(tab: BrowserTab) -> Text {
  tab.click("Serve")
  words = text(tab, "dialog h2, dialog li")
  tab.click("Back to the bowl")
  words
}

pub fn text(tab: BrowserTab, selector: Str) -> Text { tab.texts(css(selector)).join(" | ") }

pub fn numbers_in(tab: BrowserTab, selector: Str) -> List<Int> {
  text(tab, selector).replace(",", "").words().list().filter_map(word => word.to_int())
}

// The units of butter in the whole kitchen.
pub data Ledger { in_jug: Int, in_pools: Int, in_droplets: Int, melted: Int }

pub fn ledger(tab: BrowserTab) -> Ledger {
  [in_jug, in_pools, in_droplets, melted] =
    numbers_in(tab, "#ledger dd") else panic("there should be four figures")
  Ledger { in_jug, in_pools, in_droplets, melted }
}

// The magnified patch's pooled units of butter, and how many droplets it has of each size.
pub data PatchTally { pool: Int, large: Int, medium: Int, small: Int, fine: Int }

pub fn tally(tab: BrowserTab) -> PatchTally {
  [pool, large, medium, small, fine] =
    numbers_in(tab, ".tally b") else panic("there should be five counts")
  PatchTally { pool, large, medium, small, fine }
}

// Converts a pixel of the picture, which is 960 wide, to pixels of the canvas on the screen.
pub fn on_screen(tab: BrowserTab, pixel: Vector) -> Vector {
  pixel * (tab.bounding_box(css("#worktop")).width / 960.0)
}

pub fn color_at(tab: BrowserTab, pixel: Vector) -> TestColor {
  Vector { x, y } = on_screen(tab, pixel)
  tab.color_at(css("#worktop"), x, y)
}

pub fn is_whisk_held(tab: BrowserTab) -> Bool { color_at(tab, places.resting_whisk).a == 0 }

// Whether the magnifier, which is drawn round the middle of its patch, is centered here. It goes by
// the handle, which a step to any other patch would move off this point.
pub fn is_magnified(tab: BrowserTab, pixel: Vector) -> Bool {
  color_at(tab, pixel + Vector(-46.0, 20.5)).r == 0x10
}

pub fn point_at(tab: BrowserTab, pixel: Vector) {
  Vector { x, y } = on_screen(tab, pixel)
  tab.point_at(css("#worktop"), x, y)
}

pub fn click_at(tab: BrowserTab, pixel: Vector) {
  point_at(tab, pixel)
  tab.pointer_down()
  tab.pointer_up()
}

// Takes the mouse round the bowl, in long strokes.
pub fn whisk_by_hand(tab: BrowserTab, seconds: Int) {
  Vector { x, y } = on_screen(tab, Vector(480.0, 315.0))
  reach = on_screen(tab, Vector(190.0, 105.0))
  for stroke in 0..seconds * 4 {
    angle = F64(stroke) * 1.57
    tab.point_at(css("#worktop"), x + reach.x * angle.cos(), y + reach.y * angle.sin())
    wait(250ms)
  }
}

pub fn touch(tab: BrowserTab, finger: Int, pixel: Vector) {
  Vector { x, y } = on_screen(tab, pixel)
  tab.finger_down(css("#worktop"), x, y, finger: finger)
}

pub fn slide(tab: BrowserTab, finger: Int, pixel: Vector) {
  Vector { x, y } = on_screen(tab, pixel)
  tab.finger_move(css("#worktop"), x, y, finger: finger)
}

// A plain tap takes no time, so the picture stays just as it was. One with a `wobble` stays down
// for two frames, and strays that many pixels of the screen between them.
pub fn tap_at(tab: BrowserTab, pixel: Vector, finger: Int = 1, wobble: F64? = none) {
  Vector { x, y } = on_screen(tab, pixel)
  tab.finger_down(css("#worktop"), x, y, finger: finger)
  if wobble is some(pixels) {
    wait(250ms)
    tab.finger_move(css("#worktop"), x + pixels, y, finger: finger)
    wait(250ms)
  }

  tab.finger_up(finger: finger)
}

// The first finger drags on the sauce, and stays down.
pub fn take_up_whisk(tab: BrowserTab) {
  touch(tab, 1, Vector(400.0, 300.0))
  slide(tab, 1, places.left_side)
}

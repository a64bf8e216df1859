import math { tau }
import test_tabs { BrowserTab, TestColor, css, wait }
import ../helpers {
  color_at, finished_sauce, is_magnified, on_screen, open_kitchen, point_at, tap_at, text,
}
import ../places
import ../rules/vector { Vector }

with test_tabs

fn point_in_window(tab: BrowserTab, x: F64, y: F64) {
  canvas = tab.bounding_box(css("#worktop"))
  tab.point_at(css("#worktop"), x - canvas.x, y - canvas.y)
}

fn click_in_window(tab: BrowserTab, x: F64, y: F64) {
  point_in_window(tab, x, y)
  tab.pointer_down()
  tab.pointer_up()
}

fn pour_of(tab: BrowserTab) -> Text { text(tab, ".pouring [aria-pressed=true]") }

// The first jug, and then a glug from the second for this long.
fn filled(time: Duration) -> BrowserTab {
  tab = open_kitchen()
  tab.click("Glug")
  wait(5500ms)
  for button in ["Melt another jug", "Glug"] { tab.click(button) }
  wait(time)
  tab
}

// With this, a test learns where a thing is from the canvas's own pixels, and taps its far edges.
fn pixels_where(
  tab: BrowserTab,
  from: Vector,
  to: Vector,
  is_wanted: fn(TestColor) -> Bool,
) -> List<Vector> {
  scale = on_screen(tab, Vector(1.0, 1.0)).x
  var found = List<Vector>()
  for y in from.y.to_int_clamped()..to.y.to_int_clamped() by 4 {
    for x in from.x.to_int_clamped()..to.x.to_int_clamped() by 4 {
      color = tab.color_at(css("#worktop"), F64(x) * scale, F64(y) * scale)
      if is_wanted(color) { found.push(Vector(F64(x), F64(y))) }
    }
  }

  found
}

const headings = List.filled_by(8, i => Vector.at_angle(F64(i) * tau / 8.0))

fn outermost(pixels: [Vector]) -> List<Vector> {
  headings.map(heading => pixels.max_by(it => heading.cross(it)) else panic("nothing is painted"))
}

// The jug's edge and its handle are pale blue, whatever is behind them.
fn is_glass(color: TestColor) -> Bool {
  170 <= color.r <= 228 and color.g > 200 and color.b >= 190 and color.a >= 150
}

fn expect_jug_at(tab: BrowserTab, pixels: [Vector]) {
  for pixel in pixels {
    (was_stopped, spares) = (pour_of(tab) == "Stop", text(tab, "#spares, #seasonings"))
    tap_at(tab, pixel)
    expect (pixel, pour_of(tab) == "Stop") == (pixel, not was_stopped)
    expect text(tab, "#spares, #seasonings") == spares
  }
}

test "the cursor is a pointing hand over the jug and each ingredient, and not over the sauce" {
  set_time_limit(120s)
  tab = open_kitchen()
  for (x, y) in [(133.0, 585.0), (106.0, 438.0), (102.0, 305.0), (812.0, 470.0), (782.0, 620.0)] {
    point_in_window(tab, x, y)
    expect tab.count(css("#worktop.pointing")) == 1
    point_in_window(tab, 560.0, 450.0)
    expect tab.count(css("#worktop.pointing")) == 0
  }
}

test "a click on the lifted jug's empty place stops it, and another there pours a thread" {
  set_time_limit(120s)
  tab = open_kitchen()
  tab.click("Drip")
  for pour in ["Stop", "Thread"] {
    wait(2s)
    click_in_window(tab, 133.0, 585.0)
    expect pour_of(tab) == pour
  }
}

test "a click on the bottom of the pouring jug stops it, and leaves the magnifier" {
  set_time_limit(120s)
  (x, y) = each((290.0, 286.0), (305.0, 290.0), (270.0, 280.0), (295.0, 240.0))
  tab = open_kitchen()
  tab.click("Thread")
  wait(1500ms)
  click_in_window(tab, x, y)
  wait(250ms)
  expect pour_of(tab) == "Stop" and is_magnified(tab, Vector(368.0, 387.0))
}

test "in a full bowl, a click on the sauce below the jug doesn't stop it" {
  set_time_limit(120s)
  tab = filled(4s)
  tab.click("Drip")
  click_in_window(tab, 315.0, 270.0)
  wait(250ms)
  expect pour_of(tab) == "Drip" and is_magnified(tab, Vector(316.0, 174.0))
}

test "in a full bowl, the tip of the magnifier's handle doesn't squeeze the lemon" {
  set_time_limit(120s)
  tab = filled(6s)
  click_in_window(tab, 210.0, 417.0)
  click_in_window(tab, 165.0, 437.0)
  expect text(tab, "#seasonings") == "6 squeezes, 6 pinches"
}

test "the jug answers all round its edge, on the counter and on its way up" {
  set_time_limit(240s)
  tab = open_kitchen()
  expect_jug_at(tab, headings.map(heading => places.jug + heading * 71.0))
  resting = pixels_where(tab, Vector(0.0, 430.0), Vector(200.0, 620.0), is_glass)
  expect_jug_at(tab, outermost(resting))

  tab.set_frame_rate(6)
  tab.click("Thread")
  wait(170ms)
  rising = pixels_where(tab, Vector(120.0, 160.0), Vector(330.0, 430.0), is_glass)
  expect_jug_at(tab, outermost(rising))
}

test "the pouring jug and the sauce by it each answer, however tipped the jug and full the bowl" {
  set_time_limit(480s)
  (is_second_jug, time) = (each(false, true), each(500ms, 2500ms, 4750ms))
  tab = if is_second_jug { filled(0s) } else { open_kitchen() }
  tab.click("Glug")
  wait(time)
  glass = pixels_where(tab, Vector(160.0, 0.0), Vector(390.0, 230.0), is_glass)
  edge = outermost(glass)
  expect_jug_at(tab, edge + [(edge[0] + edge[4]) / 2.0])

  // Only the patches round (517, 305) have salt, so that tells whether the magnifier has left them.
  for key in ["s", "2"] { tab.press(key) }
  for x in [270.0, 300.0, 330.0] {
    var y = 300.0
    while color_at(tab, Vector(x, y - 5.0)).a == 255
        and not is_glass(color_at(tab, Vector(x, y - 5.0))) {
      y -= 1.0
    }

    tap_at(tab, Vector(517.0, 300.0))
    expect not text(tab, "#flavor").ends_with(" 0 of salt")
    tap_at(tab, Vector(x, y))
    expect pour_of(tab) == "Drip" and text(tab, "#flavor").ends_with(" 0 of salt")
  }
}

test "an ingredient answers wherever it's painted, and as far as 71 from its middle" {
  set_time_limit(480s)
  (middle, reach, left) = each(
    (places.glass, Vector(56.0, 96.0), "5 spoonfuls, 4 eggs | 6 squeezes, 6 pinches"),
    (places.eggs, Vector(96.0, 80.0), "6 spoonfuls, 3 eggs | 6 squeezes, 6 pinches"),
    (places.lemon, Vector(56.0, 64.0), "6 spoonfuls, 4 eggs | 5 squeezes, 6 pinches"),
    (places.salt, Vector(56.0, 64.0), "6 spoonfuls, 4 eggs | 6 squeezes, 5 pinches"),
  )
  tab = open_kitchen()

  // No shadow is this opaque.
  painted = pixels_where(tab, middle - reach, middle + reach, color => color.a > 170)
  around = headings.map(heading => middle + heading * 71.0).filter(pixel => pixel.x > 0.0)
  for pixel in outermost(painted) + around {
    tap_at(tab, pixel)
    expect (pixel, text(tab, "#spares, #seasonings")) == (pixel, left)
    tab.press("z")
  }
}

test "beside the lemon, the magnifier answers just where it's painted" {
  set_time_limit(240s)
  tab = filled(6s)
  for y in [290.0, 306.0, 323.0, 340.0] {
    tap_at(tab, Vector(196.0, y))
    wait(250ms)
    frame = pixels_where(tab, Vector(128.0, y), Vector(180.0, y + 40.0), color => color.r == 0x10)
    tip = frame.min_by(pixel => pixel.x) else panic("the handle isn't painted")
    tap_at(tab, tip + Vector(0.0, 14.0))
    is_in_reach = (tip + Vector(0.0, 14.0) - places.lemon).length() < 72.0
    expect tab.is_visible("Take back the squeeze") == is_in_reach
    tab.press("z")

    tap_at(tab, Vector(196.0, y))
    tap_at(tab, tip)
    expect text(tab, "#seasonings") == "6 squeezes, 6 pinches"
  }
}

test "a peak that stands above the back of the sauce answers as the sauce does" {
  set_time_limit(240s)
  tab = finished_sauce()
  for x in [560.0, 350.0] {
    point_at(tab, Vector(x, 190.0))
    wait(750ms)
  }

  point_at(tab, places.bare_counter)
  for button in ["Melt another jug", "Drip"] { tab.click(button) }
  wait(1s)

  // The back of the sauce is at 144, and nothing else that's opaque is behind it here.
  peaks = pixels_where(tab, Vector(390.0, 90.0), Vector(600.0, 140.0), color => color.a == 255)
  tip = peaks.min_by(pixel => pixel.y) else panic("no peak stands above the sauce")
  tap_at(tab, tip)
  wait(250ms)
  frame = pixels_where(tab, tip - Vector(70.0, 0.0), tip + Vector(70.0, 70.0), it => it.r == 0x10)
  expect pour_of(tab) == "Drip" and not frame.is_empty()
}

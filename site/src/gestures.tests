import math { tau }
import random { Rng }
import test_tabs { BrowserTab, css, wait }
import ./helpers {
  click_at, color_at, is_magnified, is_whisk_held, ledger, on_screen, open_kitchen, point_at,
  pour_for, slide, take_up_whisk, tally, tap_at, text, touch,
}
import ./places
import ./rules/vector { Vector }

with test_tabs

// Leaves a pool under the jug, and none on the right side of the bowl.
fn with_a_pool() -> BrowserTab {
  tab = open_kitchen()
  pour_for(tab, "Stream", 2s)
  tab
}

// The wires are gray, and neither the sauce nor its pools have much blue in them.
fn has_wires_over(tab: BrowserTab, pixel: Vector) -> Bool {
  colors = List.filled_by(30, i => color_at(tab, pixel + Vector(2.0 * F64(i) - 20.0, -15.0)))
  colors.count(color => color.b >= color.r) >= 3
}

// One to three fingers tap together, anywhere on the sauce, the magnifier or the bowl's wall. Each
// wobbles by up to 9 pixels of the screen, and frames fall at random among their steps.
fn tap_at_random(tab: BrowserTab, edit rng: Rng) {
  fingers = List.filled_by(1 + rng.below(3), i => {
    at = Vector.at_angle(rng.float() * tau) * rng.float()
    is_on_magnifier = rng.below(3) == 0
    pixel = if is_on_magnifier {
      places.under_jug
    } else {
      Vector(480.0 + 330.0 * at.x, 330.0 + 150.0 * at.y)
    }

    (2 + i, on_screen(tab, pixel))
  })

  for (finger, Vector { x, y }) in fingers {
    tab.finger_down(css("#worktop"), x, y, finger: finger)
    if rng.below(2) == 0 { wait(250ms) }
  }

  for (finger, Vector { x, y }) in fingers {
    wobble = Vector.at_angle(rng.float() * tau) * (9.0 * rng.float().sqrt())
    tab.finger_move(css("#worktop"), x + wobble.x, y + wobble.y, finger: finger)
    wait(250ms)
  }

  for (finger, _) in fingers {
    tab.finger_up(finger: finger)
    if rng.below(2) == 0 { wait(250ms) }
  }
}

test "a click moves the magnifier to the patch under it, and a whisking drag doesn't" {
  set_time_limit(120s)
  tab = with_a_pool()
  click_at(tab, places.under_jug)
  expect tally(tab).pool > 300
  click_at(tab, places.right_side)
  expect tally(tab).pool == 0

  point_at(tab, places.under_jug)
  tab.pointer_down()
  point_at(tab, Vector(420.0, 302.0))
  point_at(tab, places.under_jug)
  tab.pointer_up()
  expect tally(tab).pool == 0
}

test "a click picks just the patch that's under it, however full the bowl and small the window" {
  set_time_limit(180s)
  (width, height) = each((1280, 800), (360, 700))
  tab = open_kitchen()
  tab.resize(width, height)

  // The top of the sauce rises to 305 and widens to a radius of 287 as the jug is emptied.
  tab.click("Glug")
  wait(5500ms)
  for (x, y) in [(0.55, 0.75), (-0.85, -0.25), (-0.25, 0.85), (0.05, -0.85)] {
    pixel = Vector(480.0 + 287.0 * x, 305.0 + 161.0 * y)
    expect not is_magnified(tab, pixel)
    click_at(tab, pixel)
    point_at(tab, Vector(480.0, 650.0))
    wait(1500ms)
    expect is_magnified(tab, pixel)
  }
}

test "the magnifier can be dragged, and stays where it's let go" {
  set_time_limit(120s)
  tab = with_a_pool()
  click_at(tab, places.right_side)
  tab.pointer_down()
  point_at(tab, places.under_jug)
  expect tally(tab).pool > 300
  tab.pointer_up()
  point_at(tab, places.right_side)
  expect tally(tab).pool > 300
}

test "the magnifier can be dragged by its handle" {
  set_time_limit(120s)
  tab = with_a_pool()
  click_at(tab, places.right_side)
  point_at(tab, Vector(645.0, 349.0))
  tab.pointer_down()
  point_at(tab, places.under_jug)
  expect tally(tab).pool > 300
}

test "the magnifier can be picked up wherever it's painted" {
  set_time_limit(180s)
  tab = open_kitchen()

  // This looks all round where it starts, for the dark blue of its frame.
  points =
    List.filled_by(20 * 10, i => Vector(300.0 + 6.0 * F64(i % 20), 365.0 + 6.0 * F64(i / 20)))
  painted = points.filter(pixel => color_at(tab, pixel).r < 40)
  expect painted.size >= 8

  tab.press("e")
  for pixel in painted {
    point_at(tab, pixel)
    tab.pointer_down()
    point_at(tab, places.under_spoon)
    expect text(tab, "#yolk small") == "has 1239, needs 0"
    point_at(tab, places.first_lens)
    tab.pointer_up()
    expect text(tab, "#yolk small") == "has 114, needs 0"
  }
}

test "a finger holds the whisk until it's lifted or its touch is canceled" {
  set_time_limit(120s)
  tab = open_kitchen()
  Vector { x, y } = on_screen(tab, places.left_side)
  for is_canceled in [false, true] {
    tab.finger_down(css("#worktop"), x, y)
    tab.finger_move(css("#worktop"), x + 40.0, y)
    wait(750ms)
    expect is_whisk_held(tab)
    if is_canceled { tab.cancel_touch() } else { tab.finger_up() }
    wait(1s)
    expect color_at(tab, places.resting_whisk).a == 255
  }
}

test "one hand can add water while the other holds the whisk" {
  set_time_limit(120s)
  tab = open_kitchen()
  touch(tab, 1, places.left_side)
  slide(tab, 1, Vector(375.0, 300.0))
  tap_at(tab, places.glass, finger: 2)
  wait(1s)
  expect text(tab, "#spares") == "5 spoonfuls, 4 eggs" and is_whisk_held(tab)
}

test "whatever another finger does beside the whisk, it neither lifts it nor moves it" {
  set_time_limit(120s)
  (from, to) = each(
    (places.jug, Vector(480.0, 380.0)),
    (places.eggs, Vector(850.0, 560.0)),
    (places.first_lens, Vector(600.0, 300.0)),
    (Vector(480.0, 620.0), Vector(600.0, 350.0)),  // From the counter
  )
  tab = open_kitchen()
  take_up_whisk(tab)
  wait(500ms)
  tab.press("3")
  wait(1s)

  touch(tab, 2, from)
  slide(tab, 2, to)
  wait(1s)
  expect is_whisk_held(tab)
  tab.finger_up(finger: 2)
  wait(1s)

  // Any stroke would have torn droplets from the butter that's been poured beside the whisk.
  expect is_whisk_held(tab) and ledger(tab).in_droplets == 0
}

test "a finger keeps the magnifier while another takes up the whisk" {
  set_time_limit(120s)
  tab = with_a_pool()
  touch(tab, 1, places.first_lens)
  slide(tab, 1, places.right_side)
  touch(tab, 2, Vector(560.0, 380.0))
  slide(tab, 2, Vector(600.0, 380.0))
  slide(tab, 1, places.under_jug)
  expect tally(tab).pool > 300
  wait(1s)
  expect is_whisk_held(tab)
}

test "starting over takes the magnifier out of the hand that was carrying it" {
  set_time_limit(120s)
  tab = open_kitchen()
  click_at(tab, places.right_side)
  tab.pointer_down()
  point_at(tab, Vector(1100.0, 330.0))
  tab.press_in("Start over", "enter")
  tab.pointer_up()
  pour_for(tab, "Stream", 2s)
  point_at(tab, places.under_jug)
  expect tally(tab).pool == 0
}

test "a finger's tap only moves the magnifier, and its drag only whisks" {
  set_time_limit(120s)
  tab = open_kitchen()
  pour_for(tab, "Stream", 4s)
  in_front = Vector(600.0, 413.0)
  for wobble in [0.0, 3.0, 0.0] {
    tap_at(tab, places.under_jug, wobble: wobble)
    wait(250ms)
    expect tally(tab).pool > 300 and ledger(tab).in_droplets == 0
    tap_at(tab, in_front, wobble: 0.0)
    wait(250ms)
    expect is_magnified(tab, in_front) and ledger(tab).in_droplets == 0
  }

  expect text(tab, "#thickness") == "0% thick"

  touch(tab, 1, Vector(374.0, 260.0))
  for (x, y) in [(430.0, 302.0), (374.0, 345.0), (320.0, 302.0), (374.0, 260.0)] {
    slide(tab, 1, Vector(x, y))
    wait(250ms)
  }

  tab.finger_up()
  wait(1s)
  expect ledger(tab).in_droplets > 0 and is_magnified(tab, in_front)
}

test "a mouse that jumps from the counter to a pool puts the whisk there, and stirs nothing" {
  set_time_limit(120s)
  tab = open_kitchen()
  pour_for(tab, "Stream", 4s)
  point_at(tab, places.bare_counter)
  wait(1s)
  expect not has_wires_over(tab, places.under_jug)
  point_at(tab, places.under_jug)
  wait(1s)
  expect has_wires_over(tab, places.under_jug) and ledger(tab).in_droplets == 0
}

test "no taps stir the sauce, in a window of any size, or move a whisk that a finger is holding" {
  set_time_limit(480s)
  (width, height) = each((1280, 800), (320, 568))
  is_held = each(false, true)
  tab = open_kitchen()
  tab.resize(width, height)
  if is_held {
    touch(tab, 1, Vector(580.0, 400.0))
    slide(tab, 1, Vector(480.0, 400.0))
    wait(1s)
  }

  // Any stroke would tear droplets from this much butter.
  tab.press("5")
  wait(5500ms)
  var rng = random.new(width)
  for _ in 0..6 {
    tap_at_random(tab, edit rng)
    expect ledger(tab).in_droplets == 0
  }

  // The held whisk has risen with the sauce.
  expect has_wires_over(tab, Vector(480.0, 390.0)) == is_held
  if is_held {
    slide(tab, 1, places.under_jug)
    wait(500ms)
    expect ledger(tab).in_droplets > 0
  }
}

type Lifting = by_leaving | by_the_magnifier | by_a_dialog

test "however the whisk was lifted, and however lately, it goes straight back in" {
  set_time_limit(240s)
  tab = open_kitchen()
  point_at(tab, Vector(600.0, 330.0))
  wait(1s)
  tab.press("5")
  wait(5500ms)

  for lifting in Lifting.all {
    for (pause, x) in [(0s, 330.0), (1s, 600.0)] {
      match lifting {
        :by_leaving => point_at(tab, places.bare_counter)
        :by_the_magnifier => {
          // The first click brings it under the mouse, and the second picks it up.
          for _ in 0..2 {
            tab.pointer_down()
            tab.pointer_up()
          }
        }
        :by_a_dialog => {
          tab.press_in("How it works", "enter")
          tab.press("escape")
        }
      }

      wait(pause)
      point_at(tab, Vector(x, 302.0))
      wait(1s)
      expect has_wires_over(tab, Vector(x, 302.0)) and ledger(tab).in_droplets == 0
    }
  }

  point_at(tab, Vector(330.0, 302.0))
  wait(500ms)
  expect ledger(tab).in_droplets > 0
}

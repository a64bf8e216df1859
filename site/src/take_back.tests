import test_tabs { BrowserTab, css, wait }
import ./helpers { click_at, color_at, finished_sauce, open_kitchen, text, verdict, whisk_for }
import ./picture/jug
import ./picture/magnifier
import ./picture/pantry
import ./picture/scene { Level }
import ./places
import ./rules/addition { Addition }
import ./rules/bowl { Bowl }
import ./rules/grid { patch_count }
import ./rules/pouring { jugful }
import ./rules/vector { Vector }

with test_tabs

fn offer(tab: BrowserTab) -> Text { text(tab, "#take-back") }

// This puts the magnifier where a pinch, a squeeze or a yolk lands.
fn watching_the_spot() -> BrowserTab {
  tab = open_kitchen()
  click_at(tab, places.under_spoon)
  tab
}

test "the button takes back a pinch, and then Z does nothing" {
  set_time_limit(120s)
  tab = watching_the_spot()
  at_first = tab.screen()
  tab.click("Salt")
  expect text(tab, "#seasonings, #flavor") == "6 squeezes, 5 pinches | with 0 of lemon, 62 of salt"
  tab.click("Take back the pinch")
  expect text(tab, "#seasonings, #flavor") == "6 squeezes, 6 pinches | with 0 of lemon, 0 of salt"
  expect offer(tab) == ""
  tab.press("z")
  expect tab.screen() == at_first
}

test "Z takes back a squeeze, a spoonful and a yolk, and leaves the sauce cooler" {
  set_time_limit(120s)
  tab = watching_the_spot()
  for (button, name) in [("Lemon", "squeeze"), ("Water", "spoonful"), ("Fresh yolk", "yolk")] {
    tab.click(button)
    wait(2s)
    expect offer(tab) == "Take back the {name}"
    tab.press("z")
  }

  expect text(tab, "#spares, #seasonings") == "6 spoonfuls, 4 eggs | 6 squeezes, 6 pinches"
  expect text(tab, "#yolk small, #water small, #flavor")
    == "has 114, needs 0 | has 70, needs 0 | with 0 of lemon, 0 of salt"
  expect text(tab, "#warmth") < "55 °C"
}

test "a yolk that's taken back leaves the picture, and the next is seen to fall in" {
  set_time_limit(120s)
  tab = open_kitchen()

  // These are the two whole yolks, the place of a third, and the last egg.
  spots = [places.first_yolk, Vector(540.0, 280.0), Vector(480.0, 285.0), places.last_egg]
  at_first = spots.map(spot => color_at(tab, spot))
  tab.click("Fresh yolk")
  wait(2s)
  for i in 2..4 { expect color_at(tab, spots[i]) != at_first[i] }
  tab.press("z")
  wait(250ms)
  expect spots.map(spot => color_at(tab, spot)) == at_first

  in_the_air = Vector(498.0, 180.0)
  expect color_at(tab, in_the_air).a == 0
  tab.click("Fresh yolk")
  wait(250ms)
  expect color_at(tab, in_the_air).a == 255
}

test "the offer is there after four seconds, and gone after six" {
  set_time_limit(120s)
  tab = open_kitchen()
  tab.click("Salt")
  wait(4s)
  expect offer(tab) == "Take back the pinch"
  wait(2s)
  expect offer(tab) == ""
  tab.press("z")
  expect text(tab, "#seasonings") == "6 squeezes, 5 pinches"
}

test "another addition replaces the offer, with five new seconds" {
  set_time_limit(120s)
  tab = watching_the_spot()
  for button in ["Lemon", "Salt"] {
    tab.click(button)
    wait(3s)
  }

  for _ in 0..2 { tab.press("z") }
  expect text(tab, "#seasonings, #flavor") == "5 squeezes, 6 pinches | with 62 of lemon, 0 of salt"
}

test "the last pinch can be taken back and used again, and asking for a seventh gives no more time" {
  set_time_limit(120s)
  tab = open_kitchen()
  for _ in 0..6 { tab.click("Salt") }
  tab.press("z")
  expect text(tab, "#seasonings") == "6 squeezes, 1 pinch"
  tab.click("Salt")
  wait(3s)
  tab.press("s")
  expect offer(tab) == "Take back the pinch"
  wait(3s)
  expect offer(tab) == "" and text(tab, "#seasonings") == "6 squeezes, 0 pinches"
}

test "a pinch too many can be taken back after a look at the plate, and the sauce is done right" {
  set_time_limit(240s)
  tab = finished_sauce()
  for button in ["Lemon", "Lemon", "Salt", "Salt", "Salt"] { tab.click(button) }
  whisk_for(tab, 10s)
  wait(3s)
  for button in ["Salt", "Serve"] { tab.click(button) }
  expect text(tab, "dialog h2, dialog li")
    == "So nearly there | Too salty | Seasoning not whisked in"
  tab.press("z")
  wait(10s)
  tab.click("Back to the bowl")
  expect text(tab, ".coach span").starts_with("It's too salty.")
  tab.click("Take back the pinch")
  expect text(tab, ".coach span").starts_with("That's hollandaise.")
  expect verdict(tab) == "Eggs Benedict, done right"
}

test "the offer waits while the help is open or the tab is hidden" {
  set_time_limit(120s)
  tab = open_kitchen()
  for button in ["Salt", "How it works"] { tab.click(button) }
  wait(10s)
  tab.press("escape")
  tab.hide()
  wait(1m)
  tab.show()
  wait(4s)
  expect offer(tab) == "Take back the pinch"
  wait(2s)
  expect offer(tab) == ""
}

test "taking back a spoonful leaves the jug, the flame, the whisk, the butter and the clock" {
  set_time_limit(120s)
  tab = watching_the_spot()
  tab.click("Thread")
  wait(2s)
  tab.click("Water")
  wait(2s)
  untouched = "#stopwatch, #jug, #ledger dd, [aria-pressed=true]"
  before = text(tab, untouched)
  expect before.starts_with("Time 0:03") and before.contains("Thread | Low")
  tab.click("Take back the spoonful")
  expect text(tab, untouched) == before and not tab.is_checked("Whisk for me")
  expect text(tab, "#spares, #water small") == "6 spoonfuls, 4 eggs | has 70, needs 0"
}

test "starting over ends the offer" {
  set_time_limit(120s)
  tab = open_kitchen()
  tab.resize(390, 800)
  tab.click("Fresh yolk")
  expect offer(tab) == "Take back the yolk"
  tab.click("Start over")
  expect offer(tab) == ""
  tab.press("z")
  expect text(tab, "#spares") == "6 spoonfuls, 4 eggs"
}

const controls = "main > header > *, .controls button"

test "the button is in view with the bowl, the controls and the stage, and moves nothing" {
  set_time_limit(120s)
  (width, has_touch) = each((1280, false), (390, false), (390, true))
  tab = open_kitchen(width: width, has_touch: has_touch)
  parts = css("{controls}, .coach, #worktop, #stage, #thickness, #finish")
  at_first = tab.bounding_boxes(parts)
  for button in ["Fresh yolk", "Water"] {
    tab.click(button)
    expect tab.bounding_boxes(parts) == at_first
    for box in at_first + [tab.bounding_box(css("#take-back"))] {
      expect 0.0 <= box.x and box.x + box.width <= F64(width)
      expect 0.0 <= box.y and box.y + box.height <= 800.0
    }
  }

  tab.click("Take back the spoonful")
  expect tab.bounding_boxes(parts) == at_first
}

fn fullest_level() -> Level {
  var bowl = Bowl()
  bowl.melt(jugful)
  bowl.pour(2 * jugful)
  Level.of(bowl)
}

test "in a window of any size, the button covers no sauce, advice or control" {
  set_time_limit(120s)
  tab = open_kitchen(has_touch: each(false, true))
  tab.click("Water")
  level = fullest_level()
  for (width, height) in [
    (1920, 1080), (1280, 800), (900, 576), (800, 360), (390, 800), (320, 568),
  ] {
    tab.resize(width, height)
    button = tab.bounding_box("Take back the spoonful")
    for box in tab.bounding_boxes(css("{controls}, .coach")) { expect not button.overlaps(box) }

    // Everything in the picture is below the button, or beside it, so its lower edge is nearest.
    canvas = tab.bounding_box(css("#worktop"))
    for step in 0..=20 {
      across = button.x + button.width * F64(step) / 20.0
      pixel = Vector(across - canvas.x, button.y + button.height - canvas.y)
        * (scene.width / canvas.width)
      expect pixel.y < level.to_picture(Vector(0.0, -1.1)).y
      expect not jug.is_near(pixel, true) and not Addition.all.any(it => pantry.is_near(pixel, it))
      for place in 0..patch_count {
        expect not magnifier.is_near(pixel, level.to_picture(grid.center_of(place)))
      }
    }
  }
}

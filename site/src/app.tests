import test_tabs { BrowserTab, css, wait }
import ./helpers { Ledger, color_at, ledger, open_kitchen, pour_for, text }
import ./places

with test_tabs

test "a thread pours three grams a second, until it's stopped" {
  set_time_limit(120s)
  tab = open_kitchen()
  expect text(tab, "#jug") == "150 g in the jug"
  pour_for(tab, "Thread", 2500ms)
  wait(1s)
  expect text(tab, "#jug") == "144 g in the jug"
}

test "an empty jug stops pouring, and can be filled once more" {
  set_time_limit(120s)
  tab = open_kitchen()
  tab.click("Glug")
  wait(5500ms)
  expect text(tab, "#jug") == "0 g in the jug"
  tab.click("Melt another jug")
  wait(1s)
  expect text(tab, "#jug") == "150 g in the jug"
  tab.click("Glug")
  wait(5500ms)
  expect not tab.is_visible("Melt another jug") and tab.is_disabled("Thread")
}

test "the water and the eggs run out" {
  set_time_limit(120s)
  tab = open_kitchen()
  for _ in 0..4 { tab.click("Fresh yolk") }
  for _ in 0..5 { tab.click("Water") }
  expect text(tab, "#spares") == "1 spoonful, 0 eggs" and tab.is_disabled("Fresh yolk")
  tab.click("Water")
  expect tab.is_disabled("Water")
}

test "the lemon and the salt run out" {
  set_time_limit(120s)
  tab = open_kitchen()
  expect text(tab, "#seasonings") == "6 squeezes, 6 pinches"
  for _ in 0..6 { tab.click("Lemon") }
  for _ in 0..5 { tab.click("Salt") }
  expect text(tab, "#seasonings") == "0 squeezes, 1 pinch"
  expect tab.is_disabled("Lemon") and not tab.is_disabled("Salt")
  tab.click("Salt")
  expect tab.is_disabled("Salt")

  at_last = tab.screen()
  for key in ["l", "s"] { tab.press(key) }
  expect tab.screen() == at_last
}

test "the page says how the lemon and the salt stand as the butter goes in" {
  set_time_limit(120s)
  tab = open_kitchen()
  tab.click("Salt")
  expect text(tab, ".tasted dt") == "Lemon | Salt"
  expect text(tab, ".tasted dd") == "Not yet judged | Not yet judged"
  tab.click("Thread")
  wait(1s)
  expect text(tab, ".tasted dd") == "Too little | Too much, uneven"
  tab.click("Whisk for me")
  wait(18s)
  expect text(tab, ".tasted dd") == "Too little | Right"
  tab.click("Lemon")
  expect text(tab, ".tasted dd") == "Right, uneven | Right"
}

test "whisking moves butter from pools to droplets, and the figures always add up" {
  set_time_limit(120s)
  tab = open_kitchen()
  expect ledger(tab) == Ledger { in_jug: 150_000, in_pools: 0, in_droplets: 0, melted: 150_000 }
  pour_for(tab, "Thread", 2s)
  poured = 150_000 - ledger(tab).in_jug
  expect poured > 4000
  expect ledger(tab)
    == Ledger { in_jug: 150_000 - poured, in_pools: poured, in_droplets: 0, melted: 150_000 }

  tab.click("Whisk for me")
  for _ in 0..5 {
    wait(1s)
    expect ledger(tab).in_pools + ledger(tab).in_droplets == poured
  }

  expect ledger(tab).in_droplets > poured * 9 / 10
}

test "a patient cook gets through each stage to quivering peaks" {
  set_time_limit(180s)
  tab = open_kitchen()
  expect text(tab, "#stage, #thickness") == "Runny | 0% thick"
  tab.click("Thread")
  tab.click("Whisk for me")
  for (time, stage) in [
    (19s, "Creamy"),
    (11s, "Ribbons"),
    (11s, "Soft peaks"),
    (16s, "Quivering peaks"),
  ] {
    wait(time)
    expect text(tab, "#stage") == stage
  }

  expect text(tab, ".coach strong, #thickness") == "Quivering peaks! | 100% thick"
}

test "the first sauce in README.md goes just as it says" {
  set_time_limit(240s)
  tab = open_kitchen()
  for button in ["Whisk for me", "Thread"] { tab.click(button) }
  wait(1m)
  expect text(tab, "#jug, #stage") == "0 g in the jug | Quivering peaks"
  for button in ["Lemon", "Lemon", "Salt", "Salt"] { tab.click(button) }
  wait(10s)
  expect text(tab, ".coach span").starts_with("That's hollandaise.")
  tab.click("Serve")
  expect text(tab, "dialog h2") == "Eggs Benedict, done right"
}

test "a hasty cook splits the sauce, and rescues it as the page says" {
  set_time_limit(180s)
  tab = open_kitchen()
  tab.click("Glug")
  tab.click("Whisk for me")
  wait(18s)
  expect text(tab, ".coach span, #stage")
    == "Add a spoonful of water and a fresh yolk, and whisk. | Split"
  expect (text(tab, "#thickness b").cut('%').0.to_int() else 0) >= 80
  tab.click("Water")
  tab.click("Fresh yolk")
  expect text(tab, ".coach strong") == "It has all that it needs to come back."
  wait(25s)
  expect text(tab, "#stage, #verdict") == "Quivering peaks | Holding"
}

test "a high flame scrambles the yolks, after a warning" {
  set_time_limit(120s)
  tab = open_kitchen()
  tab.click("High")
  wait(6s)
  expect text(tab, ".coach strong, #verdict") == "Careful, it's getting hot. | Holding"
  wait(9s)
  expect text(tab, ".coach strong, #verdict") == "The yolks are scrambling! | Split by heat"
  expect text(tab, "#warmth") == "75 °C"
}

test "starting over in the middle of a pour gives a fresh, still kitchen" {
  set_time_limit(120s)
  tab = open_kitchen()
  at_first = tab.screen()
  whole_yolk = color_at(tab, places.first_yolk)
  for button in ["Glug", "High", "Water", "Fresh yolk", "Lemon", "Salt", "Whisk for me"] {
    tab.click(button)
  }

  wait(3s)
  tab.click("Start over")
  wait(500ms)
  expect tab.screen() == at_first and color_at(tab, places.first_yolk) == whole_yolk
}

test "on a phone, the bowl and its buttons fit the screen together" {
  set_time_limit(120s)
  tab = open_kitchen()
  tab.resize(360, 700)
  rescue = tab.bounding_box("Fresh yolk")
  expect not tab.overflows_horizontally(css("html")) and rescue.y + rescue.height < 700.0
  expect tab.bounding_box(css("#worktop")).width > 330.0
}

fn bottom_of(tab: BrowserTab, selector: Str) -> F64 {
  box = tab.bounding_box(css(selector))
  box.y + box.height
}

test "at 390 by 800, the bowl, every control, the stage and the thickness are in view together" {
  set_time_limit(120s)
  tab = open_kitchen(width: 390, has_touch: each(false, true))
  tab.store(:local, "record", `{"best_seconds":125}`)
  for selector in ["main > header", "#worktop", ".controls", "#stage", "#thickness", "#finish"] {
    expect bottom_of(tab, selector) <= 800.0
  }

  expect not tab.overflows_horizontally(css("html"))
  expect tab.bounding_box(css("#worktop")).width > 360.0
}

test "at 1280 by 800, everything fits without scrolling" {
  set_time_limit(120s)
  tab = open_kitchen()
  for button in ["Thread", "Lemon", "Salt"] { tab.click(button) }
  wait(1s)
  for selector in ["main", ".controls", ".magnifier"] {
    expect bottom_of(tab, selector) <= 800.0 and not tab.overflows_horizontally(css(selector))
  }

  expect bottom_of(tab, ".seasoning") == bottom_of(tab, ".pouring")
  expect bottom_of(tab, "#heat") < bottom_of(tab, "aside")
  expect not tab.overflows_horizontally(css("aside"))
}

test "nothing pours while the tab is hidden" {
  set_time_limit(120s)
  tab = open_kitchen()
  tab.click("Glug")
  tab.hide()
  wait(1m)
  tab.show()
  wait(250ms)
  expect ledger(tab).in_jug > 140_000
}

test "clicking at random never breaks the page" {
  set_time_limit(180s)
  open_kitchen().run_random_steps(30)
}

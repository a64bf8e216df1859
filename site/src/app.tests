import test_tabs { wait }
import ./helpers { open_kitchen, pour_for, text }

with test_tabs

test "a thread pours three grams a second, until it's stopped" {
  tab = open_kitchen()
  expect text(tab, "#jug") == "150 g in the jug"
  pour_for(tab, "Thread", 2500ms)
  wait(1s)
  expect text(tab, "#jug") == "144 g in the jug"
}

test "an empty jug stops pouring, and can be filled once more" {
  tab = open_kitchen()
  tab.click("Glug")
  wait(5500ms)
  expect text(tab, "#jug") == "0 g in the jug"
  tab.click("Melt another jug")
  wait(1s)
  expect text(tab, "#jug") == "150 g in the jug"
  tab.click("Glug")
  wait(5500ms)
  expect not tab.is_visible("Melt another jug") and tab.is_disabled("Thread")
}

test "the water and the eggs run out" {
  tab = open_kitchen()
  for _ in 0..4 { tab.click("Fresh yolk") }
  for _ in 0..5 { tab.click("Water") }
  expect text(tab, "#spares") == "1 spoonful, 0 eggs" and tab.is_disabled("Fresh yolk")
  tab.click("Water")
  expect tab.is_disabled("Water")
}

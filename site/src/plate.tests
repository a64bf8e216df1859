import test_tabs { css, wait }
import ./helpers { open_kitchen, text }

with test_tabs

test "the plate shows the sauce that was served" {
  set_time_limit(180s)
  (buttons, time, title, opacity) = each(
    ("Low", 1s, "More of a soup", "0.35"),
    ("Glug", 2s, "An oil slick", "0.35"),
    ("High", 20s, "Scrambled eggs, on eggs", "0.35"),
    ("Water,Stream,Whisk for me", 30s, "Eggs Benedict, done right", "1"),
  )
  tab = open_kitchen()
  for button in buttons.split(',') { tab.click(button) }
  wait(time)
  tab.click("Serve")
  expect text(tab, "dialog h2") == title and tab.attribute(css("#blanket"), "opacity") == opacity
}

test "after serving, the cook can go back to the same sauce or make another" {
  set_time_limit(120s)
  tab = open_kitchen()
  for button in ["Water", "Serve", "Back to the bowl"] { tab.click(button) }
  expect text(tab, "#spares") == "5 spoonfuls, 4 eggs"
  for button in ["Serve", "Make another"] { tab.click(button) }
  expect text(tab, "#spares") == "6 spoonfuls, 4 eggs" and tab.count(css("dialog")) == 0
}

test "nothing cooks, and no key adds anything, while the plate is shown" {
  set_time_limit(120s)
  tab = open_kitchen()
  for button in ["Glug", "High", "Serve"] { tab.click(button) }
  tab.press("w")
  wait(5s)
  tab.click("Back to the bowl")
  expect text(tab, "#jug, #warmth, #spares") == "150 g in the jug | 55 °C | 6 spoonfuls, 4 eggs"
  wait(1s)
  expect text(tab, "#jug") != "150 g in the jug"
}

import test_tabs { css, wait }
import ./helpers { finished_sauce, open_kitchen, pour_for, text }

with test_tabs

test "the plate shows the sauce that was served" {
  set_time_limit(180s)
  (buttons, time, title, opacity) = each(
    ("Low", 1s, "More of a soup", "0.35"),
    ("Glug", 2s, "An oil slick", "0.35"),
    ("High", 20s, "Scrambled eggs, on eggs", "0.35"),
    ("Water,Stream,Whisk for me", 30s, "Eggs Benedict, done right", "1"),
  )
  tab = open_kitchen()
  for button in buttons.split(',') { tab.click(button) }
  wait(time)
  tab.click("Serve")
  expect text(tab, "dialog h2") == title and tab.attribute(css("#blanket"), "opacity") == opacity
}

test "a finished sauce that has begun to split on the flame is on the turn" {
  set_time_limit(240s)
  tab = finished_sauce()
  tab.click("High")
  wait(7s)
  expect text(tab, "#stage") == "Soft peaks" and text(tab, "#thickness b").ends_with("% split,")
  tab.click("Serve")
  expect text(tab, "dialog h2") == "On the turn"
}

test "a finished sauce isn't done right under 14 g of butter, but is under 5 g" {
  set_time_limit(240s)
  (time, title, remark) = each(
    (5s, "So nearly there", "It's thick and rich, but there's butter lying on top."),
    (2s, "Eggs Benedict, done right", "Pale, glossy and thick enough to stay where it's put."),
  )
  tab = finished_sauce()
  tab.click("Melt another jug")
  pour_for(tab, "Thread", time)
  tab.click("Serve")
  expect text(tab, "dialog h2") == title and text(tab, "dialog p") == remark
}

test "after serving, the cook can go back to the same sauce or make another" {
  set_time_limit(120s)
  tab = open_kitchen()
  for button in ["Water", "Serve", "Back to the bowl"] { tab.click(button) }
  expect text(tab, "#spares") == "5 spoonfuls, 4 eggs"
  for button in ["Serve", "Make another"] { tab.click(button) }
  expect text(tab, "#spares") == "6 spoonfuls, 4 eggs" and tab.count(css("dialog")) == 0
}

test "nothing cooks, and no key adds anything, while the plate is shown" {
  set_time_limit(120s)
  tab = open_kitchen()
  for button in ["Glug", "High", "Serve"] { tab.click(button) }
  tab.press("w")
  wait(5s)
  tab.click("Back to the bowl")
  expect text(tab, "#jug, #warmth, #spares") == "150 g in the jug | 55 °C | 6 spoonfuls, 4 eggs"
  wait(1s)
  expect text(tab, "#jug") != "150 g in the jug"
}

import test_tabs { css, wait }
import ./helpers {
  click_at, finished_sauce, open_kitchen, pour_for, seasoned_sauce, text, verdict, whisk_for,
}

with test_tabs

test "the plate shows the sauce that was served" {
  set_time_limit(180s)
  (buttons, time, title, opacity) = each(
    ("Low", 1s, "More of a soup", "0.35"),
    ("Glug", 2s, "An oil slick", "0.35"),
    ("High", 20s, "Scrambled eggs, on eggs", "0.35"),
    ("Water,Lemon,Lemon,Salt,Salt,Stream,Whisk for me", 30s, "Eggs Benedict, done right", "1"),
  )
  tab = open_kitchen()
  for button in buttons.split(',') { tab.click(button) }
  wait(time)
  tab.click("Serve")
  expect text(tab, "dialog h2") == title and tab.attribute(css("#blanket"), "opacity") == opacity
}

test "a new bowl is served in the color of raw yolk, shaded toward its edge" {
  set_time_limit(120s)
  tab = open_kitchen()
  tab.click("Serve")
  expect tab.attribute(css("#sauce stop:first-child"), "stop-color") == "#f99610ff"
  expect tab.attribute(css("#sauce stop:last-child"), "stop-color") == "#e47e0aff"
}

test "a finished sauce that has begun to split on the flame is on the turn" {
  set_time_limit(240s)
  tab = finished_sauce()
  tab.click("High")
  wait(7s)
  expect text(tab, "#stage") == "Soft peaks" and text(tab, "#thickness b").ends_with("% split,")
  tab.click("Serve")
  expect text(tab, "dialog h2") == "On the turn"
}

test "a finished sauce isn't done right under 14 g of butter, but is under 5 g" {
  set_time_limit(240s)
  (time, title, remark) = each(
    (5s, "So nearly there", "It's thick and rich, but there's butter lying on top."),
    (2s, "Eggs Benedict, done right", "Pale, glossy and thick enough to stay where it's put."),
  )

  // With the lemon's water too, 14 g of pools would cost the sauce its peaks.
  tab = if time == 5s { finished_sauce() } else { seasoned_sauce() }
  tab.click("Melt another jug")
  pour_for(tab, "Thread", time)
  tab.click("Serve")
  expect text(tab, "dialog h2") == title and text(tab, "dialog p") == remark
}

test "after serving, the cook can go back to the same sauce or make another" {
  set_time_limit(120s)
  tab = open_kitchen()
  for button in ["Water", "Serve", "Back to the bowl"] { tab.click(button) }
  expect text(tab, "#spares") == "5 spoonfuls, 4 eggs"
  for button in ["Serve", "Make another"] { tab.click(button) }
  expect text(tab, "#spares") == "6 spoonfuls, 4 eggs" and tab.count(css("dialog")) == 0
}

test "nothing cooks, and no key adds anything, while the plate is shown" {
  set_time_limit(120s)
  tab = open_kitchen()
  for button in ["Glug", "High", "Serve"] { tab.click(button) }
  tab.press("w")
  wait(5s)
  tab.click("Back to the bowl")
  expect text(tab, "#jug, #warmth, #spares") == "150 g in the jug | 55 °C | 6 spoonfuls, 4 eggs"
  wait(1s)
  expect text(tab, "#jug") != "150 g in the jug"
}

test "the plate lists what a finished sauce lacks, until it's seasoned and whisked" {
  set_time_limit(240s)
  tab = finished_sauce()
  time = text(tab, "#stopwatch")
  expect verdict(tab) == "So nearly there | Needs lemon | Needs salt"

  for button in ["Lemon", "Lemon", "Salt", "Salt"] { tab.click(button) }
  wait(5s)
  click_at(tab, Vector(220.0, 305.0))
  expect text(tab, "#flavor") == "with 0 of lemon, 0 of salt"
  expect verdict(tab) == "So nearly there | Seasoning not whisked in"

  whisk_for(tab, 10s)
  expect verdict(tab) == "Eggs Benedict, done right" and text(tab, "#stopwatch") == time

  for button in ["Lemon", "Lemon", "Salt", "Salt"] { tab.click(button) }
  expect verdict(tab) == "So nearly there | Too sharp | Too salty | Seasoning not whisked in"
}

test "a seasoned sauce that has gone cold is nearly there, until it's warmed as the page says" {
  set_time_limit(480s)
  tab = seasoned_sauce()

  // Each of 316 patches has steamed three times since the peaks at about 47 seconds.
  expect text(tab, "#steam") == "948 units"
  tab.click("Off")
  wait(15s)
  steam = text(tab, "#steam")
  wait(45s)
  expect text(tab, "#stage, #steam") == "Quivering peaks | {steam}"
  expect text(tab, ".coach span") == "Light a low flame to warm it."
  expect verdict(tab) == "So nearly there | Cold"
  tab.click("Low")
  wait(30s)
  expect verdict(tab) == "Eggs Benedict, done right"
}

test "the plate shows butter on a finished sauce once it says that there's some on top" {
  set_time_limit(240s)
  butter = css("dialog ellipse[fill='#dfa812']")
  tab = finished_sauce()
  tab.click("Serve")
  expect tab.count(butter) == 0
  for button in ["Back to the bowl", "Melt another jug"] { tab.click(button) }
  pour_for(tab, "Thread", 4s)
  tab.click("Serve")
  expect text(tab, "dialog p") == "It's thick and rich, but there's butter lying on top."
  expect tab.count(butter) > 0
}

import test_tabs { wait }
import ./helpers { finished_sauce, open_kitchen, text }

with test_tabs

const whisk_in = "Whisk the pools in, a little at a time."

test "at no frame of a rescue is the cook told to stop an empty jug" {
  set_time_limit(240s)
  tab = open_kitchen()
  for button in ["Glug", "Whisk for me"] { tab.click(button) }
  var said = Set<Text>()
  for frame in 0..36 * 4 {
    if frame == 16 * 4 {
      for button in ["Water", "Fresh yolk"] { tab.click(button) }
    }

    wait(250ms)
    if text(tab, "#jug") == "0 g in the jug" { said.add(text(tab, ".coach span")) }
  }

  for words in said { expect not words.lower_ascii().contains("stop") }
  expect said.has(whisk_in) and text(tab, "#stage") == "Quivering peaks"
  for button in ["Lemon", "Lemon", "Salt", "Salt"] { tab.click(button) }
  wait(10s)
  tab.click("Serve")
  expect text(tab, "dialog h2") == "Eggs Benedict, done right"
}

test "while butter is pooling, the cook is told to stop the jug only until they do" {
  set_time_limit(240s)
  tab = finished_sauce()
  for button in ["Melt another jug", "Thread"] { tab.click(button) }
  wait(5s)
  expect text(tab, ".coach span") == "Stop the jug, and whisk in what's there a little at a time."
  tab.click("Stop")
  expect text(tab, ".coach strong, .coach span") == "Butter is pooling on top. | {whisk_in}"
}

test "at peaks, the advice names one thing at a time, and answers each squeeze and pinch at once" {
  set_time_limit(240s)
  tab = finished_sauce()
  for (words, button) in [
    ("Now it needs lemon, so add a squeeze.", "Lemon"),
    ("Now it needs lemon, so add a squeeze.", "Lemon"),
    ("Now it needs salt, so add a pinch.", "Salt"),
    ("Now it needs salt, so add a pinch.", "Salt"),
    ("Whisk the seasoning in, right out to the edges.", "Whisk for me"),
  ] {
    expect text(tab, ".coach strong, .coach span") == "Quivering peaks! | {words}"
    tab.click(button)
  }

  wait(6s)
  expect text(tab, ".coach span").starts_with("That's hollandaise.")
}

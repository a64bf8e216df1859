import test_tabs { becomes_true, wait }
import ./helpers { finished_sauce, open_kitchen, pour_for, seasoned_sauce, text, verdict }

with test_tabs

const whisk_in = "Whisk the pools in, a little at a time."

test "at no frame of a rescue is the cook told to stop an empty jug" {
  set_time_limit(240s)
  tab = open_kitchen()
  for button in ["Glug", "Whisk for me"] { tab.click(button) }
  var said = Set<Text>()
  for frame in 0..36 * 4 {
    if frame == 16 * 4 {
      for button in ["Water", "Fresh yolk"] { tab.click(button) }
    }

    wait(250ms)
    if text(tab, "#jug") == "0 g in the jug" { said.add(text(tab, ".coach span")) }
  }

  for words in said { expect not words.lower_ascii().contains("stop") }
  expect said.has(whisk_in) and text(tab, "#stage") == "Quivering peaks"
  for button in ["Lemon", "Lemon", "Salt", "Salt"] { tab.click(button) }
  wait(10s)
  tab.click("Serve")
  expect text(tab, "dialog h2") == "Eggs Benedict, done right"
}

test "while butter is pooling, the cook is told to stop the jug only until they do" {
  set_time_limit(240s)
  tab = finished_sauce()
  for button in ["Melt another jug", "Thread"] { tab.click(button) }
  wait(5s)
  expect text(tab, ".coach span") == "Stop the jug, and whisk in what's there a little at a time."
  tab.click("Stop")
  expect text(tab, ".coach strong, .coach span") == "Butter is pooling on top. | {whisk_in}"
}

test "at peaks, the advice names one thing at a time, and answers each squeeze and pinch at once" {
  set_time_limit(240s)
  tab = finished_sauce()
  for (words, button) in [
    ("Now it needs lemon, so add a squeeze.", "Lemon"),
    ("Now it needs lemon, so add a squeeze.", "Lemon"),
    ("Now it needs salt, so add a pinch.", "Salt"),
    ("Now it needs salt, so add a pinch.", "Salt"),
    ("Whisk the seasoning in, right out to the edges.", "Whisk for me"),
  ] {
    expect text(tab, ".coach strong, .coach span") == "Quivering peaks! | {words}"
    tab.click(button)
  }

  wait(6s)
  expect text(tab, ".coach span").starts_with("That's hollandaise.")
}

test "a sauce that goes cold just after it's called ready isn't called ready for a frame more" {
  set_time_limit(240s)
  tab = seasoned_sauce()
  for button in ["Off", "Whisk for me"] { tab.click(button) }
  while text(tab, "#warmth") != "41 °C" { wait(250ms) }
  tab.click("Salt")

  var frames_ready = 0
  for _ in 0..20 {
    wait(250ms)
    if text(tab, ".coach span").starts_with("That's hollandaise.") {
      frames_ready += 1
      expect verdict(tab) == "Eggs Benedict, done right"
    }
  }

  // Other advice would have stayed up for six frames.
  expect 1 <= frames_ready < 6
}

test "the page warns that a forgotten sauce is drying out, long before a patch splits" {
  set_time_limit(600s)
  tab = finished_sauce()
  wait(60s)
  expect text(tab, ".coach strong, #steam") == "Quivering peaks! | 3,792 units"
  wait(2m)
  for _ in 0..4 {
    wait(5s)
    expect text(tab, ".coach strong, #stage") == "It's drying out. | Quivering peaks"
  }

  wait(40s)
  expect text(tab, "#verdict") == "Split for lack of water"
}

// Each of these is a few of the advice's words, and the button that they ask for.
const requests = [
  ("add a fresh yolk", "Fresh yolk"), ("add a spoonful", "Water"),
  ("melt another jug", "Melt another jug"), ("pour a thread", "Thread"), ("Stop the jug", "Stop"),
  ("add a squeeze", "Lemon"), ("add a pinch", "Salt"),
]

test "doing just what the page says gets a new bowl done right, and a sauce with five pinches" {
  set_time_limit(480s)
  pinches = each(0, 5)
  tab = if pinches == 0 { open_kitchen() } else { finished_sauce() }
  for _ in 0..pinches { tab.click("Salt") }
  tab.click("Whisk for me")
  for _ in 0..90 {
    words = text(tab, ".coach span")
    if words.starts_with("That's hollandaise.") { break }
    for (request, button) in requests {
      if words.contains(request) { tab.click(button) }
    }

    wait(1s)
  }

  expect verdict(tab) == "Eggs Benedict, done right"
}

test "a sauce that's seasoned early isn't called ready until its jug is stopped" {
  set_time_limit(480s)
  (pour, seconds) = each(("Drip", 110), ("Thread", 42))
  tab = open_kitchen()
  for button in ["Lemon", "Lemon", "Salt", "Salt", pour, "Whisk for me"] { tab.click(button) }
  wait(1s * seconds)
  expect text(tab, "#stage") == "Soft peaks"
  expect becomes_true(10s, () => text(tab, ".coach strong") == "Quivering peaks!")
  expect text(tab, ".coach span") == "That's all the butter that it needs. Stop the jug."

  tab.click("Stop")
  expect text(tab, ".coach span").starts_with("That's hollandaise.")
  tab.click("Whisk for me")
  wait(5s)
  expect verdict(tab) == "Eggs Benedict, done right"

  // The praise ends as soon as the jug starts again.
  tab.click(pour)
  expect text(tab, ".coach span") == "That's all the butter that it needs. Stop the jug."
}

test "a sauce that's stopped at ribbons is told to take more butter, and is served for pouring" {
  set_time_limit(240s)
  tab = open_kitchen()
  tab.click("Whisk for me")
  pour_for(tab, "Thread", 30s)
  wait(5s)
  expect text(tab, "#stage, #thickness") == "Ribbons | 66% thick"
  expect text(tab, ".coach")
    == "It's holding nicely. It needs more butter before it will stand. Pour it in a thread."
  expect verdict(tab) == "A good pouring sauce | Needs lemon | Needs salt"
}

test "a sauce with all six spoonfuls is too watery to stand on one jug" {
  set_time_limit(240s)
  tab = open_kitchen()
  for _ in 0..6 { tab.click("Water") }
  for button in ["Thread", "Whisk for me"] { tab.click(button) }
  wait(60s)
  expect text(tab, "#stage, #thickness") == "Soft peaks | 84% thick"
  expect text(tab, ".coach")
    == "It's too watery to stand. Melt another jug, and whisk in a little more butter."
}

test "a new bowl that's off the flame is said to be going cold, until the flame is lit" {
  set_time_limit(240s)
  tab = open_kitchen()
  tab.click("Off")
  wait(30s)
  expect text(tab, ".coach")
    == "It's going cold. Cool butter is slow to break up, so light the flame."
  tab.click("Low")
  expect text(tab, ".coach strong") == "Two yolks, a jug of butter and your wrist."
}

test "the warning of a high flame doesn't hide that the sauce is drying out" {
  set_time_limit(600s)
  tab = finished_sauce()
  wait(190s)
  expect text(tab, ".coach").starts_with("It's drying out.")
  tab.click("High")
  wait(3s)
  expect text(tab, ".coach strong") == "Careful, it's getting hot."
  expect text(tab, ".coach span")
    == "Warm butter breaks up faster, but yolk scrambles at 72 °C. It's drying out, too."
}

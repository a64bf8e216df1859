import test_tabs { css, wait }
import ./helpers { open_kitchen, tally, text }

with test_tabs

test "the keys pour, heat, whisk and rescue, and a held key counts once" {
  set_time_limit(120s)
  tab = open_kitchen()
  for key in ["3", "f", "a", "w"] { tab.press(key) }
  tab.key_down("e")
  tab.key_repeat("e")
  tab.key_up("e")
  expect text(tab, "[aria-pressed=true], #spares") == "Thread | High | 5 spoonfuls, 3 eggs"
  expect tab.is_checked("Whisk for me")
}

test "L and S season the sauce, and a held key adds one" {
  set_time_limit(120s)
  tab = open_kitchen()
  for key in ["l", "s", "s"] {
    tab.key_down(key)
    tab.key_repeat(key)
    tab.key_up(key)
  }

  expect text(tab, "#seasonings") == "5 squeezes, 4 pinches"
}

test "the arrows walk the magnifier over to the butter" {
  set_time_limit(120s)
  tab = open_kitchen()
  tab.press("3")
  wait(1s)
  expect tally(tab).pool == 0
  for _ in 0..6 { tab.press("up") }
  expect tally(tab).pool > 50
}

test "nothing cooks, and no key adds anything, while the help is open" {
  set_time_limit(120s)
  tab = open_kitchen()
  tab.click("Glug")
  tab.click("How it works")
  tab.press("e")
  wait(2s)
  tab.press("escape")
  expect text(tab, "#jug, #spares") == "150 g in the jug | 6 spoonfuls, 4 eggs"
  wait(1s)
  expect text(tab, "#jug") != "150 g in the jug"
}

test "the help says how to move the magnifier, in a window that's zoomed to 200%" {
  set_time_limit(120s)
  tab = open_kitchen()
  tab.resize(640, 400)
  tab.press_in("How it works", "enter")
  expect tab.has_text(css("dialog"), "Magnifier left")
}

test "in a window of any size, the help lists every key, and none is cut off" {
  set_time_limit(120s)
  tab = open_kitchen()
  tab.click("How it works")
  for (width, height) in [(1280, 800), (800, 600), (640, 400), (320, 568)] {
    tab.resize(width, height)
    for command in commands { expect tab.has_text(css("dialog"), command.label) }
    expect not tab.overflows_horizontally(css("dialog"))
  }
}

test "the help gives the rules for seasoning, steam and cold, and all of it fits at 1280 by 800" {
  set_time_limit(120s)
  tab = open_kitchen()
  tab.click("How it works")
  for words in ["every 50 to 100 g", "50 °C or more", "under 40 °C", "Squeeze the lemon"] {
    expect tab.has_text(css("dialog"), words)
  }

  dialog = tab.bounding_box(css("dialog"))
  for selector in ["dialog section:first-child", "dialog section:last-child"] {
    part = tab.bounding_box(css(selector))
    expect dialog.y < part.y and part.y + part.height < min(dialog.y + dialog.height, 800.0)
  }
}

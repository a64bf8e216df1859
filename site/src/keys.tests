import test_tabs { wait }
import ./helpers { open_kitchen, tally, text }

with test_tabs

test "the keys pour, heat, whisk and rescue, and a held key counts once" {
  set_time_limit(120s)
  tab = open_kitchen()
  for key in ["3", "f", "a", "w"] { tab.press(key) }
  tab.key_down("e")
  tab.key_repeat("e")
  tab.key_up("e")
  expect text(tab, "[aria-pressed=true], #spares") == "Thread | High | 5 spoonfuls, 3 eggs"
  expect tab.is_checked("Whisk for me")
}

test "F goes round the flames, and each number sets the jug" {
  set_time_limit(120s)
  tab = open_kitchen()
  for (key, chosen) in [
    ("f", "Stop | High"), ("f", "Stop | Off"), ("f", "Stop | Low"), ("2", "Drip | Low"),
    ("4", "Stream | Low"), ("5", "Glug | Low"), ("1", "Stop | Low"),
  ] {
    tab.press(key)
    expect text(tab, "[aria-pressed=true]") == chosen
  }
}

test "L and S season the sauce, and a held key adds one" {
  set_time_limit(120s)
  tab = open_kitchen()
  for key in ["l", "s", "s"] {
    tab.key_down(key)
    tab.key_repeat(key)
    tab.key_up(key)
  }

  expect text(tab, "#seasonings") == "5 squeezes, 4 pinches"
}

test "the arrows walk the magnifier over to the butter" {
  set_time_limit(120s)
  tab = open_kitchen()
  tab.press("3")
  wait(1s)
  expect tally(tab).pool == 0
  for _ in 0..6 { tab.press("up") }
  expect tally(tab).pool > 50
}

import test_tabs { wait }
import ./helpers { open_kitchen, text, whisk_by_hand }

with test_tabs

test "peaks that are whisked by hand beat a slower time, which lasts after a reload" {
  set_time_limit(400s)
  tab = open_kitchen()
  tab.store(:local, "record", `{"best_seconds":125}`)
  expect text(tab, "#stopwatch") == "Time 0:00 · Best by hand 2:05"

  // A spoonful of water lets the sauce take butter faster.
  for button in ["Water", "Stream"] { tab.click(button) }
  for _ in 0..10 {
    if text(tab, "#stage") != "Quivering peaks" { whisk_by_hand(tab, 3) }
  }

  time = text(tab, "#stopwatch b:first-of-type")
  expect text(tab, "#stage") == "Quivering peaks" and "0:12" <= time <= "0:30"
  tab.reload()
  expect text(tab, "#stopwatch") == "Time 0:00 · Best by hand {time}"
}

test "the clock stops at peaks, which set no record if the page did the whisking" {
  set_time_limit(180s)
  tab = open_kitchen()
  for button in ["Water", "Stream", "Whisk for me"] { tab.click(button) }
  wait(30s)
  time = text(tab, "#stopwatch b")
  tab.click("Whisk for me")
  wait(2s)
  expect text(tab, "#stopwatch, #stage") == "Time {time} | Quivering peaks"
}

test "after a spoonful of water, a glug comes to peaks in 11 seconds" {
  set_time_limit(180s)
  tab = open_kitchen()
  for button in ["Water", "Glug", "Whisk for me"] { tab.click(button) }
  wait(20s)
  expect text(tab, "#stopwatch, #stage") == "Time 0:11 | Quivering peaks"
}

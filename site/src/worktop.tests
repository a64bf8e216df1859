import test_tabs { wait }
import ./helpers { color_at, open_kitchen, point_at, pour_for, whisk_by_hand }

with test_tabs

test "the sauce turns paler when the pointer whisks it, and not when it rests there" {
  set_time_limit(120s)
  tab = open_kitchen()
  pour_for(tab, "Stream", 4s)
  point_at(tab, 670.0, 300.0)
  wait(2s)
  expect color_at(tab, 540.0, 370.0).g < 165

  whisk_by_hand(tab, 12)
  point_at(tab, 310.0, 320.0)
  wait(2s)
  expect color_at(tab, 540.0, 370.0).g > 172
}

test "butter is seen to fall only while it's poured, and its level in the jug drops" {
  tab = open_kitchen()
  expect color_at(tab, 100.0, 510.0).a == 255 and color_at(tab, 376.0, 175.0).a == 0
  tab.click("Glug")
  wait(1500ms)
  expect color_at(tab, 376.0, 175.0).a == 255
  wait(1s)
  tab.click("Stop")
  wait(1s)
  expect color_at(tab, 100.0, 510.0).a < 100 and color_at(tab, 100.0, 560.0).a == 255
}

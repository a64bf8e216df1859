import test_tabs { BrowserTab, TestColor, wait }
import ./helpers { click_at, color_at, open_kitchen, point_at, pour_for, text, whisk_by_hand }

with test_tabs

test "the sauce turns paler when the pointer whisks it, and not when it rests there" {
  set_time_limit(120s)
  tab = open_kitchen()
  pour_for(tab, "Stream", 4s)
  point_at(tab, 670.0, 300.0)
  wait(2s)
  expect color_at(tab, 540.0, 370.0).g < 165

  whisk_by_hand(tab, 12)
  point_at(tab, 310.0, 320.0)
  wait(2s)
  expect color_at(tab, 540.0, 370.0).g > 172
}

test "butter is seen to fall only while it's poured, and its level in the jug drops" {
  set_time_limit(120s)
  tab = open_kitchen()
  expect color_at(tab, 100.0, 510.0).a == 255 and color_at(tab, 376.0, 175.0).a == 0
  tab.click("Glug")
  wait(1500ms)
  expect color_at(tab, 376.0, 175.0).a == 255
  wait(1s)
  tab.click("Stop")
  wait(1s)
  expect color_at(tab, 100.0, 510.0).a < 100 and color_at(tab, 100.0, 560.0).a == 255
}

test "the jug, the glass and the eggs can be clicked" {
  set_time_limit(120s)
  tab = open_kitchen()
  last_egg = color_at(tab, 862.0, 590.0)
  click_at(tab, 850.0, 572.0)
  click_at(tab, 884.0, 400.0)
  expect text(tab, "#spares") == "5 spoonfuls, 3 eggs"

  click_at(tab, 104.0, 530.0)
  wait(1s)
  expect color_at(tab, 862.0, 590.0) != last_egg
  expect tab.attribute("Thread", "aria-pressed") == "true"
  click_at(tab, 285.0, 110.0)
  expect tab.attribute("Stop", "aria-pressed") == "true"
}

test "the lemon and the salt can be clicked, and are seen to be used up" {
  set_time_limit(120s)
  tab = open_kitchen()

  // These are on the lemon's last segment, and at the edge of the heap of salt.
  (juice, salt) = (color_at(tab, 96.0, 345.0), color_at(tab, 44.0, 206.0))
  expect juice.b < 80 and salt.b > 200
  click_at(tab, 74.0, 366.0)
  for _ in 0..7 { click_at(tab, 70.0, 216.0) }
  wait(250ms)
  expect text(tab, "#seasonings, #spares") == "6 spoonfuls, 4 eggs | 5 squeezes, 0 pinches"
  expect color_at(tab, 96.0, 345.0).b > 120 and color_at(tab, 44.0, 206.0).b < 40
}

// The middle of each whole yolk, and then its glint.
const on_yolks = [(431.0, 322.0), (529.0, 292.0), (408.0, 305.0), (506.0, 275.0)]

fn yolk_colors(tab: BrowserTab) -> List<TestColor> { on_yolks.map(((x, y)) => color_at(tab, x, y)) }

test "the whole yolks turn pale and dull on a high flame and stay so, but not on a low one" {
  set_time_limit(480s)
  flame = each("High", "Low")
  tab = open_kitchen()
  raw = yolk_colors(tab)
  expect raw[..2].all(color => color.b < 60) and raw[2..].all(color => color.b > 190)
  tab.click(flame)
  wait(25s)
  heated = yolk_colors(tab)
  if flame == "Low" {
    expect heated == raw
  } else {
    for yolk in 0..2 {
      (middle, glint) = (heated[yolk], heated[yolk + 2])
      expect middle.g > 210 and middle.b > 120 and (glint.b - middle.b).abs() < 30
    }
  }

  tab.click("Off")
  wait(60s)
  for i, color in yolk_colors(tab) {
    expect if flame == "Low" { color == raw[i] } else { color.b >= heated[i].b - 5 }
  }
}

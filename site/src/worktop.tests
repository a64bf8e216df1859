import test_tabs { BrowserTab, TestColor, wait }
import ./helpers { click_at, color_at, open_kitchen, point_at, pour_for, text, whisk_by_hand }
import ./places
import ./rules/vector { Vector }

with test_tabs

test "the sauce turns paler when the pointer whisks it, and not when it rests there" {
  set_time_limit(120s)
  tab = open_kitchen()
  in_front = Vector(540.0, 370.0)
  pour_for(tab, "Stream", 4s)
  point_at(tab, Vector(670.0, 300.0))
  wait(2s)
  expect color_at(tab, in_front).g < 165

  whisk_by_hand(tab, 12)
  point_at(tab, Vector(310.0, 320.0))
  wait(2s)
  expect color_at(tab, in_front).g > 172
}

test "butter is seen to fall only while it's poured, and its level in the jug drops" {
  set_time_limit(120s)
  tab = open_kitchen()
  (high_in_jug, below_spout) = (Vector(100.0, 510.0), Vector(376.0, 175.0))
  expect color_at(tab, high_in_jug).a == 255 and color_at(tab, below_spout).a == 0
  tab.click("Glug")
  wait(1500ms)
  expect color_at(tab, below_spout).a == 255
  wait(1s)
  tab.click("Stop")
  wait(1s)
  expect color_at(tab, high_in_jug).a < 100 and color_at(tab, Vector(100.0, 560.0)).a == 255
}

test "the jug, the glass and the eggs can be clicked" {
  set_time_limit(120s)
  tab = open_kitchen()
  last_egg = color_at(tab, places.last_egg)
  click_at(tab, places.eggs)
  click_at(tab, places.glass)
  expect text(tab, "#spares") == "5 spoonfuls, 3 eggs"

  click_at(tab, places.jug)
  wait(1s)
  expect color_at(tab, places.last_egg) != last_egg
  expect tab.attribute("Thread", "aria-pressed") == "true"
  click_at(tab, places.lifted_jug)
  expect tab.attribute("Stop", "aria-pressed") == "true"
}

test "the lemon and the salt can be clicked, and are seen to be used up" {
  set_time_limit(120s)
  tab = open_kitchen()
  (last_segment, edge_of_heap) = (Vector(96.0, 345.0), Vector(44.0, 206.0))
  (juice, salt) = (color_at(tab, last_segment), color_at(tab, edge_of_heap))
  expect juice.b < 80 and salt.b > 200
  click_at(tab, places.lemon)
  for _ in 0..7 { click_at(tab, places.salt) }
  wait(250ms)
  expect text(tab, "#seasonings, #spares") == "6 spoonfuls, 4 eggs | 5 squeezes, 0 pinches"
  expect color_at(tab, last_segment).b > 120 and color_at(tab, edge_of_heap).b < 40
}

// The middle of each whole yolk, and then its glint.
const on_yolks = [
  Vector(431.0, 322.0), Vector(529.0, 292.0), Vector(408.0, 305.0), Vector(506.0, 275.0),
]

fn yolk_colors(tab: BrowserTab) -> List<TestColor> { on_yolks.map(pixel => color_at(tab, pixel)) }

test "the whole yolks turn pale and dull on a high flame and stay so, but not on a low one" {
  set_time_limit(480s)
  flame = each("High", "Low")
  tab = open_kitchen()
  raw = yolk_colors(tab)
  expect raw[..2].all(color => color.b < 60) and raw[2..].all(color => color.b > 190)
  tab.click(flame)
  wait(25s)
  heated = yolk_colors(tab)
  if flame == "Low" {
    expect heated == raw
  } else {
    for yolk in 0..2 {
      (middle, glint) = (heated[yolk], heated[yolk + 2])
      expect middle.g > 210 and middle.b > 120 and (glint.b - middle.b).abs() < 30
    }
  }

  tab.click("Off")
  wait(60s)
  for i, color in yolk_colors(tab) {
    expect if flame == "Low" { color == raw[i] } else { color.b >= heated[i].b - 5 }
  }
}

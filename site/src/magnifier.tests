import test_tabs { BrowserTab, TestColor, css, wait }
import ./helpers {
  PatchTally, click_at, finished_sauce, numbers_in, open_kitchen, pour_for, tally, text,
}
import ./places
import ./rules/vector { Vector }

with test_tabs

// How many of 16 points, spread over the lens, have such a color.
fn lens_points(tab: BrowserTab, is_wanted: fn(TestColor) -> Bool) -> Int {
  step = tab.bounding_box(css("#lens")).width / 5.0
  colors = List.filled_by(
    16,
    i => tab.color_at(css("#lens"), step * F64(1 + i % 4), step * F64(1 + i / 4)),
  )
  colors.count(is_wanted)
}

fn is_water(color: TestColor) -> Bool { color.b > color.r }
fn is_droplet(color: TestColor) -> Bool { color.g > 215 and color.r > color.b }
fn is_grease(color: TestColor) -> Bool { 160 < color.g < 195 and color.b < 60 }

test "at first the magnifier finds only yolk and water" {
  set_time_limit(120s)
  tab = open_kitchen()
  expect tally(tab) == PatchTally { pool: 0, large: 0, medium: 0, small: 0, fine: 0 }
  expect text(tab, "#verdict") == "Holding"
  expect text(tab, ".gauge small") == "has 114, needs 0 | has 70, needs 0 | 55 °C, scrambles at 72"
  expect lens_points(tab, is_water) >= 13
}

test "the magnifier gives its own patch's lemon and salt" {
  set_time_limit(120s)
  tab = open_kitchen()
  for button in ["Lemon", "Salt", "Salt"] { tab.click(button) }
  expect text(tab, "#flavor") == "with 0 of lemon, 0 of salt"

  // Each 1,000 units lands on 16 patches.
  click_at(tab, places.under_spoon)
  expect numbers_in(tab, "#flavor") is [62, 124] | [63, 126]
}

test "the legend explains bare droplets and curds" {
  set_time_limit(120s)
  tab = open_kitchen()
  for (width, height) in [(1280, 800), (1280, 640), (320, 568)] {
    tab.resize(width, height)
    expect text(tab, ".legend li") == "Bare: no coat, so it rejoins | Curds: cooked yolk"
    expect not tab.overflows_horizontally(css(".magnifier"))
  }
}

test "what a patch needs follows from the droplets that it's shown to have" {
  set_time_limit(120s)
  tab = open_kitchen()
  tab.click("Whisk for me")
  pour_for(tab, "Thread", 8s)
  PatchTally { large, medium, small, fine, .. } = tally(tab)
  expect fine > small > 0
  expect text(tab, "#yolk small")
    .ends_with("needs {(8 * large + 4 * medium + 2 * small + fine + 4) / 5}")
  expect text(tab, "#water small")
    .ends_with("needs {(135 * large + 27 * medium + 6 * small + fine + 15) / 16}")
}

test "a gauge asks for what the droplets in view need, or says that it's asking for more to mend" {
  set_time_limit(120s)
  (buttons, time, verdict) = each(
    ("Stream,Whisk for me", 2s, "Holding"),
    ("Glug,Whisk for me", 7s, "Split for lack of water"),
    ("High,Thread,Whisk for me", 14s, "Split by heat"),
  )
  tab = open_kitchen()
  for button in buttons.split(',') { tab.click(button) }
  wait(time)
  PatchTally { pool, large, medium, small, fine } = tally(tab)
  expect text(tab, "#verdict") == verdict and pool > 5

  (extra, purpose) = if verdict == "Holding" { (0, "") } else { (pool, " to mend") }
  yolk = (8 * large + 4 * medium + 2 * small + fine + extra).ceil_div(5)
  water = (135 * large + 27 * medium + 6 * small + fine + 3 * extra).ceil_div(16)
  expect text(tab, "#yolk small").ends_with("needs {yolk}{purpose}")
  expect text(tab, "#water small").ends_with("needs {water}{purpose}")
}

test "a split patch shows its grease, and says why it split" {
  set_time_limit(120s)
  tab = open_kitchen()
  tab.click("Whisk for me")
  tab.click("Glug")
  wait(14s)
  expect text(tab, "#verdict") == "Split for lack of water" and tally(tab).pool > 400
  expect tab.count(css("#water.wrong")) == 1 and tab.count(css("#heat.wrong")) == 0
  expect lens_points(tab, is_grease) >= 9
}

test "a patch that's short of yolk to mend isn't said to have some to spare" {
  set_time_limit(120s)
  tab = open_kitchen()
  for button in ["Glug", "Whisk for me"] { tab.click(button) }
  wait(16s)
  expect tab.count(css("#yolk.wrong")) == 1 and lens_colors(tab).count(is_speck) > 0
  expect tab.has_text(css(".caption"), "specks of unused yolk")
  expect text(tab, "#yolk small").ends_with(" to mend")
}

test "the magnifier says how much yolk the grease has swallowed" {
  set_time_limit(120s)
  tab = open_kitchen()
  expect text(tab, "#lost") == "0 lost to grease, 0 to curds"
  for button in ["Glug", "Whisk for me"] { tab.click(button) }
  wait(16s)

  // It's about a unit for every 13 that have run out of the droplets.
  expect numbers_in(tab, "#lost") is [25..=37, 0]
}

test "whatever becomes of a patch's yolk, the magnifier's figures account for all of it" {
  set_time_limit(180s)

  // Whisking trades a few units between neighbors, and a still patch keeps just its own.
  (buttons, time, traded) =
    each(("High", 20s, 0), ("Stream,Whisk for me", 20s, 3), ("Glug,High,Whisk for me", 20s, 3))
  tab = open_kitchen()
  for button in buttons.split(',') { tab.click(button) }
  wait(time)
  fresh = numbers_in(tab, "#yolk small")[0]
  expect fresh < 100 and (fresh + numbers_in(tab, "#lost").sum() - 114).abs() <= traded
}

test "the lens shows the patch that was picked, and not its neighbors" {
  set_time_limit(120s)
  tab = open_kitchen()
  pour_for(tab, "Stream", 2s)
  click_at(tab, places.under_jug)
  wait(750ms)

  // Most of the points are grease, leaving aside one that a speck of yolk lies over.
  expect 2 * lens_points(tab, is_grease) > 16 - min(lens_points(tab, is_speck), 1)
  click_at(tab, Vector(690.0, 330.0))
  wait(250ms)
  expect lens_points(tab, is_water) >= 13
}

test "a finished sauce fills the lens with its share of the jug, as fine droplets" {
  set_time_limit(180s)
  tab = open_kitchen()
  for button in ["Water", "Stream", "Whisk for me"] { tab.click(button) }
  wait(35s)

  // The jug's 150,000 units come to about 475 for each of the 316 patches.
  expect tally(tab) is PatchTally { pool: 0, large: 0, medium: 0, small: 0, fine: 470..=480 }

  // With their coats they cover about 70% of the lens, and their pale middles about 45%.
  expect lens_points(tab, is_water) <= 8 and lens_points(tab, is_droplet) >= 2
}

// The colors at 200 points, which are spread evenly over the lens in a spiral.
fn lens_colors(tab: BrowserTab) -> List<TestColor> {
  radius = tab.bounding_box(css("#lens")).width / 2.0
  List.filled_by(200, i => {
    at = Vector.at_angle(F64(i) * 2.4) * ((F64(i) + 0.5) / 200.0).sqrt()
    tab.color_at(css("#lens"), radius * (1.0 + at.x), radius * (1.0 + at.y))
  })
}

fn is_speck(color: TestColor) -> Bool { (color.r, color.g, color.b) == (0xff, 0x9d, 0x2e) }
fn is_curd(color: TestColor) -> Bool { (color.r, color.g, color.b) == (0xf1, 0xe3, 0xbd) }
fn is_bare(color: TestColor) -> Bool { (color.r, color.g, color.b) == (0x96, 0x44, 0x0e) }
fn is_coated(color: TestColor) -> Bool { (color.r, color.g, color.b) == (0xff, 0xec, 0xa0) }

fn in_magnified_droplets(tab: BrowserTab) -> Int {
  PatchTally { large, medium, small, fine, .. } = tally(tab)
  27 * large + 9 * medium + 3 * small + fine
}

test "the lens shows spare yolk as specks, and curds in their place once it has scrambled" {
  set_time_limit(240s)
  tab = open_kitchen()

  // The lens has room for 400 units, so a point stands for two. A speck takes up a sixth of a unit,
  // so the patch's 114 come to about 9 points. A minute's heat makes 106 units of curds, or 53.
  at_first = lens_colors(tab)
  expect 4 <= at_first.count(is_speck) <= 14 and at_first.count(is_curd) == 0

  tab.click("High")
  wait(60s)
  scrambled = lens_colors(tab)
  expect scrambled.count(is_speck) <= 2 and 40 <= scrambled.count(is_curd) <= 65
}

test "the lens shows droplets bare when there's no yolk to coat them" {
  set_time_limit(240s)
  tab = open_kitchen()
  click_at(tab, Vector(468.0, 306.0))

  // Cook nearly all the yolk, and then cool the bowl and whisk it until it holds again.
  tab.click("High")
  wait(100s)
  for button in ["Off", "Water", "Water", "Water", "Whisk for me"] { tab.click(button) }
  wait(5s)

  // The first stroke tears droplets from a waiting pool, just before the patch splits.
  for button in ["Whisk for me", "Glug"] { tab.click(button) }
  wait(8s)
  tab.click("Whisk for me")
  wait(250ms)

  // The help stops the cooking, while the lens goes on settling behind it.
  tab.click("How it works")
  wait(1s)
  expect text(tab, "#verdict") == "Split for lack of yolk" and tab.count(css("#yolk.wrong")) == 1

  // With this much butter, it covers three quarters of the lens.
  butter = in_magnified_droplets(tab)
  expected = 150 * butter / (butter + tally(tab).pool)
  expect expected >= 6 and expected / 2 <= lens_colors(tab).count(is_bare) <= expected * 3 / 2
}

// Moves the magnifier, and lets the lens settle behind the help, which stops the cooking.
fn magnify(tab: BrowserTab, pixel: Vector) -> List<TestColor> {
  click_at(tab, pixel)
  tab.click("How it works")
  wait(2s)
  tab.press("escape")
  lens_colors(tab)
}

test "four seconds into a glug, the lens shows a split patch bare and a holding one coated" {
  set_time_limit(180s)
  tab = open_kitchen()
  for button in ["Glug", "Whisk for me"] { tab.click(button) }
  wait(4s)

  split = magnify(tab, Vector(360.0, 290.0))
  expect text(tab, "#verdict") == "Split for lack of water" and in_magnified_droplets(tab) > 100
  expect split.count(is_bare) > 20 and split.count(is_coated) == 0

  holding = magnify(tab, Vector(650.0, 330.0))
  expect text(tab, "#verdict") == "Holding"
  expect holding.count(is_bare) == 0 and holding.count(is_coated) > 20
}

test "a finished sauce that's split by heat is shown bare" {
  set_time_limit(240s)
  tab = finished_sauce()
  tab.click("High")
  wait(7s)
  edge = magnify(tab, Vector(750.0, 310.0))
  expect text(tab, "#verdict") == "Split by heat"
  expect edge.count(is_bare) > 20 and edge.count(is_coated) == 0
}

test "the figures and the lens both change at the very edge of a fresh yolk" {
  set_time_limit(180s)
  tab = open_kitchen()

  // Its 18,000 units land on 16 patches, and stay there until they're whisked.
  tab.press("e")
  for _ in 0..5 { tab.press("up") }
  for _ in 0..2 { tab.press("right") }
  for (key, yolk) in [("right", 114), ("right", 1239), ("down", 114)] {
    tab.press(key)
    wait(2s)
    expect text(tab, "#yolk small") == "has {yolk}, needs 0"
    expect (lens_colors(tab).count(is_speck) > 18) == (yolk > 114)
  }
}

const all = Portion { share: 2.0 }

// These droplets have a surface of 100 and a thirst of 354.
const just_enough = Mixture { droplets: Droplets { large: 2, fine: 84 }, yolk: 20, water: 23 }

test "a mixture holds right up to each limit, and not past it" {
  expect Mixture { ..just_enough, warmth: 71.9 }.trouble() is none
  expect Mixture { ..just_enough, warmth: 72.0 }.trouble() == :too_hot
  expect Mixture { ..just_enough, yolk: 19 }.trouble() == :too_little_yolk
  expect Mixture { ..just_enough, water: 22 }.trouble() == :too_little_water
}

test "a pool that hasn't been whisked in is no trouble, however deep" {
  expect Mixture { ..just_enough, pool: 50_000 }.trouble() is none
}

test "whisking turns a pool into fine droplets, if there's yolk to coat them" {
  var rich = Mixture { pool: 200, yolk: 100 }
  var poor = Mixture { pool: 200, yolk: 20 }
  for _ in 0..10 {
    rich.whisk(all)
    poor.whisk(all)
  }

  expect (rich.droplets, rich.pool) == (Droplets { fine: 200 }, 0)
  expect poor.pool == 0 and poor.droplets.fine < 10
}

test "droplets that run into the pool take yolk with them" {
  var mixture = just_enough
  mixture.weep(all)
  expect (mixture.pool, mixture.yolk, mixture.spent_yolk) == (54, 16, 4)
}

test "yolk scrambles only when it's too hot" {
  var mixture = Mixture { yolk: 40, warmth: 71.0 }
  mixture.scramble(Portion { share: 0.25 })
  expect mixture.curds == 0
  mixture.warmth = 72.0
  mixture.scramble(Portion { share: 0.25 })
  expect (mixture.yolk, mixture.curds) == (30, 10)
}

test "cold water cools a mixture in proportion" {
  var mixture = Mixture { yolk: 30, warmth: 60.0 }
  mixture.add(:water, 10, 20.0)
  expect mixture == Mixture { yolk: 30, water: 10, warmth: 50.0 }
}

test "blending by a half makes two mixtures the same" {
  var a = Mixture { droplets: Droplets { large: 2, small: 8 }, pool: 10, curds: 2, warmth: 40.0 }
  var b = Mixture { droplets: Droplets { medium: 4, fine: 6 }, yolk: 12, spent_yolk: 4, water: 14 }
  blend(edit a, edit b, Portion { share: 0.5 })
  droplets = Droplets { large: 1, medium: 2, small: 4, fine: 3 }
  expect a
    == Mixture { droplets, pool: 5, yolk: 6, spent_yolk: 2, curds: 1, water: 7, warmth: 45.0 }
  expect a == b
}

test "fresh yolk is removed before any that's spoiled" {
  var contents = Mixture { yolk: 10, curds: 5, spent_yolk: 5 }
  for (units, left) in [(8, (2, 5, 5)), (4, (0, 3, 5)), (7, (0, 0, 1))] {
    contents.remove(:yolk, units)
    expect (contents.yolk, contents.curds, contents.spent_yolk) == left
  }
}

const all = Portion { share: 2.0 }

test "each droplet breaks into three of the next size, one size at a time" {
  var droplets = Droplets { large: 2, medium: 1, small: 4, fine: 5 }
  droplets.break_up(all, 1000)
  expect droplets == Droplets { large: 0, medium: 6, small: 3, fine: 17 }
}

test "droplets stop breaking at the surface that they're allowed" {
  var droplets = Droplets { large: 5 }
  droplets.break_up(all, 49)
  expect droplets == Droplets { large: 3, medium: 6 }
}

test "droplets rejoin in threes, and large ones run out" {
  var droplets = Droplets { large: 2, medium: 7, fine: 9 }
  expect droplets.rejoin(all) == 54
  expect droplets == Droplets { large: 2, medium: 1, small: 3 }
}

test "in the end every droplet runs out" {
  var droplets = Droplets { medium: 2, small: 1, fine: 100 }
  var grease = 0
  for _ in 0..6 { grease += droplets.rejoin(all) }
  expect (droplets, grease) == (Droplets {}, 121)
}

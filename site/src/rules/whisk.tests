fn held_at(hand: Vector) -> Whisk {
  var whisk = Whisk {}
  for _ in 0..60 { whisk.follow(hand, 0.016) }
  whisk
}

test "the whisk comes to rest at the hand, and then beats nothing" {
  whisk = held_at(Vector(-0.5, 0.2))
  expect (whisk.position - Vector(-0.5, 0.2)).length() < 0.01
  expect whisk.is_dipped and whisk.agitation(whisk.position) == 0.0
}

test "the whisk stays inside the bowl" {
  expect held_at(Vector(30.0, 0.0)).position.x.is_near(range, 0.01)
}

test "a moving whisk beats the sauce that's near it, until it's lifted" {
  var whisk = held_at(Vector(-0.5, 0.0))
  whisk.follow(Vector(-0.5, 0.2), 0.016)
  expect whisk.agitation(Vector(-0.5, 0.0)) > 1.0
  expect whisk.agitation(Vector(0.5, 0.0)) == 0.0
  expect whisk.current(whisk.position).y > 1.0

  whisk.follow(none, 0.016)
  expect not whisk.is_dipped and whisk.effort() == 0.0
}

test "a frame that takes no time moves nothing" {
  var whisk = Whisk {}
  whisk.follow(Vector(-0.5, 0.0), 0.0)
  expect whisk == Whisk {}
}

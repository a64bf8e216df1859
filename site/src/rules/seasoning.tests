test amount_for {
  0, 1          => :too_little
  1000, 49_999  => :too_much
  1000, 50_000  => :right
  1000, 100_000 => :right
  1000, 100_001 => :too_little
  3000, 149_999 => :too_much
  3000, 150_000 => :right
  6000, 300_000 => :right
}

// A total of 1,000 has a mean of about 3.16, and one of 1,264 a mean of just 4.
test is_far_from_mean {
  0, 0    => false
  1, 1000 => true
  2, 1000 => false
  6, 1000 => false
  7, 1000 => true
  2, 1264 => false
  8, 1264 => false
  2, 1265 => true
  8, 1263 => true
}

test "each is judged by itself, from the first unit of butter, and pools count" {
  var bowl = Bowl()
  bowl.add(:pinch)
  expect Standing.of(:lemon, bowl) == Standing { amount: :unjudged }
  expect Standing.of(:salt, bowl) == Standing { amount: :unjudged }
  bowl.pour(1)
  expect Standing.of(:lemon, bowl) == Standing { amount: :too_little }
  expect Standing.of(:salt, bowl) == Standing { amount: :too_much, is_uneven: true }
  bowl.pour(49_999)
  expect Standing.of(:salt, bowl) == Standing { amount: :right, is_uneven: true }
}

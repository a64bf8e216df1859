import ./helpers { finished }

test "a finished sauce is done right under 10 g of butter, and not under a unit more" {
  var sauce = finished().bowl
  sauce.melt(10_001)
  sauce.pour(10_000 - Summary.of(sauce).in_pools)
  expect Serving.of(sauce).taste() == :perfect
  sauce.pour(1)
  expect Serving.of(sauce).taste() == :buttery
}

test "pools change no verdict but done right" (serving: Serving) {
  without = Serving { ..serving, is_pooling: false }.taste()
  expect without != :buttery
  expect Serving { ..serving, is_pooling: true }.taste()
    == (if without == :perfect { :buttery } else { without })
}

test "on the flame, a finished sauce is on the turn from its first split, until it scrambles" {
  var now = finished(), verdicts: List<Taste> = [:perfect]
  now.flame = :high
  for _ in 0..30 * 30 {
    now.advance(:away, 1.0 / 30.0)
    taste = Serving.of(now.bowl).taste()
    expect (taste == :perfect) == (Summary.of(now.bowl).split == 0)
    if verdicts.last() != taste { verdicts.push(taste) }
  }

  expect verdicts == [:perfect, :splitting, :scrambled]
}

test "a turn needs a swing of a fifth before it and after it" {
  expect turns([100, 120, 100]) == [1]
  expect turns([120, 100, 120]) == [1]
  expect turns([100, 119, 100, 119, 100]) == []
  expect turns([110, 120, 100]) == []
  expect turns([100, 120, 110]) == []
}

test "a turn is at the extreme, whatever wobbles are around it" {
  expect turns([50, 90, 85, 100, 100, 95, 60, 65, 40, 45, 70]) == [3, 8]
}

test "a trend, a flat line and an empty curve have no turns" {
  expect turns([80, 40, 20, 10]) == [] and turns([0, 0, 0]) == [] and turns([]) == []
}

test "the widest swings are found" { expect turns([0, Int.max_value(), 0, 1]) == [1, 2] }

test "an oscillation takes four turns, and a long calm ends it" {
  burst: List<Money> = [10, 20, 10, 20, 10, 20]
  expect find(burst[..5], 10) == []
  expect find(burst, 10) == [Oscillation { turns: [1, 2, 3, 4] }]

  twice = burst + List.filled(10, Money(20)) + burst
  expect find(twice, 10).map(each => (each.start(), each.end())) == [(1, 5), (16, 20)]
  expect find(twice, 11).size == 1
}

test "steadying keeps the trend, and the bids outside the oscillation" {
  bids = List.filled_by(100, now => Money(100 + now + if now / 5 % 2 == 0 { 0 } else { 80 }))
  steady = steadied(bids, find(bids, 10))
  expect steady[..5] == bids[..5]
  expect steady[30] == 169 and steady[60] == 199
  expect find(steady, 10) == []
}

test "late clicks take what's left, and the rest is written off" {
  var account = Account(100)
  account.charge(60, 9)
  expect account.remaining() == 40 and account.written_off == 0

  account.charge(60, 10)
  account.charge(60, after_midnight)
  expect account.spent == 100 and account.written_off == 80
  expect account.spent_by_period[9..11] == [60, 40]
  expect account.spent_by_period[after_midnight] == 0
}

test "the largest prices are counted exactly" {
  most = Int.max_value()
  var account = Account(most)
  for _ in 0..3 { account.charge(most, 0) }
  expect account.spent == most and account.written_off == i128(most) * 2
}

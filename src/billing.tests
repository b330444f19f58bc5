test "a click is charged when its delay is over, even if a later one overtakes it" {
  var billing = Billing(100)
  billing.add_click(30, 58, 3)
  billing.add_click(20, 59, 0)
  for (minute, spent) in [(58, 0), (59, 20), (60, 20), (61, 50), (62, 50)] {
    billing.end_minute(minute)
    expect billing.account.spent == spent
  }

  expect billing.account.spent_by_period[..2] == [20, 30]
}

test "clicks after midnight are charged, but only up to the budget" {
  var billing = Billing(100)
  billing.add_click(70, 1439, 1)
  billing.add_click(70, 1439, 1_000_000)
  billing.end_minute(1439)
  expect billing.account.spent == 0

  billing.end_day()
  expect billing.account.spent_by_period[after_midnight] == 100
  expect billing.account.written_off == 40
}

import ./testing/pacers { bids_after, pacer_with, quarter_steps }
import ./testing/samples

test "a fixed bid stays where it opened" { expect bids_after(:fixed, [0, 5000]) == [50, 50] }

test "a step goes up when behind and down when ahead, however far" {
  expect bids_after(quarter_steps, [100, 99, 0, 5000]) == [50, 62, 78, 62]
}

test "a proportional correction grows with the miss" {
  rule = Rule.proportional(Proportional { gain: 0.5 })
  expect [0, 50, 100, 200, 300].map(charge => bids_after(rule, [charge])[0]) == [82, 64, 50, 30, 18]
}

test "damping only answers a change of pace" {
  expect bids_after(:proportional(Proportional { gain: 0, damping: 0.5 }), [0, 0]) == [82, 82]
}

test "corrections of less than a unit add up" {
  expect bids_after(:step(Step { size: 0.008 }), [0, 0, 0]) == [50, 50, 51]
}

test "a bid stays between half the reserve and its maximum" {
  rule = Rule.proportional(Proportional { gain: 1_000_000 })
  expect bids_after(rule, [0, 5000, 0]) == [200, 5, 200]
}

test "a bid only changes at a check" {
  var pacer = pacer_with(quarter_steps)
  for minute in 0..20 {
    pacer.advance(minute, 14_400)
    expect pacer.bid == if minute < 10 { 50 } else { 62 }
  }
}

test "a step holds only when exactly on plan, however large the budget" {
  planned = each(100, 1_000_000_000_000_001, 10_000_000_000_000_000)
  shoes = samples.campaign("shoes", 144 * planned, "runners", 0.8)
  town = samples.world([samples.audience("runners", 60)], [shoes])
  controller = Controller { name: "tried", rule: quarter_steps, plan: each(controller.Plan.all) }
  bids = [planned - 1, planned, planned + 1].map(charged => {
    var pacer = samples.pacer(controller, shoes, town)
    pacer.advance(10, shoes.budget - charged)
    pacer.bid
  })

  expect bids == [62, 50, 40]
}

test "a proportional controller that's on plan keeps every digit of a large bid" {
  large = 100_000_000_000_000_001
  shoes = Campaign {
    ..samples.campaign("shoes", 14_400, "runners", 0.8),
    opening_bid: large,
    max_bid: 2 * large,
  }

  controller = Controller { name: "tried", rule: :proportional(Proportional { gain: 0.5 }) }
  var pacer =
    samples.pacer(controller, shoes, samples.world([samples.audience("runners", 60)], [shoes]))
  pacer.advance(10, 14_300)
  expect pacer.bid == large
}

test "a proportional controller that's on plan holds its bid, with a large budget and audience" {
  planned = each(1_000_000_001..1_000_000_041)
  shoes = samples.campaign("shoes", 144 * planned, "runners", 0.8)
  town = samples.world([samples.audience("runners", 6001)], [shoes])
  controller = Controller { name: "tried", rule: :proportional(Proportional { gain: 1 }) }
  var pacer = samples.pacer(controller, shoes, town)
  pacer.advance(10, shoes.budget - planned)
  expect pacer.bid == 50
}

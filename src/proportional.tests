import ./controller { Controller, Rule }
import ./testing/pacers { bids_after }
import ./testing/samples
import ./world { Campaign }

test "a proportional correction grows with the miss" {
  rule = Rule.proportional(Proportional { gain: 0.5 })
  expect [0, 50, 100, 200, 300].map(charge => bids_after(rule, [charge])[0]) == [82, 64, 50, 30, 18]
}

test "damping only answers a change of pace" {
  expect bids_after(:proportional(Proportional { gain: 0, damping: 0.5 }), [0, 0]) == [82, 82]
}

test "a bid stays between half the reserve and its maximum" {
  rule = Rule.proportional(Proportional { gain: 1_000_000 })
  expect bids_after(rule, [0, 5000, 0]) == [200, 5, 200]
}

test "a proportional controller that's on plan keeps every digit of a large bid" {
  large = 100_000_000_000_000_001
  shoes = Campaign {
    ..samples.campaign("shoes", 14_400, "runners", 0.8),
    opening_bid: large,
    max_bid: 2 * large,
  }

  controller = Controller { name: "tried", rule: :proportional(Proportional { gain: 0.5 }) }
  var pacer =
    samples.pacer(controller, shoes, samples.world([samples.audience("runners", 60)], [shoes]))
  pacer.advance(10, 14_300)
  expect pacer.bid == large
}

test "a proportional controller that's on plan holds its bid, with a large budget and audience" {
  planned = each(1_000_000_001..1_000_000_041)
  shoes = samples.campaign("shoes", 144 * planned, "runners", 0.8)
  town = samples.world([samples.audience("runners", 6001)], [shoes])
  controller = Controller { name: "tried", rule: :proportional(Proportional { gain: 1 }) }
  var pacer = samples.pacer(controller, shoes, town)
  pacer.advance(10, shoes.budget - planned)
  expect pacer.bid == 50
}

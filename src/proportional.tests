import server/scenarios
import ./controller { Controller, Rule }
import ./testing/command { printed }
import ./testing/pacers { bids_after }
import ./testing/reports { rows }
import ./testing/samples
import ./testing/sources { Source, market }
import ./world { Campaign }

test "a proportional correction grows with the miss" {
  rule = Rule.proportional(Proportional { gain: 0.5 })
  expect [0, 50, 100, 200, 300].map(charge => bids_after(rule, [charge])[0]) == [82, 64, 50, 30, 18]
}

test "damping only answers a change of pace" {
  expect bids_after(:proportional(Proportional { gain: 0, damping: 0.5 }), [0, 0]) == [82, 82]
}

test "a bid stays between half the reserve and its maximum" {
  rule = Rule.proportional(Proportional { gain: 1_000_000 })
  expect bids_after(rule, [0, 5000, 0]) == [200, 5, 200]
}

test "a proportional controller that's on plan keeps every digit of a large bid" {
  large = 100_000_000_000_000_001
  shoes = Campaign {
    ..samples.campaign("shoes", 14_400, "runners", 0.8),
    opening_bid: large,
    max_bid: 2 * large,
  }

  controller = Controller { name: "tried", rule: :proportional(Proportional { gain: 0.5 }) }
  var pacer =
    samples.pacer(controller, shoes, samples.world([samples.audience("runners", 60)], [shoes]))
  pacer.advance(10, 14_300)
  expect pacer.bid == large
}

test "a proportional controller that's on plan holds its bid, with a large budget and audience" {
  planned = each(1_000_000_001..1_000_000_041)
  shoes = samples.campaign("shoes", 144 * planned, "runners", 0.8)
  town = samples.world([samples.audience("runners", 6001)], [shoes])
  controller = Controller { name: "tried", rule: :proportional(Proportional { gain: 1 }) }
  var pacer = samples.pacer(controller, shoes, town)
  pacer.advance(10, shoes.budget - planned)
  expect pacer.bid == 50
}

test "on a whole day, a high gain sets rivals chasing, and a low one with damping doesn't"
    with scenarios {
  source = Source {
    ..market,
    audiences: market.audiences[..1],
    campaigns: market.campaigns[..2],
    controllers: [
      `{"name": "eager", "rule": {"type": "proportional", "gain": 0.2}}`,
      `{"name": "damped", "rule": {"type": "proportional", "gain": 0.03, "damping": 0.05},`
        + `"every_minutes": 15, "plan": "even"}`,
    ],
  }

  lines = rows(printed(source, "--seed 5"))
  expect lines[4..6] == [
    "eager 210,000 100.0% 1,611 0 0.771 0.770 100.0% 28.6% 1",
    "damped 209,740 99.9% 0 0 0.808 0.817 58.0% 2.6% 0",
  ]

  heading = lines.find("Oscillating") else panic("eager's bids oscillate")
  expect lines[heading + 1..heading + 8] == [
    "shoes: 00:30-23:10 (24 turns)",
    "watches: 00:20-23:00 (25 turns)",
    "Chasing one another",
    "shoes and watches: 00:30-23:00",
    "Top two in 19,375 auctions. Of their 20,200 ads, 28.6% pushed a better one aside.",
    "With watches held steady, shoes bids 24.7% differently, and swings by 24.0% instead of 20.8%.",
    "With shoes held steady, watches bids 56.3% differently, and swings by 32.4% instead of 30.6%.",
  ]

  expect lines.last() == "No bids oscillate."
}

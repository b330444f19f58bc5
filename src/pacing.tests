import ./testing/samples
import ./units { Price }

const quarter_steps = Rule.step(Step { size: 0.25 })

// On an even plan this budget allows 100 for every ten minutes. Its audience only comes after noon.
fn pacer_with(rule: Rule, plan: Plan = :even) -> Pacer {
  var runners = samples.audience("runners", 60)
  for hour in 0..12 { runners.hourly_visitors[hour] = 0 }
  var shoes = samples.campaign("shoes", 14_400, "runners", 0.8)
  shoes.relevance["cooks"] = 0.1
  town = samples.world([runners, samples.audience("cooks", 60)], [shoes])
  samples.pacer(Controller { name: "tried", rule, plan }, shoes, town)
}

// The bid after each ten minutes, if these amounts are charged in them.
fn bids_after(rule: Rule, charges: [Money]) -> List<Money> {
  var pacer = pacer_with(rule), remaining = 14_400, bids = List<Money>()
  for at, charge in charges {
    remaining -= charge
    pacer.advance((at + 1) * 10, remaining)
    bids.push(pacer.bid)
  }

  bids
}

test "a fixed bid stays where it opened" { expect bids_after(:fixed, [0, 5000]) == [50, 50] }

test "a step goes up when behind and down when ahead, however far" {
  expect bids_after(quarter_steps, [100, 99, 0, 5000]) == [50, 62, 78, 62]
}

test "a proportional correction grows with the miss" {
  rule = Rule.proportional(Proportional { gain: 0.5 })
  expect [0, 50, 100, 200, 300].map(charge => bids_after(rule, [charge])[0]) == [82, 64, 50, 30, 18]
}

test "damping only answers a change of pace" {
  expect bids_after(:proportional(Proportional { gain: 0, damping: 0.5 }), [0, 0]) == [82, 82]
}

test "corrections of less than a unit add up" {
  expect bids_after(:step(Step { size: 0.008 }), [0, 0, 0]) == [50, 50, 51]
}

test "a bid stays between half the reserve and its maximum" {
  rule = Rule.proportional(Proportional { gain: 1_000_000 })
  expect bids_after(rule, [0, 5000, 0]) == [200, 5, 200]
}

test "a bid only changes at a check" {
  var pacer = pacer_with(quarter_steps)
  for minute in 0..20 {
    pacer.advance(minute, 14_400)
    expect pacer.bid == if minute < 10 { 50 } else { 62 }
  }
}

test "a traffic plan saves the money for the hours when the ad can be shown" {
  var pacer = pacer_with(quarter_steps, :traffic)
  for minute in 0..=720 { pacer.advance(minute, 14_400) }
  pacer.advance(730, 14_200)
  expect pacer.bid == 50
  pacer.advance(740, 14_001)
  expect pacer.bid == 62
}

test "a step holds only when exactly on plan, however large the budget" {
  planned = each(100, 1_000_000_000_000_001, 10_000_000_000_000_000)
  shoes = samples.campaign("shoes", 144 * planned, "runners", 0.8)
  town = samples.world([samples.audience("runners", 60)], [shoes])
  controller = Controller { name: "tried", rule: quarter_steps, plan: each(Plan.all) }
  bids = [planned - 1, planned, planned + 1].map(charged => {
    var pacer = samples.pacer(controller, shoes, town)
    pacer.advance(10, shoes.budget - charged)
    pacer.bid
  })

  expect bids == [62, 50, 40]
}

test "a traffic plan counts an audience only if the ad can reach the floor for some of it" {
  shoes = samples.campaign("shoes", 14_400, "runners", 0.2)
  bids = [Fraction(0.0999), Fraction(0.1)].map(spread => {
    town = samples.world([samples.audience("runners", 60, spread)], [shoes])
    var pacer = samples.pacer(Controller { name: "tried", rule: quarter_steps }, shoes, town)
    pacer.advance(10, shoes.budget)
    pacer.bid
  })

  expect bids == [50, 62]
}

fn share_with(
  relevance: Fraction,
  spread: Fraction,
  max_bid: Price,
  boost: Fraction = 0,
  floor: Fraction = 0.3,
) -> Fraction {
  shoes = Campaign {
    ..samples.campaign("shoes", 1, "runners", relevance, boost),
    opening_bid: 1,
    max_bid,
  }

  terms = Terms { relevance_floor: floor, reserve_price: 10 }
  reachable_share(shoes, samples.audience("runners", 60, spread), terms)
}

test "a share is rounded down, and equalling the floor or the reserve is enough" {
  expect share_with(0.15, 0.15, 150) == 0.0003 and share_with(0.1499, 0.15, 150) == 0
  expect share_with(0.5, 0, 20) == 1 and share_with(0.4999, 0, 20) == 0
  expect share_with(0.5, 0.0001, 20) == 0.6666
  expect share_with(0, 1, Int.max_value()) == 0.35
}

test "a relevance above 1 counts as 1" {
  expect share_with(1, 0.0001, 10) == 0.6666 and share_with(1, 1, 9) == 0
}

test "a boost adds to a share where the reserve is in the way, but not the floor" {
  expect share_with(0.4, 0.1, 20) == 0.0004 and share_with(0.4, 0.1, 20, boost: 0.15) == 0.7501
  expect share_with(0.4, 0, 20, boost: 0.1) == 1 and share_with(0.4, 0, 20, boost: 0.0999) == 0
  expect share_with(0.15, 0.15, 150, boost: 1) == 0.0003
    and share_with(0.2999, 0, 150, boost: 1) == 0
  expect share_with(1, 0, 9, boost: 1) == 0
}

test "with no floor, a relevance below 0 counts as 0 before it's boosted" {
  expect share_with(0, 1, 20, boost: 0.5, floor: 0) == 1
  expect share_with(0, 1, 20, boost: 0.4999, floor: 0) == 0.4999
}

test "a traffic plan adds up the campaign's audiences, hour by hour" {
  var shoes = samples.campaign("shoes", 15_000, "runners", 0.8), owls = samples.audience("owls", 0)
  shoes.relevance["owls"] = 0.8
  owls.hourly_visitors[0] = 60
  town =
    samples.world([samples.audience("runners", 60), owls, samples.audience("cooks", 600)], [shoes])

  // 20 of its 1,500 visitors come in the first ten minutes.
  bids = [199, 200, 201].map(charged => {
    var pacer = samples.pacer(Controller { name: "tried", rule: quarter_steps }, shoes, town)
    pacer.advance(10, shoes.budget - charged)
    pacer.bid
  })

  expect bids == [62, 50, 40]
}

test "a proportional controller that's on plan keeps every digit of a large bid" {
  large = 100_000_000_000_000_001
  shoes = Campaign {
    ..samples.campaign("shoes", 14_400, "runners", 0.8),
    opening_bid: large,
    max_bid: 2 * large,
  }

  controller = Controller { name: "tried", rule: :proportional(Proportional { gain: 0.5 }) }
  var pacer =
    samples.pacer(controller, shoes, samples.world([samples.audience("runners", 60)], [shoes]))
  pacer.advance(10, 14_300)
  expect pacer.bid == large
}

test "a proportional controller that's on plan holds its bid, with a large budget and audience" {
  planned = each(1_000_000_001..1_000_000_041)
  shoes = samples.campaign("shoes", 144 * planned, "runners", 0.8)
  town = samples.world([samples.audience("runners", 6001)], [shoes])
  controller = Controller { name: "tried", rule: :proportional(Proportional { gain: 1 }) }
  var pacer = samples.pacer(controller, shoes, town)
  pacer.advance(10, shoes.budget - planned)
  expect pacer.bid == 50
}

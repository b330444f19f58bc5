import ./controller { Controller }
import ./testing/pacers { pacer_with, quarter_steps }
import ./testing/reports { rehearsed_rows }
import ./testing/samples { audience_between, stepper }
import ./units { Price }

fn share_with(
  relevance: Fraction,
  spread: Fraction,
  max_bid: Price,
  boost: Fraction = 0,
  floor: Fraction = 0.3,
) -> Fraction {
  shoes = Campaign {
    ..samples.campaign("shoes", 1, "runners", relevance, boost),
    opening_bid: 1,
    max_bid,
  }

  terms = Terms { relevance_floor: floor, reserve_price: 10 }
  reachable_share(shoes, samples.audience("runners", 60, spread), terms)
}

test "a share is rounded down, and equalling the floor or the reserve is enough" {
  expect share_with(0.15, 0.15, 150) == 0.0003 and share_with(0.1499, 0.15, 150) == 0
  expect share_with(0.5, 0, 20) == 1 and share_with(0.4999, 0, 20) == 0
  expect share_with(0.5, 0.0001, 20) == 0.6666
  expect share_with(0, 1, Int.max_value()) == 0.35
}

test "a relevance above 1 counts as 1" {
  expect share_with(1, 0.0001, 10) == 0.6666 and share_with(1, 1, 9) == 0
}

test "a boost adds to a share where the reserve is in the way, but not the floor" {
  expect share_with(0.4, 0.1, 20) == 0.0004 and share_with(0.4, 0.1, 20, boost: 0.15) == 0.7501
  expect share_with(0.4, 0, 20, boost: 0.1) == 1 and share_with(0.4, 0, 20, boost: 0.0999) == 0
  expect share_with(0.15, 0.15, 150, boost: 1) == 0.0003
    and share_with(0.2999, 0, 150, boost: 1) == 0
  expect share_with(1, 0, 9, boost: 1) == 0
}

test "with no floor, a relevance below 0 counts as 0 before it's boosted" {
  expect share_with(0, 1, 20, boost: 0.5, floor: 0) == 1
  expect share_with(0, 1, 20, boost: 0.4999, floor: 0) == 0.4999
}

test "a traffic plan saves the money for the hours when the ad can be shown" {
  var pacer = pacer_with(quarter_steps, :traffic)
  for minute in 0..=720 { pacer.advance(minute, 14_400) }
  pacer.advance(730, 14_200)
  expect pacer.bid == 50
  pacer.advance(740, 14_001)
  expect pacer.bid == 62
}

test "a traffic plan counts an audience only if the ad can reach the floor for some of it" {
  shoes = samples.campaign("shoes", 14_400, "runners", 0.2)
  bids = [Fraction(0.0999), Fraction(0.1)].map(spread => {
    town = samples.world([samples.audience("runners", 60, spread)], [shoes])
    var pacer = samples.pacer(Controller { name: "tried", rule: quarter_steps }, shoes, town)
    pacer.advance(10, shoes.budget)
    pacer.bid
  })

  expect bids == [50, 62]
}

test "a traffic plan adds up the campaign's audiences, hour by hour" {
  var shoes = samples.campaign("shoes", 15_000, "runners", 0.8), owls = samples.audience("owls", 0)
  shoes.relevance["owls"] = 0.8
  owls.hourly_visitors[0] = 60
  town =
    samples.world([samples.audience("runners", 60), owls, samples.audience("cooks", 600)], [shoes])

  // 20 of its 1,500 visitors come in the first ten minutes.
  bids = [199, 200, 201].map(charged => {
    var pacer = samples.pacer(Controller { name: "tried", rule: quarter_steps }, shoes, town)
    pacer.advance(10, shoes.budget - charged)
    pacer.bid
  })

  expect bids == [62, 50, 40]
}

// Shoes suits the runners, who mostly come by day. Far more viewers come in the evening.
fn shoes_with_viewers(relevance: Fraction, spread: Fraction, max_bid: Price) -> List<Text> {
  var runners = audience_between("runners", 6, 18, 600, 0.15)
  for hour in 18..24 { runners.hourly_visitors[hour] = 60 }
  var shoes = Campaign {
    ..samples.campaign("shoes", 30_000, "runners", 0.8),
    opening_bid: 20,
    max_bid,
  }

  shoes.relevance["viewers"] = relevance
  viewers = audience_between("viewers", 18, 24, 6000, spread)
  rehearsed_rows(
    samples.world([runners, viewers], [shoes], click_rate: 0.5, delay: 10),
    stepper(0.1),
  )
}

test "a campaign doesn't save for an audience in which it hardly ever reaches the floor" {
  expect shoes_with_viewers(0.15, 0.15, 150)
    .has("shoes 30,000 30,000 47 overnight 5,754 2,376 0.823 0")
}

test "a campaign doesn't save for an audience in which its maximum bid can't reach the reserve" {
  expect shoes_with_viewers(0.3, 0, 33).has("shoes 30,000 30,000 47 overnight 5,754 2,376 0.823 0")
}

test "a campaign saves for the part of an audience in which it reaches both" {
  expect shoes_with_viewers(0.25, 0.15, 30).has("shoes 30,000 29,857 0 - 5,776 1,859 0.644 0")
}

test "a traffic plan stops relevances at 1, and holds the bid of an ad that can't be shown" {
  var campaigns: List<Campaign> = [
    Campaign { ..samples.campaign("shoes", 12_000, "early", 0.9), opening_bid: 20, max_bid: 20 },
    Campaign { ..samples.campaign("pans", 12_000, "early", 0.9), opening_bid: 10, max_bid: 19 },
    Campaign { ..samples.campaign("loans", 30_000, "early", 0.45), opening_bid: 40, max_bid: 40 },
  ]
  campaigns[0].relevance["late"] = 0.95
  campaigns[2].relevance["late"] = 0.5
  var town = samples.world(
    [audience_between("early", 0, 12, 300, 0.3), audience_between("late", 12, 24, 300, 0.1)],
    campaigns,
    click_rate: 0.5,
    delay: 10,
  )
  town.auction.reserve_price = 20

  by_traffic = rehearsed_rows(town, stepper(0.1))
  expect by_traffic.has("shoes 12,000 9,820 0 - 931 491 1.000 0")
  expect by_traffic.has("loans 30,000 28,806 0 - 2,815 841 0.591 1")
  expect by_traffic.has("pans {"█".repeat(72)} 10")

  evenly = rehearsed_rows(town, Controller { ..stepper(0.1), plan: :even })
  expect evenly.has("shoes 12,000 9,360 0 - 885 468 1.000 0")
  expect evenly.has("loans 30,000 28,974 0 - 2,856 847 0.592 1")
  expect evenly.has("pans ▄▅▆▇{"█".repeat(68)} 19")
}

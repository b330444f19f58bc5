import ./controller { Controller, Proportional, Rule }
import ./testing/samples
import ./world { Campaign }

fn always_bids(bid: Money) -> Bidder { :scripted(List.filled(1440, bid)) }

// One visitor a minute, who clicks any perfectly relevant ad 20 minutes later.
fn town(take campaigns: List<Campaign>) -> World {
  samples.world([samples.audience("runners", 60)], campaigns)
}

test "an unpaced campaign runs out, and its late clicks are written off" {
  shoes =
    play(town([samples.campaign("shoes", 95, "runners", 1)]), 1, [always_bids(50)]).campaigns[0]

  // The tenth click, which it can only half pay for, is charged at the end of minute 29.
  expect shoes.ran_out_at == 30 and shoes.billing.clicks == 30
  expect shoes.billing.account.spent == 95 and shoes.billing.account.written_off == 205
}

test "a controller makes the money last" {
  world = town([samples.campaign("shoes", 5000, "runners", 1)])
  controller = Controller { name: "gentle", rule: :proportional(Proportional { gain: 0.1 }) }
  shoes =
    play(world, 1, [:paced(samples.pacer(controller, world.campaigns[0], world))]).campaigns[0]
  expect (shoes.ran_out_at else 1439) > 22 * 60 and shoes.billing.account.spent > 4750
  expect play(world, 1, [always_bids(50)]).campaigns[0].ran_out_at == 520
}

test "a slot stays empty if the only ads are below the floor or have no budget" {
  world = town([
    samples.campaign("spam", 9999, "runners", 0.29),
    samples.campaign("broke", 0, "runners", 1),
  ])
  day = play(world, 1, [always_bids(Int.max_value()), always_bids(50)])
  expect day.hours.all(hour => hour.visitors == 60 and hour.shown.ads == 0)
}

test "an ad is pushed aside when changed bids give its slot to a poorer match" {
  var world = town([
    samples.campaign("shoes", 1_000_000, "runners", 0.9),
    samples.campaign("loans", 1_000_000, "runners", 0.4),
  ])
  pushed = play(world, 1, [always_bids(50), always_bids(200)])
  expect pushed.campaigns[1].shown.pushed_aside == 1440
  expect pushed.hours[5].shown.pushed_aside == 60
    and pushed.hours[5].shown.average_relevance() == 0.4

  world.campaigns[1].opening_bid = 200
  expect play(world, 1, [always_bids(50), always_bids(200)]).campaigns[1].shown.pushed_aside == 0
}

test "pushing aside goes by true relevances, and the auction at the opening bids has the boosts" {
  var world = town([
    samples.campaign("shoes", 1_000_000, "runners", 0.7),
    samples.campaign("socks", 1_000_000, "runners", 0.5, boost: 0.25),
  ])

  // With its boost, socks would have won at the opening bids, and it's the less relevant.
  expect play(world, 1, [always_bids(50), always_bids(60)]).campaigns[1].shown
    == Tally { ads: 1440, relevance_units: 1440 * 5000, pushed_aside: 0 }
  expect play(world, 1, [always_bids(60), always_bids(50)]).campaigns[0].shown
    == Tally { ads: 1440, relevance_units: 1440 * 7000, pushed_aside: 0 }

  world.campaigns[0].opening_bid = 60
  expect play(world, 1, [always_bids(50), always_bids(50)]).campaigns[1].shown.pushed_aside == 1440
}

test "a boost makes an ad's clicks cheaper, but no likelier" {
  [plain, boosted] = [Fraction(0), Fraction(0.5)].map(boost => {
    world = town([samples.campaign("socks", 1_000_000, "runners", 0.5, boost)])
    play(world, 1, [always_bids(50)]).campaigns[0]
  }) else panic("there are two boosts")

  expect boosted.shown == plain.shown and boosted.lowest_relevance == 0.5
  expect boosted.billing.clicks == plain.billing.clicks
  expect plain.billing.account.spent == 20 * plain.billing.clicks
  expect boosted.billing.account.spent == 10 * plain.billing.clicks
}

test "a boosted ad is shown to just the visitors for whom it truly clears the floor" {
  [plain, boosted] = [Fraction(0), Fraction(1)].map(boost => {
    spam = samples.campaign("spam", 1_000_000, "runners", 0.25, boost)
    world = samples.world([samples.audience("runners", 60, spread: 0.1)], [spam])
    play(world, 1, [always_bids(50)]).campaigns[0].shown
  }) else panic("there are two boosts")

  expect boosted == plain and 300 < plain.ads < 420
}

type Bid = Int where 0 <= it <= 100
data Entrant { budget: u16, bid: Bid, relevance: Fraction, boost: Fraction? }

test "charges and ads pushed aside agree with a plain model" (
  entrants: [Entrant; 3],
  seed: Int,
  delay: u8,
) {
  var world = samples.world(
    [samples.audience("runners", 10, spread: 0.2)],
    entrants.map(
      each => samples.campaign("ad", each.budget, "runners", each.relevance, each.boost else 0)
    ),
    delay: 0,
  )
  world.clicks.max_delay_minutes = delay
  day = play(world, seed, entrants.map(each => always_bids(each.bid)))

  traffic = Traffic(world)
  var waiting = List<(Int, Sale)>(), arrived = [0; 3], pushed_aside = [0; 3]
  for now in 0..1440 + 256 {
    if now < 1440 {
      for visitor in traffic.stream(seed, now) {
        offers = visitor.interests
          .filter(each => arrived[each.campaign] < entrants[each.campaign].budget)
          .map(each => Offer {
            campaign: each.campaign,
            bid: entrants[each.campaign].bid,
            relevance: each.relevance,
            boost: entrants[each.campaign].boost else 0,
          })

        sale = auction.sell(offers, world.auction) else continue
        unpaced = auction.sell(offers.map(offer => Offer { ..offer, bid: 50 }), world.auction)
        if (unpaced?.winner.relevance else 0) > sale.winner.relevance {
          pushed_aside[sale.winner.campaign] += 1
        }

        if visitor.clicks(sale.winner.relevance, 1) {
          waiting.push((now + visitor.click_delay, sale))
        }
      }
    }

    for (due, sale) in waiting {
      if due == now { arrived[sale.winner.campaign] += sale.price }
    }

    waiting.retain(((due, _)) => due > now)
    if now < 1440 and now % 60 == 59 {
      for at, entrant in entrants {
        curve = day.campaigns[at].billing.account.spent_by_period
        expect curve[..now / 60 + 1].sum() == min(arrived[at], entrant.budget)
      }
    }
  }

  for at, entrant in entrants {
    account = day.campaigns[at].billing.account
    expect account.spent == min(arrived[at], entrant.budget)
    expect account.written_off == max(arrived[at] - entrant.budget, 0)
    expect day.campaigns[at].shown.pushed_aside == pushed_aside[at]
  }
}

test "a controller sees only what's been charged, and stops with its campaign" (
  budget: u16,
  rule: Rule,
  delay: u8,
) {
  world = samples.world(
    [samples.audience("runners", 60)],
    [samples.campaign("shoes", budget, "runners", 1)],
    delay: delay,
  )
  var pacer =
    samples.pacer(Controller { name: "hourly", rule, every_minutes: 60 }, world.campaigns[0], world)
  shoes = play(world, 1, [:paced(pacer)]).campaigns[0]
  expect shoes.bids.size == (shoes.ran_out_at else 1440)
  for hour, bids in shoes.bids.chunks(60) {
    pacer.advance(hour * 60, budget - shoes.billing.account.spent_by_period[..hour].sum())
    expect bids.all(bid => bid == pacer.bid)
  }
}

test "a script's last bid holds once it ends" {
  world = town([samples.campaign("shoes", 1_000_000, "runners", 1)])
  expect play(world, 1, [:scripted([30, 40])]).campaigns[0].bids == [30] + List.filled(1439, 40)
}

test "a meeting is between the top two, whichever of them wins" {
  world = town(List.filled(3, samples.campaign("ad", 1_000_000, "runners", 0.5)))
  bid = each(40, 60)
  hour = play(world, 1, [always_bids(bid), always_bids(30), always_bids(50)]).hours[7]
  expect hour.meetings.keys() == [(0, 2)] and hour.meetings.values() == [60]
  expect hour.wins.keys() == [if bid > 50 { 0 } else { 2 }]

  // An ad that's only as relevant isn't pushed aside.
  expect hour.wins.values() == [Tally { ads: 60, relevance_units: 300_000, pushed_aside: 0 }]
}

test "an ad whose money has run out isn't pushed aside" {
  world = town([
    samples.campaign("shoes", 95, "runners", 1),
    samples.campaign("loans", 1_000_000, "runners", 0.4),
  ])
  loans = play(world, 1, [always_bids(50), always_bids(50)]).campaigns[1]
  expect loans.shown.ads == 1415 and loans.shown.pushed_aside == 0
}

import json
import random
import server/scenarios
import ./billing { Billing }
import ./controller { Controller, Proportional }
import ./day { CampaignDay }
import ./rivalry { rivalries_between }
import ./testing/command { printed }
import ./testing/reports { rehearsed_rows }
import ./testing/samples
import ./testing/sources { Source, all_day, market }
import ./units { Gain }
import ./world { Campaign }

fn advertiser(audience: Str) -> Campaign { samples.campaign("ad", 100_000, audience, 0.8) }

// Each campaign has a proportional controller, with the gain that's beside it.
fn findings(entrants: [(Campaign, Gain)], seed: Int) -> Findings {
  audiences = [("runners", 500), ("cooks", 500), ("few", 5)].map(
    ((name, per_hour)) => samples.audience(name, per_hour, spread: 0.2)
  )
  town = samples.world(audiences, entrants.map(each => each.0))
  bidders = entrants.map(((campaign, gain)) => {
    controller = Controller { name: "tried", rule: :proportional(Proportional { gain }) }
    Bidder.paced(samples.pacer(controller, campaign, town))
  })

  investigate(town, seed, bidders, day.play(town, seed, bidders))
}

fn Findings.swinging(self) -> List<Bool> { @oscillations.map(each => not each.is_empty()) }

test "eager rivals chase one another" {
  found = findings(List.filled(2, (advertiser("runners"), Gain(0.25))), each(1..4))
  expect found.pairs() == [(0, 1)]

  chase = found.chases[0]
  expect chase.end - chase.start > 12 * 60 and chase.shown.pushed_aside > 0

  // At this gain each overshoots by itself, and has further to go if the other doesn't give way.
  expect [chase.first, chase.second].all(each => each.swing_if_rival_steady > each.swing)
}

test "rivals at the edge of stability widen each other's swings" {
  chase = findings(List.filled(2, (advertiser("runners"), Gain(0.14))), each(1..4)).chases[0]
  expect [chase.first, chase.second].all(each => each.swing_if_rival_steady < each.swing)
}

test "gentle rivals settle" {
  found = findings(List.filled(2, (advertiser("runners"), Gain(0.02))), each(1..4))
  expect found == Findings { oscillations: [[], []], chases: [] }
}

test "twins in separate markets swing in step, and aren't chasing" {
  found = findings([(advertiser("runners"), 0.25), (advertiser("cooks"), 0.25)], each(1..4))
  expect found.swinging() == [true, true] and found.pairs() == []
}

test "sharing a handful of visitors isn't chasing" {
  var shoes = advertiser("runners"), pans = advertiser("cooks")
  shoes.relevance["few"] = 0.8
  pans.relevance["few"] = 0.8
  found = findings([(shoes, 0.25), (pans, 0.25)], each(1..4))
  expect found.swinging() == [true, true] and found.pairs() == []
}

test "swinging around a fixed bid isn't chasing" {
  found = findings([(advertiser("runners"), 0.25), (advertiser("runners"), 0)], each(1..4))
  expect found.swinging() == [true, false] and found.pairs() == []
}

test "two chases in two markets are kept apart" {
  entrants = ["runners", "cooks", "runners", "cooks"].map(name => (advertiser(name), Gain(0.25)))
  expect findings(entrants, 1).pairs() == [(0, 2), (1, 3)]
}

test "rivals who trade places on a timetable aren't chasing, since neither reacts" {
  rich = samples.campaign("ad", 1_000_000, "runners", 0.8)
  town = samples.world([samples.audience("runners", 60)], [rich, rich])
  bidders = [0, 1].map(shift => {
    Bidder.scripted(List.filled_by(1440, now => Money(30 + (now / 60 + shift) % 2 * 30)))
  })

  found = investigate(town, 1, bidders, day.play(town, 1, bidders))
  expect found.swinging() == [true, true] and found.pairs() == []
}

test "a distance is a share of the curves' height" {
  expect distance([90, 110], [110, 90]) == 0.2 and distance([0, 0], [0, 0]) == 0.0
}

test "steadying a rival has to move the bids by a twentieth, during the chase" {
  rivalry = Rivalry { first: 0, second: 1, start: 1, end: 2, meetings: 1, shown: Tally {} }
  actual = CampaignDay { billing: Billing(0), bids: [1, 390, 390] }
  responses = [409, 410].map(bid => {
    replayed: List<Money> = [999, bid, 390]
    chaser(0, [], replayed, rivalry, Day { campaigns: [actual], hours: [] })?.response
  })

  expect responses == [none, 0.05]
}

test "turns may be two hours apart, and three times the longest delay and the interval" {
  var town = samples.world([], [], delay: 5)
  town.clicks.max_delay_minutes = 30
  controller = Controller { name: "slow", rule: :fixed, every_minutes: 7 }
  expect max_gap(:paced(samples.pacer(controller, advertiser("runners"), town)), town) == 231
}

test "following a rival that doesn't react isn't chasing" {
  town = samples.world(
    [samples.audience("runners", 500, spread: 0.2)],
    List.filled(2, advertiser("runners")),
  )
  eager = Controller { name: "eager", rule: :proportional(Proportional { gain: 0.25 }) }
  var bidders = List.filled(2, Bidder.paced(samples.pacer(eager, town.campaigns[0], town)))
  bidders[each(0, 1)] = :scripted(List.filled_by(1440, now => Money(20 + now / 60 % 2 * 20)))

  found = investigate(town, 1, bidders, day.play(town, 1, bidders))
  expect found.swinging() == [true, true] and found.pairs() == []
}

test "a chase's numbers are those of a replay, over just its own minutes" {
  town = samples.world(
    [samples.audience("runners", 500, spread: 0.2)],
    List.filled(2, advertiser("runners")),
  )
  bidders = [Gain(0.2), Gain(0.3)].map(gain => {
    controller = Controller { name: "tried", rule: :proportional(Proportional { gain }) }
    Bidder.paced(samples.pacer(controller, town.campaigns[0], town))
  })

  played = day.play(town, 5, bidders)
  found = investigate(town, 5, bidders, played)
  Chase { first, second, start, end, .. } = found.chases[0]
  (one, rival) = each((first, second.campaign), (second, first.campaign))

  var changed = copy bidders
  changed[rival] =
    :scripted(oscillation.steadied(played.campaigns[rival].bids, found.oscillations[rival]))
  actual = played.campaigns[one.campaign].bids
  replay = day.play(town, 5, changed)
  replayed =
    replay.campaigns[one.campaign].bids.first_items(replay.campaigns[rival].ran_out_at else 1440)
  until = min(end, replayed.size)
  expect one.response == distance(actual[start..until], replayed[start..until])
  for (bids, swing) in [(actual, one.swing), (replayed, one.swing_if_rival_steady)] {
    trend = oscillation.steadied(bids, found.oscillations[one.campaign])
    expect swing == distance(bids[start..until], trend[start..until])
  }
}

test "a campaign that has run out in the replay before a chase begins isn't said to be in it" {
  var runners = samples.audience("runners", 0, spread: 0.05)
  runners.hourly_visitors = [
    600, 400, 400, 400, 600, 1000, 1600, 2000, 2000, 1800, 1800, 2000,
    2200, 2000, 1800, 1800, 2000, 2400, 2800, 3000, 2800, 2400, 1600, 1000,
  ]
  campaigns: List<Campaign> = [
    Campaign { ..samples.campaign("ad", 99_200, "runners", 0.8), opening_bid: 15, max_bid: 100 },
    Campaign { ..samples.campaign("ad", 268_700, "runners", 0.4), opening_bid: 35, max_bid: 100 },
    Campaign { ..samples.campaign("ad", 186_400, "runners", 0.9), opening_bid: 30, max_bid: 250 },
    Campaign { ..samples.campaign("ad", 145_900, "runners", 0.5), opening_bid: 35, max_bid: 100 },
  ]
  town = samples.world([runners], campaigns, delay: 0)
  stepper = samples.stepper(0.2)
  bidders = town.campaigns.map(campaign => Bidder.paced(samples.pacer(stepper, campaign, town)))

  // The first campaign only oscillates from 11:30. With the last held steady, it's out by 08:04.
  found = investigate(town, 1, bidders, day.play(town, 1, bidders))
  expect found.oscillations[0].map(each => each.start()) == [690]
  expect found.pairs() == [(1, 3), (2, 3)]
}

// Each campaign bids on an audience, and some on a second, which links two markets. So a chain of
// campaigns can carry a swing between two that share no audience.
fn scattered(seed: Int) -> (World, List<Bidder>) {
  var rng = random.new(seed)
  audiences = List.filled_by(4, at => samples.audience("a{at}", rng.between(40, 120), spread: 0.2))
  campaigns = List.filled_by(rng.between(4, 10), _ => {
    var campaign = samples.campaign("ad", rng.between(5000, 25_000), "a{rng.below(4)}", 0.8)
    if rng.below(4) == 0 { campaign.relevance["a{rng.below(4)}"] = 0.7 }
    campaign
  })

  town = samples.world(audiences, campaigns, delay: rng.below(30))
  bidders = town.campaigns.map(campaign => {
    rule = Proportional { gain: Gain.units(rng.between(0, 400_000)) }
    Bidder.paced(
      samples.pacer(Controller { name: "tried", rule: :proportional(rule) }, campaign, town)
    )
  })

  (town, bidders)
}

// Looks at every pair, and replays the whole day with just one campaign held steady.
fn plain_chases(
  town: World,
  seed: Int,
  bidders: [Bidder],
  oscillations: [List<Oscillation>],
) -> List<Chase> {
  played = day.play(town, seed, bidders)
  answers = List.filled_by(bidders.size, steady => {
    var changed = copy bidders
    changed[steady] =
      :scripted(oscillation.steadied(played.campaigns[steady].bids, oscillations[steady]))
    replayed = day.play(town, seed, changed).campaigns
    replayed.map(each => copy each.bids.first_items(replayed[steady].bids.size))
  })

  var chases = List<Chase>()
  for first in 0..bidders.size {
    for second in first + 1..bidders.size {
      for rivalry in rivalries_between(first, second, oscillations, played) {
        one = chaser(first, oscillations[first], answers[second][first], rivalry, played)
          else continue
        other = chaser(second, oscillations[second], answers[first][second], rivalry, played)
          else continue
        Rivalry { start, end, meetings, shown, .. } = rivalry
        chases.push(Chase { first: one, second: other, start, end, meetings, shown })
      }
    }
  }

  chases
}

fn expect_plain_chases(seed: Int) -> Findings {
  (town, bidders) = scattered(seed)
  found = investigate(town, seed, bidders, day.play(town, seed, bidders))
  expect found.chases == plain_chases(town, seed, bidders, found.oscillations)
  found
}

test "the chases are those of replaying the whole day for each campaign" (seed: Int) {
  set_time_limit(120s)
  _ = expect_plain_chases(seed)
}

test "scattered campaigns often have several chases" {
  set_time_limit(120s)
  expect List.filled_by(20, seed => expect_plain_chases(seed)).count(each => each.pairs().size > 1)
    >= 10
}

test "a rival that's held steady is only compared until it runs out" {
  town = samples.world(
    [samples.audience("all", 240, spread: 0.1)],
    [
      samples.campaign("shoes", 48_000, "all", 0.8),
      samples.campaign("watches", 24_000, "all", 0.7),
    ],
    click_rate: 0.5,
  )

  // When it's held steady, watches runs out at 13:56.
  expect rehearsed_rows(town, Controller { ..samples.stepper(0.25), every_minutes: 20 })
      .last_items(4)
    == [
      "shoes and watches: 00:40-22:00",
      "Top two in 5,366 auctions. Of their 5,520 ads, 29.5% pushed a better one aside.",
      "With watches held steady, shoes bids 21.9% differently, and swings by 20.2% instead of 19.5%.",
      "With shoes held steady, watches bids 18.1% differently, and swings by 21.7% instead of 21.0%.",
    ]
}

test "answering a rival's absence isn't chasing" {
  campaigns: List<Campaign> = [
    Campaign { ..samples.campaign("shoes", 75_000, "all", 0.8), opening_bid: 30 },
    Campaign { ..samples.campaign("watches", 90_000, "all", 0.7), opening_bid: 40 },
  ]
  town = samples.world([samples.audience("all", 600, spread: 0.1)], campaigns, click_rate: 0.5)
  printed = rehearsed_rows(town, Controller { ..samples.stepper(0.3), every_minutes: 20 })
  expect printed[4] == "stepper 165,000 100.0% 1,741 1 0.747 0.715 87.4% 6.8% 0"
  expect printed.last_items(4) == [
    "shoes: 01:00-19:20 (19 turns)",
    "watches: 00:20-21:40 (22 turns)",
    "Chasing one another",
    "nobody",
  ]
}

const three_chases = `
  [{"campaigns":[{"name":"shoes","response":0.1448177394446225,"swing":0.16987768237287654,
  "swing_if_rival_steady":0.17736282330190958},
  {"name":"loans","response":0.08450704225352113,"swing":0.1997037834926619,
  "swing_if_rival_steady":0.19173974161590468}],
  "start_minute":40,"end_minute":1340,"meetings":5520,
  "shown":{"ads":7821,"average_relevance":0.7456820099731493,"pushed_aside":4084}},
  {"campaigns":[{"name":"novels","response":0.30837255740978464,"swing":0.18968978876226564,
  "swing_if_rival_steady":0.1927213534096855},
  {"name":"maps","response":0.1426743530123963,"swing":0.1947111105024582,
  "swing_if_rival_steady":0.19640667934897485}],
  "start_minute":20,"end_minute":1310,"meetings":6592,
  "shown":{"ads":6600,"average_relevance":0.7842866060606061,"pushed_aside":2545}},
  {"campaigns":[{"name":"pans","response":0.23390124169794976,"swing":0.19427351147826574,
  "swing_if_rival_steady":0.1841730972915721},
  {"name":"loans","response":0.1975408728550196,"swing":0.19740826626653935,
  "swing_if_rival_steady":0.20598277808763316}],
  "start_minute":40,"end_minute":1280,"meetings":5280,
  "shown":{"ads":7612,"average_relevance":0.7440144114555964,"pushed_aside":4052}}]
  `

test "a campaign can chase two rivals, while two more chase in a market of their own"
    with scenarios {
  source = Source {
    ..market,
    audiences: [("runners", 240), ("cooks", 240), ("readers", 300)].map(
      ((name, per_hour)) => sources.audience(name, all_day(per_hour), spread: "0.1")
    ),
    campaigns: [
      sources.campaign("shoes", 30_000, 40, 150, `"runners": 0.8`),
      sources.campaign("novels", 36_000, 40, 150, `"readers": 0.8`),
      sources.campaign("pans", 30_000, 40, 150, `"cooks": 0.8`),
      sources.campaign("maps", 30_000, 40, 150, `"readers": 0.75`),
      sources.campaign("loans", 45_000, 40, 150, `"runners": 0.7, "cooks": 0.7`),
      sources.campaign("paused", 0, 35, 150, `"readers": 0.9`),
    ],
    controllers: [sources.stepper("hasty", "0.15")],
  }

  exported = json.parse(printed(source, "--seed 2 --json"))
  expect exported.at("controllers").item(0).at("chases").json()
    == three_chases.words().list().join("")
}

import ./controller { Controller, Proportional }
import ./goals { Goals }
import ./scenario { Scenario }
import ./stress
import ./stress_report
import ./surprise { Change, Surprise }
import ./testing/reports { rehearsed_rows }
import ./testing/samples { audience_between, stepper }
import ./units { Fraction, Price }
import ./world { Campaign }

test "the report names the pair that chases, under the controller that makes it" {
  town = samples.world(
    ["runners", "cooks"].map(name => samples.audience(name, 500, spread: 0.2)),
    [("pans", "cooks"), ("shoes", "runners"), ("watches", "runners")].map(
      ((name, audience)) => samples.campaign(name, 100_000, audience, 0.8)
    ),
  )
  controllers: List<Controller> = [
    Controller { name: "unpaced", rule: :fixed },
    Controller { name: "eager", rule: :proportional(Proportional { gain: 0.25 }) },
  ]
  written = text(rehearsal.rehearse(Scenario { world: town, controllers }, 1))
  (calm, some(eager)) = written.cut_text("== eager ==") else panic("each has a section")

  expect calm.lines()[4].ends_with(" 0") and calm.lines()[5].ends_with(" 1")
  expect calm.contains("No bids oscillate.") and not calm.contains("Chasing one another")
  expect eager.contains("Oscillating\n  pans: ")
  expect eager.contains("Chasing one another\n  shoes and watches: 00:")
  expect eager.contains("With watches held steady, shoes bids") and eager.count("held steady") == 2
}

// Shoes suits the runners, who mostly come by day. Far more viewers come in the evening.
fn shoes_with_viewers(relevance: Fraction, spread: Fraction, max_bid: Price) -> List<Text> {
  var runners = audience_between("runners", 6, 18, 600, 0.15)
  for hour in 18..24 { runners.hourly_visitors[hour] = 60 }
  var shoes = Campaign {
    ..samples.campaign("shoes", 30_000, "runners", 0.8),
    opening_bid: 20,
    max_bid,
  }

  shoes.relevance["viewers"] = relevance
  viewers = audience_between("viewers", 18, 24, 6000, spread)
  rehearsed_rows(
    samples.world([runners, viewers], [shoes], click_rate: 0.5, delay: 10),
    stepper(0.1),
  )
}

test "a campaign doesn't save for an audience in which it hardly ever reaches the floor" {
  expect shoes_with_viewers(0.15, 0.15, 150)
    .has("shoes 30,000 30,000 47 overnight 5,754 2,376 0.823 0")
}

test "a campaign doesn't save for an audience in which its maximum bid can't reach the reserve" {
  expect shoes_with_viewers(0.3, 0, 33).has("shoes 30,000 30,000 47 overnight 5,754 2,376 0.823 0")
}

test "a campaign saves for the part of an audience in which it reaches both" {
  expect shoes_with_viewers(0.25, 0.15, 30).has("shoes 30,000 29,857 0 - 5,776 1,859 0.644 0")
}

test "a traffic plan stops relevances at 1, and holds the bid of an ad that can't be shown" {
  var campaigns: List<Campaign> = [
    Campaign { ..samples.campaign("shoes", 12_000, "early", 0.9), opening_bid: 20, max_bid: 20 },
    Campaign { ..samples.campaign("pans", 12_000, "early", 0.9), opening_bid: 10, max_bid: 19 },
    Campaign { ..samples.campaign("loans", 30_000, "early", 0.45), opening_bid: 40, max_bid: 40 },
  ]
  campaigns[0].relevance["late"] = 0.95
  campaigns[2].relevance["late"] = 0.5
  var town = samples.world(
    [audience_between("early", 0, 12, 300, 0.3), audience_between("late", 12, 24, 300, 0.1)],
    campaigns,
    click_rate: 0.5,
    delay: 10,
  )
  town.auction.reserve_price = 20

  by_traffic = rehearsed_rows(town, stepper(0.1))
  expect by_traffic.has("shoes 12,000 9,820 0 - 931 491 1.000 0")
  expect by_traffic.has("loans 30,000 28,806 0 - 2,815 841 0.591 1")
  expect by_traffic.has("pans {"█".repeat(72)} 10")

  evenly = rehearsed_rows(town, Controller { ..stepper(0.1), plan: :even })
  expect evenly.has("shoes 12,000 9,360 0 - 885 468 1.000 0")
  expect evenly.has("loans 30,000 28,974 0 - 2,856 847 0.592 1")
  expect evenly.has("pans ▄▅▆▇{"█".repeat(68)} 19")
}

test "a bid's peak counts the minutes between the curve's columns" {
  campaigns: List<Campaign> = [
    Campaign { ..samples.campaign("shoes", 5000, "all", 0.8), opening_bid: 9, max_bid: 100 },
    Campaign { ..samples.campaign("paused", 0, "all", 0.8), max_bid: 100 },
  ]
  var town = samples.world([samples.audience("all", 60)], campaigns, delay: 0)
  town.auction.reserve_price = 8

  // Shoes bids 9 at the start of each column, and 13 ten minutes later.
  printed = rehearsed_rows(town, stepper(0.5))
  heading = printed.find("Bid") else panic("the bids have a heading")
  expect printed[heading + 1] == "shoes {"▆".repeat(62)}{"·".repeat(10)} 13"
  expect printed[heading + 2] == "paused {"·".repeat(72)} 0"
}

// Four campaigns whose visitors come from 09:00 to 17:00, and one that never runs out.
fn office_hours() -> Scenario {
  audiences = ["clerks", "typists", "readers", "tasters"].map(
    name => audience_between(name, 9, 17, 60, 0)
  ) + [audience_between("viewers", 18, 22, 60, 0), audience_between("owls", 0, 9, 60, 0)]
  var campaigns: List<Campaign> = [
    samples.campaign("desks", 4200, "clerks", 1),
    samples.campaign("chairs", 4190, "typists", 1),
    samples.campaign("lamps", 4500, "readers", 1),
    samples.campaign("mugs", 4500, "tasters", 1),
    samples.campaign("pillows", 9000, "owls", 0.65),
  ]
  campaigns[2].relevance["viewers"] = 0.2
  campaigns[3].relevance["viewers"] = 1
  Scenario {
    world: samples.world(audiences, campaigns, delay: 0),
    controllers: [Controller { name: "unpaced", rule: :fixed }],
  }
}

test "a campaign that lasts until its last hour of visitors isn't out early" {
  scenario = office_hours()
  printed = rehearsed_rows(scenario.world, scenario.controllers[0])

  // Chairs misses its last hour by a minute, and mugs misses the viewers, whom lamps can't reach.
  expect printed[4] == "unpaced 22,606 85.7% 0 2 0.917 - 0.0% 0.0% 0"
  expect printed[13..18] == [
    "desks 4,200 4,200 0 16:00 420 420 1.000 0",
    "chairs 4,190 4,190 0 15:59 419 419 1.000 0",
    "lamps 4,500 4,500 0 16:30 450 450 1.000 0",
    "mugs 4,500 4,500 0 16:30 450 450 1.000 0",
    "pillows 9,000 5,216 0 - 540 326 0.650 0",
  ]

  expect printed[6..9] == [
    "Written off: late clicks that a budget couldn't cover. Out early: campaigns with no money left",
    "before their last hour of visitors. Evening: from 18:00. Filled: visitors who saw an ad. Pushed",
    "aside: ads that took the place of a more relevant one, which would have won at the opening bids.",
  ]
}

test "in a stress test, a last hour goes by the visitors who really came" {
  scenario = Scenario {
    ..office_hours(),
    surprises: [
      Surprise { name: "quiet evening", changes: [Change { audience: "viewers", percent: 0 }] },
    ],
    goals: Goals { max_out_early: 1, min_budget_used: 0.8 },
  }

  tested = stress.run(scenario, stress.Seeds { first: 1, count: 2 }, keeps_days: false)
  printed = reports.rows(stress_report.text(tested))
  expect printed[5..7]
    == ["unpaced forecast 0 !2 85.7% - 0 1", "unpaced quiet evening 2 1 85.7% - 0 -"]
  expect printed.last() == "Best: unpaced."
}

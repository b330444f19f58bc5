import ./controller { Controller, Proportional }
import ./goals { Goals }
import ./scenario { Scenario }
import ./stress
import ./stress_report
import ./surprise { Change, Surprise }
import ./testing/reports { rehearsed_rows }
import ./testing/samples { audience_between, stepper }
import ./world { Campaign }

test "the report names the pair that chases, under the controller that makes it" {
  town = samples.world(
    ["runners", "cooks"].map(name => samples.audience(name, 500, spread: 0.2)),
    [("pans", "cooks"), ("shoes", "runners"), ("watches", "runners")].map(
      ((name, audience)) => samples.campaign(name, 100_000, audience, 0.8)
    ),
  )
  controllers: List<Controller> = [
    Controller { name: "unpaced", rule: :fixed },
    Controller { name: "eager", rule: :proportional(Proportional { gain: 0.25 }) },
  ]
  written = text(rehearsal.rehearse(Scenario { world: town, controllers }, 1))
  (calm, some(eager)) = written.cut_text("== eager ==") else panic("each has a section")

  expect calm.lines()[4].ends_with(" 0") and calm.lines()[5].ends_with(" 1")
  expect calm.contains("No bids oscillate.") and not calm.contains("Chasing one another")
  expect eager.contains("Oscillating\n  pans: ")
  expect eager.contains("Chasing one another\n  shoes and watches: 00:")
  expect eager.contains("With watches held steady, shoes bids") and eager.count("held steady") == 2
}

test "a bid's peak counts the minutes between the curve's columns" {
  campaigns: List<Campaign> = [
    Campaign { ..samples.campaign("shoes", 5000, "all", 0.8), opening_bid: 9, max_bid: 100 },
    Campaign { ..samples.campaign("paused", 0, "all", 0.8), max_bid: 100 },
  ]
  var town = samples.world([samples.audience("all", 60)], campaigns, delay: 0)
  town.auction.reserve_price = 8

  // Shoes bids 9 at the start of each column, and 13 ten minutes later.
  printed = rehearsed_rows(town, stepper(0.5))
  heading = printed.find("Bid") else panic("the bids have a heading")
  expect printed[heading + 1] == "shoes {"▆".repeat(62)}{"·".repeat(10)} 13"
  expect printed[heading + 2] == "paused {"·".repeat(72)} 0"
}

// Four campaigns whose visitors come from 09:00 to 17:00, and one that never runs out.
fn office_hours() -> Scenario {
  audiences = ["clerks", "typists", "readers", "tasters"].map(
    name => audience_between(name, 9, 17, 60, 0)
  ) + [audience_between("viewers", 18, 22, 60, 0), audience_between("owls", 0, 9, 60, 0)]
  var campaigns: List<Campaign> = [
    samples.campaign("desks", 4200, "clerks", 1),
    samples.campaign("chairs", 4190, "typists", 1),
    samples.campaign("lamps", 4500, "readers", 1),
    samples.campaign("mugs", 4500, "tasters", 1),
    samples.campaign("pillows", 9000, "owls", 0.65),
  ]
  campaigns[2].relevance["viewers"] = 0.2
  campaigns[3].relevance["viewers"] = 1
  Scenario {
    world: samples.world(audiences, campaigns, delay: 0),
    controllers: [Controller { name: "unpaced", rule: :fixed }],
  }
}

test "a campaign that lasts until its last hour of visitors isn't out early" {
  scenario = office_hours()
  printed = rehearsed_rows(scenario.world, scenario.controllers[0])

  // Chairs misses its last hour by a minute, and mugs misses the viewers, whom lamps can't reach.
  expect printed[4] == "unpaced 22,606 85.7% 0 2 0.917 - 0.0% 0.0% 0"
  expect printed[13..18] == [
    "desks 4,200 4,200 0 16:00 420 420 1.000 0",
    "chairs 4,190 4,190 0 15:59 419 419 1.000 0",
    "lamps 4,500 4,500 0 16:30 450 450 1.000 0",
    "mugs 4,500 4,500 0 16:30 450 450 1.000 0",
    "pillows 9,000 5,216 0 - 540 326 0.650 0",
  ]

  expect printed[6..9] == [
    "Written off: late clicks that a budget couldn't cover. Out early: campaigns with no money left",
    "before their last hour of visitors. Evening: from 18:00. Filled: visitors who saw an ad. Pushed",
    "aside: ads that took the place of a more relevant one, which would have won at the opening bids.",
  ]
}

test "in a stress test, a last hour goes by the visitors who really came" {
  scenario = Scenario {
    ..office_hours(),
    surprises: [
      Surprise { name: "quiet evening", changes: [Change { audience: "viewers", percent: 0 }] },
    ],
    goals: Goals { max_out_early: 1, min_budget_used: 0.8 },
  }

  tested = stress.run(scenario, stress.Seeds { first: 1, count: 2 }, keeps_days: false)
  printed = reports.rows(stress_report.text(tested))
  expect printed[5..7]
    == ["unpaced forecast 0 !2 85.7% - 0 1", "unpaced quiet evening 2 1 85.7% - 0 -"]
  expect printed.last() == "Best: unpaced."
}

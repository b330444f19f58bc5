import ./controller { Controller }
import ./goals { Goals }
import ./rehearsal { rehearse }
import ./scenario { Scenario }
import ./stress
import ./stress_report
import ./surprise { Change, Surprise }
import ./testing/reports { rehearsal_with, rehearsed_rows, report_rows }
import ./testing/samples { audience_between, unpaced }
import ./units { Fraction }

test "with visitors all day, a campaign is out early if it had money, and has none before 23:00" {
  expect report_rows(rehearsal_with(13_590))
    .has("unpaced 13,590 100.0% 200 1 1.000 1.000 83.1% 0.0% 0")
  expect report_rows(rehearsal_with(13_591))
    .has("unpaced 13,591 100.0% 209 0 1.000 1.000 83.3% 0.0% 0")
}

test "a campaign with no last hour is never out early, and its plan makes no difference" {
  // In the first case, only 1 visitor in 20,001 reaches the floor, which is a share of 0.
  (relevance, spread, out_early) =
    each((Fraction(0), Fraction(1), 0), (Fraction(1), Fraction(0), 1))
  var world = samples.world(
    [samples.audience("all", 6000, spread)],
    [samples.campaign("shoes", 1, "all", relevance)],
  )
  world.auction.relevance_floor = 1

  controller = Controller { ..unpaced, plan: each(:even, :traffic) }
  trial = rehearse(samples.scenario(world, [controller]), 1).trials[0]
  expect (trial.day.campaigns[0].ran_out_at else 1440) < 23 * 60 and trial.out_early == out_early
}

// Four campaigns whose visitors come from 09:00 to 17:00, and one that never runs out.
fn office_hours() -> Scenario {
  audiences = ["clerks", "typists", "readers", "tasters"].map(
    name => audience_between(name, 9, 17, 60, 0)
  ) + [audience_between("viewers", 18, 22, 60, 0), audience_between("owls", 0, 9, 60, 0)]
  var campaigns: List<Campaign> = [
    samples.campaign("desks", 4200, "clerks", 1),
    samples.campaign("chairs", 4190, "typists", 1),
    samples.campaign("lamps", 4500, "readers", 1),
    samples.campaign("mugs", 4500, "tasters", 1),
    samples.campaign("pillows", 9000, "owls", 0.65),
  ]
  campaigns[2].relevance["viewers"] = 0.2
  campaigns[3].relevance["viewers"] = 1
  samples.scenario(samples.world(audiences, campaigns, delay: 0), [unpaced])
}

test "a campaign that lasts until its last hour of visitors isn't out early" {
  scenario = office_hours()
  printed = rehearsed_rows(scenario.forecast.value, scenario.controllers[0])

  // Chairs misses its last hour by a minute, and mugs misses the viewers, whom lamps can't reach.
  expect printed[4] == "unpaced 22,606 85.7% 0 2 0.917 - 0.0% 0.0% 0"
  expect printed[13..18] == [
    "desks 4,200 4,200 0 16:00 420 420 1.000 0",
    "chairs 4,190 4,190 0 15:59 419 419 1.000 0",
    "lamps 4,500 4,500 0 16:30 450 450 1.000 0",
    "mugs 4,500 4,500 0 16:30 450 450 1.000 0",
    "pillows 9,000 5,216 0 - 540 326 0.650 0",
  ]

  expect printed[6..9] == [
    "Written off: late clicks that a budget couldn't cover. Out early: campaigns with no money left",
    "before their last hour of visitors. Evening: from 18:00. Filled: visitors who saw an ad. Pushed",
    "aside: ads that took the place of a more relevant one, which would have won at the opening bids.",
  ]
}

test "in a stress test, a last hour goes by the visitors who really came" {
  scenario = Scenario {
    ..office_hours(),
    surprises: [
      Surprise { name: "quiet evening", changes: [Change { audience: "viewers", percent: 0 }] },
    ],
    goals: Goals { max_out_early: 1, min_budget_used: 0.8 },
  }

  tested = stress.run(scenario, stress.Seeds { first: 1, count: 2 }, keeps_days: false)
  printed = reports.rows(stress_report.text(tested))
  expect printed[5..7]
    == ["unpaced forecast 0 !2 85.7% - 0 1", "unpaced quiet evening 2 1 85.7% - 0 -"]
  expect printed.last() == "Best: unpaced."
}

// The proofs stop at the played day. These check that its numbers are printed in the right places,
// some of them in the JSON as well.
import json
import ./chase { Findings }
import ./controller { Controller, Proportional }
import ./export
import ./oscillation { Oscillation }
import ./testing/reports { rehearsal_with, report_rows }
import ./testing/samples

test "the report names the pair that chases, under the controller that makes it" {
  town = samples.world(
    ["runners", "cooks"].map(name => samples.audience(name, 500, spread: 0.2)),
    [("pans", "cooks"), ("shoes", "runners"), ("watches", "runners")].map(
      ((name, audience)) => samples.campaign(name, 100_000, audience, 0.8)
    ),
  )
  controllers: List<Controller> = [
    samples.unpaced,
    Controller { name: "eager", rule: :proportional(Proportional { gain: 0.25 }) },
  ]
  written = text(rehearsal.rehearse(samples.scenario(town, controllers), 1))
  (calm, some(eager)) = written.cut_text("== eager ==") else panic("each has a section")

  expect calm.lines()[4].ends_with(" 0") and calm.lines()[5].ends_with(" 1")
  expect calm.contains("No bids oscillate.") and not calm.contains("Chasing one another")
  expect eager.contains("Oscillating\n  pans: ")
  expect eager.contains("Chasing one another\n  shoes and watches: 00:")
  expect eager.contains("With watches held steady, shoes bids") and eager.count("held steady") == 2
}

test "clicks after midnight are kept out of the curve, and can use a budget up overnight" {
  rehearsed = rehearsal_with(14_330)
  expect report_rows(rehearsed).has("shoes 14,330 14,330 70 overnight 1,440 1,440 1.000 0")

  printed = export.text(rehearsed)
  expect printed.starts_with(`{"seed":7,"controllers":[{"name":"unpaced","shown":{"ads":1440,`)
  expect printed.contains(
    `"spent":14330,"written_off":70,"spent_by_hour":`
      + "[400{",600".repeat(23)}],"
      + `"spent_after_midnight":130,"ran_out_at_minute":null,`
  )
}

test "the evening's relevance, and the ads pushed aside, have their own columns" {
  var rehearsed = rehearsal_with(20_000)
  edit played = rehearsed.trials[0].day
  for at, edit hour in played.hours {
    hour.shown = Tally { ads: 50, relevance_units: 20_000 * at, pushed_aside: at }
  }

  played.campaigns[0].shown = Tally { ads: 2000, relevance_units: 15_000_000, pushed_aside: 3 }
  played.campaigns[0].lowest_relevance = 0.4
  expect report_rows(rehearsed).has("unpaced 14,400 72.0% 0 0 0.460 0.820 83.3% 23.0% 0")
  expect report_rows(rehearsed).has("shoes 20,000 14,400 0 - 2,000 1,440 0.750 3")
  expect export.text(rehearsed).contains(
    `"clicks":1440,"shown":{"ads":2000,"average_relevance":0.75,"pushed_aside":3},`
      + `"lowest_relevance":0.4000,`
  )
}

test "each number of an oscillation and of a chase is in its place" {
  var rehearsed = rehearsal_with(100)
  rehearsed.trials[0].findings = Findings {
    oscillations: [[], [Oscillation { turns: [30, 60, 90, 120, 150] }]],
    chases: [],
  }

  expect text(rehearsed)
    .ends_with("\nOscillating\n  broke: 00:30-02:30 (5 turns)\nChasing one another\n  nobody\n")

  rehearsed.trials[0].findings.chases.push(Chase {
    first: Chaser { campaign: 0, response: 0.1, swing: 0.2, swing_if_rival_steady: 0.3 },
    second: Chaser { campaign: 1, response: 0.4, swing: 0.5, swing_if_rival_steady: 0.6 },
    start: 40,
    end: 140,
    meetings: 70,
    shown: Tally { ads: 80, relevance_units: 600_000, pushed_aside: 20 },
  })

  expect report_rows(rehearsed).last_items(4) == [
    "shoes and broke: 00:40-02:20",
    "Top two in 70 auctions. Of their 80 ads, 25.0% pushed a better one aside.",
    "With broke held steady, shoes bids 10.0% differently, and swings by 30.0% instead of 20.0%.",
    "With shoes held steady, broke bids 40.0% differently, and swings by 60.0% instead of 50.0%.",
  ]

  printed = json.parse(export.text(rehearsed))
  trial = printed.at("controllers").item(0)
  expect trial.at("campaigns").item(1).at("oscillations").json()
    == `[{"start_minute":30,"end_minute":150,"turns":5}]`
  expect trial.at("chases").json()
    == `[{"campaigns":[{"name":"shoes","response":0.1,"swing":0.2,"swing_if_rival_steady":0.3},`
      + `{"name":"broke","response":0.4,"swing":0.5,"swing_if_rival_steady":0.6}],`
      + `"start_minute":40,"end_minute":140,"meetings":70,`
      + `"shown":{"ads":80,"average_relevance":0.75,"pushed_aside":20}}]`
}

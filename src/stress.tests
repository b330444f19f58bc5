import ./surprise { Change }
import ./testing/samples

fn small_market() -> Scenario {
  forecast = samples.world(
    [samples.audience("runners", 100, spread: 0.2)],
    [
      samples.campaign("shoes", 16_000, "runners", 0.8),
      samples.campaign("loans", 9000, "runners", 0.6),
    ],
  )
  Scenario {
    ..samples.scenario(forecast, [samples.unpaced, samples.stepper(0.1)]),
    surprises: [
      Surprise { name: "rush", changes: [Change { from_hour: 18, percent: 150 }] },
      Surprise { name: "dark", changes: [Change { from_hour: 18, percent: 0 }] },
    ],
  }
}

test "each day has the same figures as that traffic and seed run alone" {
  scenario = small_market()
  first = each(Int.min_value(), -1, Int.max_value() - 2)
  tested = run(scenario, Seeds { first, count: 3 }, keeps_days: true)
  expect tested.budget == 25_000
  for place, surprise in [none, some(scenario.surprises[0]), some(scenario.surprises[1])] {
    alone = List.filled_by(3, at => rehearsal.rehearse(scenario, first + at, surprise))
    for at, standing in tested.standings {
      series = standing.series[place]
      expect standing.controller == scenario.controllers[at].name and standing.series.size == 3
      expect series.surprise == surprise?.name
      expect series.days == alone.map(each => each.trials[at].figures())
      expect series.shown == tally.total(alone.map(each => each.trials[at].shown()))
    }
  }
}

test "days that aren't kept are summed up just the same" {
  seeds = Seeds { first: 1, count: 2 }
  var tested = run(small_market(), seeds, keeps_days: true)
  for edit standing in tested.standings {
    for edit series in standing.series { series.days.clear() }
  }

  expect run(small_market(), seeds, keeps_days: false) == tested
}

test "a series has the worst of each figure, and the first seed that fails" {
  good = Figures {
    out_early: 0,
    spent: 95,
    evening: Tally { ads: 2, relevance_units: 16_000 },
    chasing_pairs: 0,
  }

  poor = Tally { ads: 3, relevance_units: 21_000 }
  days = [
    Figures { ..good, evening: poor },
    Figures { ..good, spent: 89 },
    good,
    Figures { ..good, out_early: 1, chasing_pairs: 2 },
  ]
  expect summarize(days, -7, Goals {}, 100) == Summary {
    passed: 2,
    worst: Figures { out_early: 1, spent: 89, evening: poor, chasing_pairs: 2 },
    first_failing_seed: -6,
  }
}

// Each is a controller's days passed, ads and total relevance.
fn best_of(results: [(Int, Int, Int)]) -> Name? {
  worst = Figures { out_early: 0, spent: 0, evening: Tally {}, chasing_pairs: 0 }
  standings = List.filled_by(results.size, at => {
    (passed, ads, relevance_units) = results[at]
    summary = Summary { passed, worst, first_failing_seed: none }
    series = Series { surprise: none, summary, shown: Tally { ads, relevance_units }, days: [] }
    Standing { controller: "c{at}", series: [series] }
  })

  StressTest { goals: Goals {}, budget: 0, seeds: Seeds { first: 1, count: 9 }, standings }.best()
}

test "the best passes the most days, then is the most relevant, and then is listed first" {
  expect best_of([(1, 1, 9000), (2, 0, 0), (0, 1, 9000)]) == "c1"
  expect best_of([(2, 3, 15_000), (2, 3, 15_001), (2, 1, 5000)]) == "c1"
  expect best_of([(2, 0, 0), (2, 1, 0), (2, 0, 0)]) == "c1"
  expect best_of([(1, 1, 5000), (2, 1, 5000), (2, 3, 15_000)]) == "c1"
  expect best_of([(1, 0, 0), (1, 0, 0)]) == "c0"
  expect best_of([(0, 1, 5000), (0, 1, 9000)]) is none
}

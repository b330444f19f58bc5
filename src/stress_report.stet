// The stress test's report that people read.
import unicode { Align }
import ./goals { Goal }
import ./report { amount, number_table, percent, relevance }
import ./stress { Series, StressTest }
import ./surprise { forecast_name }

pub fn text(tested: StressTest) -> Text {
  verdict = tested.best().map(name => "Best: {name}.\n") else "No controller passed a day.\n"
  [heading(tested), series_table(tested), legend, standings_table(tested), verdict].join("\n")
}

fn heading(tested: StressTest) -> Text {
  StressTest { goals, seeds, standings, .. } = tested
  days = standings[0].series.size * seeds.count
  budget_used = goals.min_budget_used.text().without_trailing_zeros()
  evening_relevance = goals.min_evening_relevance.text().without_trailing_zeros()
  "Seeds {seeds.first} to {seeds.last()}. Days: {amount(days)}, the same for each controller.\n"
    + "Goals: max_out_early {goals.max_out_early}, min_budget_used {budget_used}, "
    + "min_evening_relevance {evening_relevance}, max_chasing_pairs {goals.max_chasing_pairs}.\n"
}

fn series_table(tested: StressTest) -> Text {
  var rows: List<List<Text>> = [
    ["", "", "Days", "Out", "Budget", "Evening", "Chasing", "First"],
    ["Controller", "Traffic", "passed", "early", "used", "relevance", "pairs", "failing seed"],
  ]
  for standing in tested.standings {
    for series in standing.series {
      rows.push([standing.controller] + series_cells(series, tested))
    }
  }

  unicode.format_table(rows, [Align.left, Align.left] + List.filled(rows[0].size - 2, Align.right))
}

fn series_cells(series: Series, tested: StressTest) -> List<Text> {
  worst = series.summary.worst
  missed = tested.goals.missed(worst, tested.budget)
  [
    series.surprise else forecast_name,
    amount(series.summary.passed),
    marked(amount(worst.out_early), :max_out_early, missed),
    marked(percent(worst.spent, tested.budget), :min_budget_used, missed),
    marked(relevance(worst.evening), :min_evening_relevance, missed),
    marked(amount(worst.chasing_pairs), :max_chasing_pairs, missed),
    series.summary.first_failing_seed?.text() else "-",
  ]
}

fn marked(figure: Str, goal: Goal, missed: [Goal]) -> Text {
  if missed.has(goal) { "!{figure}" } else { figure }
}

const legend = """
  Each figure is the worst over the seeds, and ! marks one that misses its goal. To see a day,
  run it with --seed, and with --surprise unless it's the forecast.

  """

fn standings_table(tested: StressTest) -> Text {
  var rows: List<List<Text>> = [["Controller", "Days passed", "Relevance"]]
  for standing in tested.standings {
    rows.push([standing.controller, amount(standing.passed()), relevance(standing.shown())])
  }

  number_table(rows)
}

// Plays every controller on the forecast and each surprise, over many seeds, and finds the one that
// holds up best. Only one day is in memory at a time.
import ./controller { Controller }
import ./goals { Figures, Goal, Goals }
import ./rehearsal
import ./scenario { Scenario }
import ./surprise { Surprise }
import ./tally { Tally }
import ./world { Name }

pub type SeedCount = Int where 1 <= it <= 1000

pub data Seeds { first: Int, count: SeedCount } where fit(first, count)

// Whether the last seed is still an Int.
pub fn fit(first: Int, count: SeedCount) -> Bool { first <= Int.max_value() - (count - 1) }

pub fn Seeds.last(self) -> Int { @first + (@count - 1) }

pub data StressTest { goals: Goals, budget: i128, seeds: Seeds, standings: List<Standing> }

// How one controller did: on the forecast, and then on each surprise.
pub data Standing { controller: Name, series: List<Series> }

// One controller's days on one surprise, or on the forecast if that's none.
pub data Series {
  surprise: Name?,
  summary: Summary,
  shown: Tally,         // all of those days' ads
  days: List<Figures>,  // one for each seed, if they're kept
}

pub data Summary { passed: Int, worst: Figures, first_failing_seed: Int? }

// Unless it `keeps_days`, the result's size doesn't depend on the number of seeds.
pub fn run(scenario: Scenario, seeds: Seeds, keeps_days: Bool) -> StressTest {
  // The forecast comes first, as the day with no surprise.
  surprises: List<Surprise?> = [none] + scenario.surprises.map(each => some(each))
  standings = scenario.controllers.map(controller => Standing {
    controller: controller.name,
    series: surprises.map(each => play_series(scenario, controller, each, seeds, keeps_days)),
  })

  StressTest { goals: scenario.goals, budget: scenario.budget(), seeds, standings }
}

fn play_series(
  scenario: Scenario,
  controller: Controller,
  surprise: Surprise?,
  seeds: Seeds,
  keeps_days: Bool,
) -> Series {
  real = scenario.real_world(surprise)
  var shown = Tally {}
  days = List.filled_by(seeds.count, at => {
    trial = rehearsal.try_controller(scenario, controller, real, seeds.first + at)
    shown = tally.total([shown, trial.shown()])
    trial.figures()
  })

  summary = summarize(days, seeds.first, scenario.goals, scenario.budget())
  Series { surprise: surprise?.name, summary, shown, days: if keeps_days { days } else { [] } }
}

fn summarize(days: [Figures], first_seed: Int, goals: Goals, budget: i128) -> Summary {
  require days.size > 0

  claim result.passed == days.count(day => goals.are_met_by(day, budget))
  claim (result.first_failing_seed is none) == every day in days { goals.are_met_by(day, budget) }
  claim if result.first_failing_seed is some(seed) {
    days.get(seed - first_seed) is some(failed)
      and not goals.are_met_by(failed, budget)
      and every day in days[..seed - first_seed] { goals.are_met_by(day, budget) }
  }

  // The worst figures miss a goal just when some day does.
  claim every goal: Goal {
    goals.holds(goal, result.worst, budget) == every day in days { goals.holds(goal, day, budget) }
  }

  var worst = days[0]
  for at, day in days {
    invariant every goal: Goal {
      goals.holds(goal, worst, budget)
        == (goals.holds(goal, days[0], budget)
          and every seen in days[..at] { goals.holds(goal, seen, budget) })
    }

    worst = worst.worst(day)
  }

  first_failing = days.find_where(day => not goals.missed(day, budget).is_empty())
  Summary {
    passed: days.count(day => goals.missed(day, budget).is_empty()),
    worst,
    first_failing_seed: first_failing.map(at => first_seed + at),
  }
}

pub fn Standing.passed(self) -> Int { @series.sum(each => each.summary.passed) }

pub fn Standing.shown(self) -> Tally { tally.total(@series.map(each => each.shown)) }

// It's none if no controller passed a day.
pub fn StressTest.best(self) -> Name? {
  scores = @standings.map(standing => Score { passed: standing.passed(), shown: standing.shown() })
  winner(scores).map(at => @standings[at].controller)
}

data Score { passed: Int, shown: Tally }

fn Score.beats(self, other: Score) -> Bool {
  @passed > other.passed or (@passed == other.passed and other.shown.is_less_relevant_than(@shown))
}

fn winner(scores: [Score]) -> Size? {
  claim (result is none) == every score in scores { score.passed <= 0 }
  claim if result is some(at) { is_first_best(at, scores) }

  var best: Size? = none
  for at, score in scores {
    is_better = if best is some(leader) { score.beats(scores[leader]) } else { score.passed > 0 }
    if is_better { best = at }
  }

  best
}

spec fn is_first_best(best: Int, scores: [Score]) -> Bool {
  0 <= best < scores.size and every at, score in scores {
    not ranks_below(scores[best], score) and if at < best { ranks_below(score, scores[best]) }
  }
}

// By days passed, and then by the exact average relevance, with no ads lowest.
spec fn ranks_below(one: Score, other: Score) -> Bool {
  if one.passed != other.passed { return one.passed < other.passed }
  if other.shown.ads <= 0 { return false }
  one.shown.ads <= 0
    or one.shown.relevance_units * other.shown.ads < other.shown.relevance_units * one.shown.ads
}

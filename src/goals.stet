// What a team asks of a day, and whether a day gives it.
import json { Json }
import ./tally { Tally }
import ./units { Fraction, fraction_scale }

pub data Goals {
  max_out_early: Maximum = 0,
  min_budget_used: Fraction = 0.9,
  min_evening_relevance: Fraction = 0,
  max_chasing_pairs: Maximum = 0,
}

pub Goals is Json

pub type Maximum = Int where it >= 0

// They're reported by these names, in this order.
pub type Goal = max_out_early | min_budget_used | min_evening_relevance | max_chasing_pairs

// The numbers of a day that the goals are about, before any rounding.
pub data Figures { out_early: Int, spent: i128, evening: Tally, chasing_pairs: Int }

// `budget` is all the campaigns' together.
fn Goals.is_met(self, goal: Goal, day: Figures, budget: i128) -> Bool {
  // An evening without ads misses any minimum above 0.
  claim if goal is :min_evening_relevance and day.evening.ads == 0 {
    result == (@min_evening_relevance == 0)
  }

  // A day can't be failed for not spending money that it didn't have.
  claim if goal is :min_budget_used and day.spent == budget and budget >= 0 { result }

  match goal {
    :max_out_early => day.out_early <= @max_out_early
    :min_budget_used => day.spent * fraction_scale >= budget * @min_budget_used.units
    :min_evening_relevance => day.evening.reaches(@min_evening_relevance)
    :max_chasing_pairs => day.chasing_pairs <= @max_chasing_pairs
  }
}

pub fn Goals.missed(self, day: Figures, budget: i128) -> List<Goal> {
  claim every goal: Goal { result.has(goal) == not @holds(goal, day, budget) }
  claim result.is_empty() == @are_met_by(day, budget)

  Goal.all.filter(goal => not @is_met(goal, day, budget))
}

pub spec fn Goals.are_met_by(self, day: Figures, budget: Int) -> Bool {
  @holds(:max_out_early, day, budget)
    and @holds(:min_budget_used, day, budget)
    and @holds(:min_evening_relevance, day, budget)
    and @holds(:max_chasing_pairs, day, budget)
}

pub spec fn Goals.holds(self, goal: Goal, day: Figures, budget: Int) -> Bool {
  evening = day.evening
  match goal {
    :max_out_early => day.out_early <= @max_out_early
    :min_budget_used => day.spent * 10_000 >= @min_budget_used.units * budget
    :min_evening_relevance => if @min_evening_relevance > 0 {
      evening.ads > 0 and evening.relevance_units >= @min_evening_relevance.units * evening.ads
    } else {
      true
    }
    :max_chasing_pairs => day.chasing_pairs <= @max_chasing_pairs
  }
}

// The worse of each figure.
pub fn Figures.worst(self, other: Figures) -> Figures {
  // So a figure is marked just when one of the days missed its goal.
  claim every goals: Goals, goal: Goal, budget: Int {
    goals.holds(goal, result, budget)
      == (goals.holds(goal, self, budget) and goals.holds(goal, other, budget))
  }

  Figures {
    out_early: max(@out_early, other.out_early),
    spent: min(@spent, other.spent),
    evening: if other.evening.is_less_relevant_than(@evening) { other.evening } else { @evening },
    chasing_pairs: max(@chasing_pairs, other.chasing_pairs),
  }
}

const strict = Goals {
  max_out_early: 2,
  min_budget_used: 0.98,
  min_evening_relevance: 0.765,
  max_chasing_pairs: 1,
}

const just_enough = Figures {
  out_early: 2,
  spent: 980_000,
  evening: Tally { ads: 1000, relevance_units: 7_650_000 },
  chasing_pairs: 1,
}

const just_short = Figures {
  out_early: 3,
  spent: 979_999,
  evening: Tally { ads: 1000, relevance_units: 7_649_999 },
  chasing_pairs: 2,
}

test "equal is enough, and the least bit worse misses" {
  expect strict.missed(just_enough, 1_000_000).is_empty()
  expect strict.missed(just_short, 1_000_000).map(goal => goal.name)
    == ["max_out_early", "min_budget_used", "min_evening_relevance", "max_chasing_pairs"]
}

test "budget used is exact for sums that a float or an Int can't hold" {
  budget = i128(Int.max_value()) * 100
  enough = i128(Int.max_value()) * 98
  expect strict.missed(Figures { ..just_enough, spent: enough }, budget).is_empty()
  expect strict.missed(Figures { ..just_enough, spent: enough - 1 }, budget) == [:min_budget_used]
}

test "a day with no budget and no ads misses only a minimum relevance" {
  empty = Figures { out_early: 0, spent: 0, evening: Tally {}, chasing_pairs: 0 }
  expect Goals { min_budget_used: 1 }.missed(empty, 0).is_empty()
  expect Goals { min_evening_relevance: 0.0001 }.missed(empty, 0) == [:min_evening_relevance]
}

test "each of the worst figures may come from either day" {
  one = Figures { ..just_enough, out_early: 3, evening: just_short.evening }
  other = Figures { ..just_enough, spent: 979_999, chasing_pairs: 2 }
  expect one.worst(other) == just_short and other.worst(one) == just_short
}

test "an evening without ads is worse than one with irrelevant ads" {
  dark = Figures { ..just_enough, evening: Tally {} }
  poor = Figures { ..just_enough, evening: Tally { ads: 5 } }
  expect dark.worst(poor) == dark and poor.worst(dark) == dark
}

test "averages that round to the same float are told apart" {
  ads = 1_000_000_000
  lower = Tally { ads: ads + 1, relevance_units: 5000 * (ads + 1) + 1 }
  higher = Tally { ads, relevance_units: 5000 * ads + 1 }
  expect lower.average_relevance() == higher.average_relevance()
  expect lower.is_less_relevant_than(higher) and not higher.is_less_relevant_than(lower)
}

import server/scenarios
import ./testing/command { printed }
import ./testing/reports { rows }
import ./testing/sources {
  Source, all_day, audience, busy_evening, campaign, hasty, lone, market, race_day, stepper,
  unpaced,
}

const slow = stepper("slow", "0.01")

test "--stress gives the worst figures of each controller and traffic" with scenarios {
  set_time_limit(120s)
  goals = `"max_out_early": 3, "min_budget_used": 0.98, "min_evening_relevance": 0.765`
  source = Source {
    ..market,
    controllers: [slow, stepper("middling", "0.04"), hasty],
    surprises: [busy_evening, race_day],
    goals,
  }

  expect printed(source, "--stress 3") == """
    Seeds 1 to 3. Days: 9, the same for each controller.
    Goals: max_out_early 3, min_budget_used 0.98, min_evening_relevance 0.765, max_chasing_pairs 0.

                                Days    Out  Budget    Evening  Chasing         First
    Controller  Traffic       passed  early    used  relevance    pairs  failing seed
    slow        forecast           3      3  100.0%      0.781        0             -
    slow        busy evening       0     !4  100.0%     !0.762        0             1
    slow        race day           3      3   99.4%      0.779        0             -
    middling    forecast           0      3  100.0%      0.768       !1             1
    middling    busy evening       0     !4  100.0%      0.772       !2             1
    middling    race day           0      3   99.4%     !0.759       !2             1
    hasty       forecast           0      2   98.8%      0.777       !4             1
    hasty       busy evening       0      3  100.0%      0.770       !4             1
    hasty       race day           0      3   98.5%      0.772       !4             1

    Each figure is the worst over the seeds, and ! marks one that misses its goal. To see a day,
    run it with --seed, and with --surprise unless it's the forecast.

    Controller  Days passed  Relevance
    slow                  6      0.776
    middling              0      0.769
    hasty                 0      0.756

    Best: slow.

    """
}

test "a tie goes to the more relevant controller, and then to the first" with scenarios {
  set_time_limit(120s)
  controllers: List<Text> = [hasty, slow, stepper("slow too", "0.01"), unpaced]
  goals = `"max_out_early": 4, "min_budget_used": 0, "max_chasing_pairs": 6`
  source = Source { ..market, controllers, surprises: [busy_evening], goals }
  expect printed(source, "--stress 2 --seed -1") == """
    Seeds -1 to 0. Days: 4, the same for each controller.
    Goals: max_out_early 4, min_budget_used 0, min_evening_relevance 0, max_chasing_pairs 6.

                                Days    Out  Budget    Evening  Chasing         First
    Controller  Traffic       passed  early    used  relevance    pairs  failing seed
    hasty       forecast           2      2   98.8%      0.780        4             -
    hasty       busy evening       2      3  100.0%      0.784        4             -
    slow        forecast           2      2  100.0%      0.774        0             -
    slow        busy evening       2      4  100.0%      0.777        0             -
    slow too    forecast           2      2  100.0%      0.774        0             -
    slow too    busy evening       2      4  100.0%      0.777        0             -
    unpaced     forecast           2      4  100.0%      0.570        0             -
    unpaced     busy evening       2      4  100.0%      0.576        0             -

    Each figure is the worst over the seeds, and ! marks one that misses its goal. To see a day,
    run it with --seed, and with --surprise unless it's the forecast.

    Controller  Days passed  Relevance
    hasty                 4      0.758
    slow                  4      0.776
    slow too              4      0.776
    unpaced               4      0.742

    Best: slow.

    """
}

test "a figure that only rounds to its goal misses it" with scenarios {
  expect printed(lone(33_067), "--stress 1 --seed 4") == """
    Seeds 4 to 4. Days: 1, the same for each controller.
    Goals: max_out_early 0, min_budget_used 0.9, min_evening_relevance 0, max_chasing_pairs 0.

                            Days    Out  Budget    Evening  Chasing         First
    Controller  Traffic   passed  early    used  relevance    pairs  failing seed
    unpaced     forecast       0      0  !90.0%      0.500        0             4

    Each figure is the worst over the seeds, and ! marks one that misses its goal. To see a day,
    run it with --seed, and with --surprise unless it's the forecast.

    Controller  Days passed  Relevance
    unpaced               0      0.500

    No controller passed a day.

    """
}

test "with no budget and no ads, only a minimum relevance is missed" with scenarios {
  (minimum, row, verdict) = each(
    ("0", "unpaced forecast 2 0 - - 0 -", "Best: unpaced."),
    ("0.0001", "unpaced forecast 0 0 - !- 0 1", "No controller passed a day."),
  )
  source = Source { ..lone(0), surprises: [], goals: "\"min_evening_relevance\": {minimum}" }
  lines = rows(printed(source, "--stress 2"))
  expect lines[5] == row and lines[11].ends_with(" -") and lines.last() == verdict
}

test "a paced campaign with no budget leaves dashes in both tables" with scenarios {
  source = Source {
    ..market,
    audiences: [audience("runners", all_day(60), spread: "0.15")],
    campaigns: [campaign("paused", 0, 40, 150, `"runners": 0.8`)],
    controllers: [stepper("paced", "0.1")],
    surprises: [],
    goals: `"min_evening_relevance": 0.0001`,
  }

  expect printed(source, "--stress 2") == """
    Seeds 1 to 2. Days: 2, the same for each controller.
    Goals: max_out_early 0, min_budget_used 0.9, min_evening_relevance 0.0001, max_chasing_pairs 0.

                            Days    Out  Budget    Evening  Chasing         First
    Controller  Traffic   passed  early    used  relevance    pairs  failing seed
    paced       forecast       0      0       -         !-        0             1

    Each figure is the worst over the seeds, and ! marks one that misses its goal. To see a day,
    run it with --seed, and with --surprise unless it's the forecast.

    Controller  Days passed  Relevance
    paced                 0          -

    No controller passed a day.

    """
}

// Runs the real main on scenarios with surprises and goals.
import json
import server/scenarios
import ./testing/command { printed, refused, run }
import ./testing/reports { rows }
import ./testing/sources {
  Source, busy_evening, campaign, lone, market, race_day, stepper, unpaced,
}

const slow = stepper("slow", "0.01")
const hasty = stepper("hasty", "0.12")
const paced = stepper("paced", "0.1", every_minutes: 30)

const dark_evening = `{"name": "dark evening", "changes": [{"from_hour": 18, "percent": 0}]}`
const outage = `
  {"name": "outage", "changes": [
    {"from_hour": 6, "to_hour": 9, "percent": 0},
    {"audience": "runners", "from_hour": 9, "to_hour": 10, "percent": 50}]}
  `

const with_outage = Source { ..lone(20_000), controllers: [paced], surprises: [outage] }

test "--surprise gives the usual report for the real day" with scenarios {
  source = Source { ..market, controllers: [hasty], surprises: [busy_evening, race_day] }
  lines = rows(printed(source, `--surprise "race day" --seed 2`))
  expect lines[0]
    == "Seed 2. Visitors: 33,550, the same for each controller. Relevance floor: 0.3. "
      + "Surprise: race day."
  expect lines[4] == "hasty 349,904 98.6% 7,081 3 0.755 0.788 75.1% 20.8% 4"
  expect lines.last_items(4) == [
    "pans and loans: 00:40-17:30",
    "Top two in 6,219 auctions. Of their 10,249 ads, 25.9% pushed a better one aside.",
    "With loans held steady, pans bids 28.3% differently, and swings by 22.4% instead of 22.8%.",
    "With pans held steady, loans bids 22.4% differently, and swings by 16.3% instead of 19.3%.",
  ]
}

test "--json names the surprise, and counts the visitors who came" with scenarios {
  text = printed(with_outage, "--surprise outage --json")
  expect text.starts_with(`{"seed":1,"surprise":"outage","controllers":[{"name":"paced",`)
  expect text.contains(`"spent_by_hour":[560,560,480,440,560,520,0,0,0,700,1080,1100,1100,`)

  report = json.parse(text)
  hours = report.at("controllers").item(0).at("hours")
  expect List.filled_by(24, hour => hours.item(hour).at("visitors").int())
    == List.filled(6, 121) + [0, 0, 0, 60] + List.filled(14, 121)
}

test "surprises change neither report unless one is asked for" with scenarios {
  options = each("", "--json")
  expect printed(with_outage, options) == printed(Source { ..with_outage, surprises: [] }, options)
}

test "an unknown surprise is refused, and so is a bad one that isn't asked for" with scenarios {
  name = each("blizzard", "forecast")
  expect run(with_outage, "--surprise {name}") == refused("no surprise is named \"{name}\"")

  overlapping = Source {
    ..with_outage,
    surprises: [outage.replace(`"to_hour": 9`, `"to_hour": 10`)],
  }

  expect run(overlapping)
    == refused(`"surprises[0]": two changes in "outage" cover the same audience in hour 9`)
}

test "--stress gives the worst figures of each controller and traffic" with scenarios {
  set_time_limit(120s)
  goals = `"max_out_early": 3, "min_budget_used": 0.98, "min_evening_relevance": 0.765`
  source = Source {
    ..market,
    controllers: [slow, stepper("middling", "0.04"), hasty],
    surprises: [busy_evening, race_day],
    goals,
  }

  expect printed(source, "--stress 3") == """
    Seeds 1 to 3. Days: 9, the same for each controller.
    Goals: max_out_early 3, min_budget_used 0.98, min_evening_relevance 0.765, max_chasing_pairs 0.

                                Days    Out  Budget    Evening  Chasing         First
    Controller  Traffic       passed  early    used  relevance    pairs  failing seed
    slow        forecast           3      3  100.0%      0.781        0             -
    slow        busy evening       0     !4  100.0%     !0.762        0             1
    slow        race day           3      3   99.4%      0.779        0             -
    middling    forecast           0      3  100.0%      0.768       !1             1
    middling    busy evening       0     !4  100.0%      0.772       !2             1
    middling    race day           0      3   99.4%     !0.759       !2             1
    hasty       forecast           0      2   98.8%      0.777       !4             1
    hasty       busy evening       0      3  100.0%      0.770       !4             1
    hasty       race day           0      3   98.5%      0.772       !4             1

    Each figure is the worst over the seeds, and ! marks one that misses its goal. To see a day,
    run it with --seed, and with --surprise unless it's the forecast.

    Controller  Days passed  Relevance
    slow                  6      0.776
    middling              0      0.769
    hasty                 0      0.756

    Best: slow.

    """
}

test "a tie goes to the more relevant controller, and then to the first" with scenarios {
  set_time_limit(120s)
  controllers: List<Text> = [hasty, slow, stepper("slow too", "0.01"), unpaced]
  goals = `"max_out_early": 4, "min_budget_used": 0, "max_chasing_pairs": 6`
  source = Source { ..market, controllers, surprises: [busy_evening], goals }
  expect printed(source, "--stress 2 --seed -1") == """
    Seeds -1 to 0. Days: 4, the same for each controller.
    Goals: max_out_early 4, min_budget_used 0, min_evening_relevance 0, max_chasing_pairs 6.

                                Days    Out  Budget    Evening  Chasing         First
    Controller  Traffic       passed  early    used  relevance    pairs  failing seed
    hasty       forecast           2      2   98.8%      0.780        4             -
    hasty       busy evening       2      3  100.0%      0.784        4             -
    slow        forecast           2      2  100.0%      0.774        0             -
    slow        busy evening       2      4  100.0%      0.777        0             -
    slow too    forecast           2      2  100.0%      0.774        0             -
    slow too    busy evening       2      4  100.0%      0.777        0             -
    unpaced     forecast           2      4  100.0%      0.570        0             -
    unpaced     busy evening       2      4  100.0%      0.576        0             -

    Each figure is the worst over the seeds, and ! marks one that misses its goal. To see a day,
    run it with --seed, and with --surprise unless it's the forecast.

    Controller  Days passed  Relevance
    hasty                 4      0.758
    slow                  4      0.776
    slow too              4      0.776
    unpaced               4      0.742

    Best: slow.

    """
}

test "a figure that only rounds to its goal misses it" with scenarios {
  expect printed(lone(33_067), "--stress 1 --seed 4") == """
    Seeds 4 to 4. Days: 1, the same for each controller.
    Goals: max_out_early 0, min_budget_used 0.9, min_evening_relevance 0, max_chasing_pairs 0.

                            Days    Out  Budget    Evening  Chasing         First
    Controller  Traffic   passed  early    used  relevance    pairs  failing seed
    unpaced     forecast       0      0  !90.0%      0.500        0             4

    Each figure is the worst over the seeds, and ! marks one that misses its goal. To see a day,
    run it with --seed, and with --surprise unless it's the forecast.

    Controller  Days passed  Relevance
    unpaced               0      0.500

    No controller passed a day.

    """
}

test "with no budget and no ads, only a minimum relevance is missed" with scenarios {
  (minimum, row, verdict) = each(
    ("0", "unpaced forecast 2 0 - - 0 -", "Best: unpaced."),
    ("0.0001", "unpaced forecast 0 0 - !- 0 1", "No controller passed a day."),
  )
  source = Source { ..lone(0), surprises: [], goals: "\"min_evening_relevance\": {minimum}" }
  lines = rows(printed(source, "--stress 2"))
  expect lines[5] == row and lines[11].ends_with(" -") and lines.last() == verdict
}

test "--stress needs 1 to 1,000 seeds that are all in range, and no --surprise" with scenarios {
  most = Int.max_value()
  expect printed(with_outage, "--stress 2 --seed {most - 1}")
    .starts_with("Seeds {most - 1} to {most}. ")
  for (options, reason) in [
    ("--stress 0", "1 to 1000"),
    ("--stress 1001", "1 to 1000"),
    ("--stress 2 --surprise outage", "can't be used with --surprise"),
    ("--stress 2 --seed 9223372036854775807", "the last seed of --stress is out of range"),
  ] {
    result = run(with_outage, options)
    expect result.exit_code == 2 and result.stdout == "" and result.stderr.contains(reason)
  }
}

fn day_json(
  surprise: Str,
  seed: Int,
  out_early: Int,
  spent: Int,
  evening: Str,
  missed: Str,
) -> Text {
  "\{\"surprise\":{surprise},\"seed\":{seed},\"out_early\":{out_early},\"spent\":{spent},"
    + "\"evening_relevance\":{evening},\"chasing_pairs\":0,\"missed\":[{missed}]}"
}

test "--stress with --json lists every day, and the goals that it missed" with scenarios {
  dark = `"dark evening"`
  ran_out = `"max_out_early","min_evening_relevance"`
  unspent = `"min_budget_used","min_evening_relevance"`
  unpaced_days = [
    day_json("null", 7, 1, 20_000, "null", ran_out),
    day_json("null", 8, 1, 20_000, "null", ran_out),
    day_json(dark, 7, 1, 20_000, "null", ran_out),
    day_json(dark, 8, 1, 20_000, "null", ran_out),
  ]
  paced_days = [
    day_json("null", 7, 0, 19_520, "0.5", ""),
    day_json("null", 8, 0, 19_280, "0.5", ""),
    day_json(dark, 7, 0, 13_560, "null", unspent),
    day_json(dark, 8, 0, 12_060, "null", unspent),
  ]
  source = Source {
    ..lone(20_000),
    controllers: [unpaced, paced],
    surprises: [dark_evening],
    goals: `"min_evening_relevance": 0.5`,
  }

  expect printed(source, "--stress 2 --seed 7 --json")
    == `{"budget":20000,"best":"paced","controllers":[`
      + `{"name":"unpaced","days_passed":0,"average_relevance":0.5,"days":[`
      + unpaced_days.join(",")
      + `]},{"name":"paced","days_passed":2,"average_relevance":0.5,"days":[`
      + paced_days.join(",")
      + "]}]}\n"
}

test "a stress test's JSON has null for no best and no ads, and sums that pass an Int"
    with scenarios {
  var source = Source { ..market, reserve: 1000 }
  source.campaigns[0] = campaign("shoes", Int.max_value(), 40, 150, `"runners": 0.8`)
  expect printed(source, "--stress 1 --json")
    == `{"budget":9223372036855010807,"best":null,"controllers":[`
      + `{"name":"unpaced","days_passed":0,"average_relevance":null,"days":[`
      + day_json("null", 1, 0, 0, "null", `"min_budget_used"`)
      + "]}]}\n"
}

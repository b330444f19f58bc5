import server/scenarios
import ./testing/command { printed }
import ./testing/sources { Source, campaign, lone, market, paced, unpaced }

const dark_evening = `{"name": "dark evening", "changes": [{"from_hour": 18, "percent": 0}]}`

fn day_json(
  surprise: Str,
  seed: Int,
  out_early: Int,
  spent: Int,
  evening: Str,
  missed: Str,
) -> Text {
  "\{\"surprise\":{surprise},\"seed\":{seed},\"out_early\":{out_early},\"spent\":{spent},"
    + "\"evening_relevance\":{evening},\"chasing_pairs\":0,\"missed\":[{missed}]}"
}

test "--stress with --json lists every day, and the goals that it missed" with scenarios {
  dark = `"dark evening"`
  ran_out = `"max_out_early","min_evening_relevance"`
  unspent = `"min_budget_used","min_evening_relevance"`
  unpaced_days = [
    day_json("null", 7, 1, 20_000, "null", ran_out),
    day_json("null", 8, 1, 20_000, "null", ran_out),
    day_json(dark, 7, 1, 20_000, "null", ran_out),
    day_json(dark, 8, 1, 20_000, "null", ran_out),
  ]
  paced_days = [
    day_json("null", 7, 0, 19_520, "0.5", ""),
    day_json("null", 8, 0, 19_280, "0.5", ""),
    day_json(dark, 7, 0, 13_560, "null", unspent),
    day_json(dark, 8, 0, 12_060, "null", unspent),
  ]
  source = Source {
    ..lone(20_000),
    controllers: [unpaced, paced],
    surprises: [dark_evening],
    goals: `"min_evening_relevance": 0.5`,
  }

  expect printed(source, "--stress 2 --seed 7 --json")
    == `{"budget":20000,"best":"paced","controllers":[`
      + `{"name":"unpaced","days_passed":0,"average_relevance":0.5,"days":[`
      + unpaced_days.join(",")
      + `]},{"name":"paced","days_passed":2,"average_relevance":0.5,"days":[`
      + paced_days.join(",")
      + "]}]}\n"
}

test "a stress test's JSON has null for no best and no ads, and sums that pass an Int"
    with scenarios {
  var source = Source { ..market, reserve: 1000 }
  source.campaigns[0] = campaign("shoes", Int.max_value(), 40, 150, `"runners": 0.8`)
  expect printed(source, "--stress 1 --json")
    == `{"budget":9223372036855010807,"best":null,"controllers":[`
      + `{"name":"unpaced","days_passed":0,"average_relevance":null,"days":[`
      + day_json("null", 1, 0, 0, "null", `"min_budget_used"`)
      + "]}]}\n"
}

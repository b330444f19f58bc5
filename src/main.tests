// These tests run the real main on a simulated machine.
import json
import server/scenarios { CommandResult, run_command }

// One visitor a minute, who always clicks, at a price of 10 that's charged 20 minutes later.
const tiny = `
  {
    "auction": {"relevance_floor": 0.3, "reserve_price": 10},
    "clicks": {"rate": 1, "min_delay_minutes": 20, "max_delay_minutes": 20},
    "audiences": [{"name": "all", "relevance_spread": 0, "hourly_visitors":
      [60,60,60,60,60,60,60,60,60,60,60,60,60,60,60,60,60,60,60,60,60,60,60,60]}],
    "campaigns": [
      {"name": "shoes", "budget": 4995, "opening_bid": 20, "max_bid": 50, "relevance": {"all": 1}},
      {"name": "spam", "budget": 5005, "opening_bid": 900, "max_bid": 900, "relevance": {"all": 0.2}}
    ],
    "controllers": [
      {"name": "unpaced", "rule": {"type": "fixed"}, "every_minutes": 10, "plan": "even"}
    ]
  }
  `

fn with_tool(scene: fn()) {
  scenarios.run(main, autostart: false, files: [("tiny.json", tiny)], scene)
}

test "a day that can be worked out by hand" with scenarios {
  with_tool(() => {
    result = run_command("tiny.json --seed 7")
    expect result.exit_code == 0 and result.stderr == ""
    expect run_command("- --seed 7", input: tiny) == result

    lines = result.stdout.lines().map(line => line.words().list().join(" "))
    expect lines[0]
      == "Seed 7. Visitors: 1,440, the same for each controller. Relevance floor: 0.3."
    expect lines[4].starts_with("unpaced 4,995 50.0% 205 1 1.000 - 0.0% 0.0%")
    expect lines.has("shoes 4,995 4,995 205 08:40 520 520 1.000 0")
    expect lines.has("spam 5,005 0 0 - 0 0 - 0")

    // It's charged 400 in the first hour, 600 in each of the next seven, and then its last 395.
    expect lines.has("shoes ▅▅▅{"█".repeat(21)}▅▅▅{"·".repeat(45)} 600")
    expect lines.has("shoes {"█".repeat(26)}{"·".repeat(46)} 20")
    expect lines.has("relevance, % {"100".repeat(9)}-{" -".repeat(14)}")
  })
}

test "--json gives the numbers behind the curves" with scenarios {
  with_tool(() => {
    printed = json.parse(run_command("tiny.json --json").stdout)
    trial = printed.at("controllers").item(0)
    expect trial.at("hours").item(8).json()
      == `{"visitors":60,"shown":{"ads":40,"average_relevance":1,"pushed_aside":0}}`
    expect trial.at("campaigns").item(0).json()
      == `{"name":"shoes","budget":4995,"spent":4995,"written_off":205,"spent_by_hour":`
        + "[400{",600".repeat(7)},395{",0".repeat(15)}],"
        + `"spent_after_midnight":0,"ran_out_at_minute":520,"clicks":520,`
        + `"shown":{"ads":520,"average_relevance":1,"pushed_aside":0},`
        + `"lowest_relevance":1.0000,"oscillations":[],"bid_by_minute":`
        + "[20{",20".repeat(1439)}]}"
    expect trial.at("campaigns").item(1).at("lowest_relevance").json() == "null"
  })
}

test "bad input is explained, and exits with 2" with scenarios {
  with_tool(() => {
    expect run_command("x")
      == CommandResult { exit_code: 2, stderr: "rehearse: \"x\": no such file or folder\n" }
    expect run_command("-", input: tiny.replace("4995", "49.95")) == CommandResult {
      exit_code: 2,
      stderr: "rehearse: \"campaigns[0].budget\": must be a whole number\n",
    }

    expect run_command("").exit_code == 2
    expect run_command("tiny.json --seed soon").exit_code == 2
  })
}

test "the ends of each range give a report within budget" {
  most = "{Int.max_value()}"
  source = tiny
    .replace("60,", each("0,", "2,"))
    .replace("60]", "0]")
    .replace("4995", each("0", most))
    .replace(`"opening_bid": 20, "max_bid": 50`, "\"opening_bid\": {most}, \"max_bid\": {most}")
    .replace(`"reserve_price": 10`, "\"reserve_price\": {each("1", most)}")
    .replace(`delay_minutes": 20`, "delay_minutes\": {each(0, 1 << 55)}")
    .replace(`"fixed"`, `"proportional", "gain": 9000000000000, "damping": 9000000000000`)
  rehearsed = rehearsal.rehearse(scenario.parse(source), Int.min_value())
  expect not report.text(rehearsed).contains("NaN")

  printed = json.parse(export.text(rehearsed))
  shoes = printed.at("controllers").item(0).at("campaigns").item(0)
  expect shoes.at("spent").int() <= shoes.at("budget").int()
}

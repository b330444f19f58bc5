// These tests run the real main on a simulated machine.
import json
import server/scenarios { run_command }
import ./testing/command { printed, refused, run, with_day }
import ./testing/reports { rows }
import ./testing/sources { Source, audience, campaign, tiny, with_outage }

test "a day that can be worked out by hand" with scenarios {
  with_day(tiny, () => {
    result = run_command("day.json --seed 7")
    expect result.exit_code == 0 and result.stderr == ""
    expect run_command("- --seed 7", input: tiny.text()) == result

    lines = rows(result.stdout)
    expect lines[0]
      == "Seed 7. Visitors: 1,440, the same for each controller. Relevance floor: 0.3."
    expect lines[4].starts_with("unpaced 4,995 50.0% 205 1 1.000 - 0.0% 0.0%")
    expect lines.has("shoes 4,995 4,995 205 08:40 520 520 1.000 0")
    expect lines.has("spam 5,005 0 0 - 0 0 - 0")

    // It's charged 400 in the first hour, 600 in each of the next seven, and then its last 395.
    expect lines.has("shoes ▅▅▅{"█".repeat(21)}▅▅▅{"·".repeat(45)} 600")
    expect lines.has("shoes {"█".repeat(26)}{"·".repeat(46)} 20")
    expect lines.has("relevance, % {"** ".repeat(9)}-{" -".repeat(14)}")
    expect result.stdout.ends_with("-  \n  ** is 100%.\n\nNo bids oscillate.\n")
  })
}

test "the seed is 1 by default, and may be negative" with scenarios {
  expect printed(tiny).starts_with("Seed 1. ")
  expect printed(tiny, "--seed -3").starts_with("Seed -3. ")
}

test "bad input is explained, and exits with 2" with scenarios {
  with_day(tiny, () => {
    expect run_command("x") == refused(`"x": no such file or folder`)
    expect run_command("-", input: tiny.text().replace("4995", "49.95"))
      == refused(`"campaigns[0].budget": must be a whole number`)
    expect run_command("").exit_code == 2
    expect run_command("day.json --seed soon").exit_code == 2
  })
}

test "the ends of each range give a report within budget" {
  most = Int.max_value()
  delay = each(0, 1 << 55)
  source = Source {
    reserve: each(1, most),
    delays: (delay, delay),
    audiences: [audience("runners", List.filled(23, each(0, 2)) + [0])],
    campaigns: [campaign("shoes", each(0, most), most, most, `"runners": 1`), tiny.campaigns[1]],
    controllers: [
      tiny.controllers[0].replace(
        `"fixed"`,
        `"proportional", "gain": 9000000000000, "damping": 9000000000000`,
      ),
    ],
  }

  rehearsed = rehearsal.rehearse(scenario.parse(source.text()), Int.min_value())
  expect not report.text(rehearsed).contains("NaN")

  exported = json.parse(export.text(rehearsed))
  shoes = exported.at("controllers").item(0).at("campaigns").item(0)
  expect shoes.at("spent").int() <= shoes.at("budget").int()
}

test "--stress needs 1 to 1,000 seeds that are all in range, and no --surprise" with scenarios {
  most = Int.max_value()
  expect printed(with_outage, "--stress 2 --seed {most - 1}")
    .starts_with("Seeds {most - 1} to {most}. ")
  for (options, reason) in [
    ("--stress 0", "1 to 1000"),
    ("--stress 1001", "1 to 1000"),
    ("--stress 2 --surprise outage", "can't be used with --surprise"),
    ("--stress 2 --seed 9223372036854775807", "the last seed of --stress is out of range"),
  ] {
    result = run(with_outage, options)
    expect result.exit_code == 2 and result.stdout == "" and result.stderr.contains(reason)
  }
}

test "a gain with too many places is refused, and so is an empty list of controllers"
    with scenarios {
  gentle = `{"name": "gentle", "rule": {"type": "proportional", "gain": 1e-07}}`
  expect run(Source { ..tiny, controllers: [gentle] })
    == refused(`"controllers[0].rule.gain": must have at most 6 digits after the point`)
  expect run(Source { ..tiny, controllers: [] }) == refused(`"controllers": can't be empty`)
}

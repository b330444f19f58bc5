import cli
import io
import json
import system
import ./export
import ./rehearsal
import ./report
import ./scenario
import ./stress { SeedCount, Seeds }
import ./stress_export
import ./stress_report

// Plays a day of ad auctions once for each pacing controller in a scenario, and compares them.
data Options {
  scenario: cli.FileOrDash,  // a JSON file, or - for standard input
  seed: Int = 1,             // chooses the day's visitors
  surprise: Text?,           // play this one of the scenario's surprises, in place of the forecast
  stress: SeedCount?,        // play the forecast and each surprise on N seeds, and check the goals
  json: Bool,                // print the exact numbers as JSON
}
  where stress is none or surprise is none,
    "--stress plays every surprise, so it can't be used with --surprise",
    seeds_fit(seed, stress), "the last seed of --stress is out of range"

fn seeds_fit(first: Int, count: SeedCount?) -> Bool { stress.fit(first, count else 1) }

Options is cli.Cli {
  scenario as "SCENARIO", surprise as "--surprise NAME", stress as "--stress N"
}

const bad_input: u8 = 2
const lost_output: u8 = 3

fn complain(exit_code: u8, message: Str) -> u8 {
  io.report(exit_code, "rehearse: {system.unquoted_line(message)}")
}

fn main() -> u8 {
  options = cli.read<Options>("rehearse") catch e { return cli.report(e) }
  source = io.reader_or_stdin(options.scenario.path()).read_all() catch e {
    return complain(bad_input, "{e}")
  }

  given = scenario.parse(source) catch e { return complain(bad_input, e.message) }

  if options.stress is some(count) {
    tested = stress.run(given, Seeds { first: options.seed, count }, keeps_days: options.json)
    if options.json { return print(add => stress_export.write(tested, add)) }
    return print(add => add(stress_report.text(tested)))
  }

  surprise = given.surprises.first_where(each => each.name == options.surprise)
  if options.surprise is some(name) and surprise is none {
    return complain(bad_input, "no surprise is named {json.quote(name)}")
  }

  rehearsed = rehearsal.rehearse(given, options.seed, surprise)
  output = if options.json { export.text(rehearsed) } else { report.text(rehearsed) }
  print(add => add(output))
}

// Returns the exit code.
fn print(write: fn(fn([u8]) fails io.Error) fails io.Error) -> u8 {
  io.with_stdout(write) catch e {
    return complain(lost_output, "the output is incomplete: {e}")
  }

  0
}

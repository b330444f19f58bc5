// Runs the real main on a simulated machine.
import server/scenarios { CommandResult, run_command }
import ../main
import ./sources { Source }

// In `scene`, the machine has this scenario as day.json.
pub fn with_day(source: Source, scene: fn()) {
  scenarios.run(main.main, autostart: false, files: [("day.json", source.text())], scene)
}

pub fn run(source: Source, options: Str = "") -> CommandResult {
  var result = CommandResult {}
  with_day(source, () => { result = run_command("day.json {options}") })
  result
}

// The output of a run that has to succeed.
pub fn printed(source: Source, options: Str = "") -> Text {
  result = run(source, options)
  expect result.exit_code == 0 and result.stderr == ""
  result.stdout
}

pub fn refused(message: Str) -> CommandResult {
  CommandResult { exit_code: 2, stderr: "rehearse: {message}\n" }
}

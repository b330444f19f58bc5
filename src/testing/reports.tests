// Helps a test to read a report.
import ../controller { Controller }
import ../rehearsal
import ../report
import ../scenario { Scenario }
import ../world { World }

// Its lines, with one space between words.
pub fn rows(written: Str) -> List<Text> {
  written.lines().map(line => line.words().list().join(" "))
}

// The rows of the report on one controller, at seed 1.
pub fn rehearsed_rows(world: World, controller: Controller) -> List<Text> {
  rows(report.text(rehearsal.rehearse(Scenario { world, controllers: [controller] }, 1)))
}

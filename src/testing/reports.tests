// Rehearses small days, and helps a test to read their reports.
import ../controller { Controller }
import ../rehearsal { Rehearsal }
import ../report
import ../units { Money }
import ../world { World }
import ./samples

// A report's lines, with one space between words.
pub fn rows(written: Str) -> List<Text> {
  written.lines().map(line => line.words().list().join(" "))
}

pub fn report_rows(rehearsed: Rehearsal) -> List<Text> { rows(report.text(rehearsed)) }

// The rows of the report on one controller, at seed 1.
pub fn rehearsed_rows(world: World, controller: Controller) -> List<Text> {
  report_rows(rehearsal.rehearse(samples.scenario(world, [controller]), 1))
}

// Shoes gets a click a minute, at a price of 10 that's charged 20 minutes later.
pub fn rehearsal_with(budget: Money) -> Rehearsal {
  world = samples.world(
    [samples.audience("all", 60)],
    [samples.campaign("shoes", budget, "all", 1), samples.campaign("broke", 0, "all", 1)],
  )
  rehearsal.rehearse(samples.scenario(world, [samples.unpaced]), 7)
}

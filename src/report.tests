import ./pacing { Controller, Proportional }
import ./samples
import ./scenario { Scenario }

test "the report names the pair that chases, under the controller that makes it" {
  town = samples.world(
    ["runners", "cooks"].map(name => samples.audience(name, 500, spread: 0.2)),
    [("pans", "cooks"), ("shoes", "runners"), ("watches", "runners")].map(
      ((name, audience)) => samples.campaign(name, 100_000, audience, 0.8)
    ),
  )
  controllers: List<Controller> = [
    Controller { name: "unpaced", rule: :fixed },
    Controller { name: "eager", rule: :proportional(Proportional { gain: 0.25 }) },
  ]
  written = text(rehearsal.rehearse(Scenario { world: town, controllers }, 1))
  (calm, some(eager)) = written.cut_text("== eager ==") else panic("each has a section")

  expect calm.lines()[4].ends_with(" 0") and calm.lines()[5].ends_with(" 1")
  expect calm.contains("No bids oscillate.") and not calm.contains("Chasing one another")
  expect eager.contains("Oscillating\n  pans: ")
  expect eager.contains("Chasing one another\n  shoes and watches: 00:")
  expect eager.contains("With watches held steady, shoes bids") and eager.count("held steady") == 2
}

import ./pacing { Controller, Gain, Proportional, Step }
import ./samples
import ./scenario { Scenario }
import ./world { Campaign }

test "the report names the pair that chases, under the controller that makes it" {
  town = samples.world(
    ["runners", "cooks"].map(name => samples.audience(name, 500, spread: 0.2)),
    [("pans", "cooks"), ("shoes", "runners"), ("watches", "runners")].map(
      ((name, audience)) => samples.campaign(name, 100_000, audience, 0.8)
    ),
  )
  controllers: List<Controller> = [
    Controller { name: "unpaced", rule: :fixed },
    Controller { name: "eager", rule: :proportional(Proportional { gain: 0.25 }) },
  ]
  written = text(rehearsal.rehearse(Scenario { world: town, controllers }, 1))
  (calm, some(eager)) = written.cut_text("== eager ==") else panic("each has a section")

  expect calm.lines()[4].ends_with(" 0") and calm.lines()[5].ends_with(" 1")
  expect calm.contains("No bids oscillate.") and not calm.contains("Chasing one another")
  expect eager.contains("Oscillating\n  pans: ")
  expect eager.contains("Chasing one another\n  shoes and watches: 00:")
  expect eager.contains("With watches held steady, shoes bids") and eager.count("held steady") == 2
}

fn stepper(size: Gain) -> Controller { Controller { name: "stepper", rule: :step(Step { size }) } }

// The report's lines, with one space between words.
fn rows(world: World, controller: Controller) -> List<Text> {
  written = text(rehearsal.rehearse(Scenario { world, controllers: [controller] }, 1))
  written.lines().map(line => line.words().list().join(" "))
}

test "a rival that's held steady is only compared until it runs out" {
  town = samples.world(
    [samples.audience("all", 240, spread: 0.1)],
    [
      samples.campaign("shoes", 48_000, "all", 0.8),
      samples.campaign("watches", 24_000, "all", 0.7),
    ],
    click_rate: 0.5,
  )

  // When it's held steady, watches runs out at 13:56.
  expect rows(town, Controller { ..stepper(0.25), every_minutes: 20 }).last_items(4) == [
    "shoes and watches: 00:40-22:00",
    "Top two in 5,366 auctions. Of their 5,520 ads, 29.5% pushed a better one aside.",
    "With watches held steady, shoes bids 21.9% differently, and swings by 20.2% instead of 19.5%.",
    "With shoes held steady, watches bids 18.1% differently, and swings by 21.7% instead of 21.0%.",
  ]
}

test "answering a rival's absence isn't chasing" {
  campaigns: List<Campaign> = [
    Campaign { ..samples.campaign("shoes", 75_000, "all", 0.8), opening_bid: 30 },
    Campaign { ..samples.campaign("watches", 90_000, "all", 0.7), opening_bid: 40 },
  ]
  town = samples.world([samples.audience("all", 600, spread: 0.1)], campaigns, click_rate: 0.5)
  printed = rows(town, Controller { ..stepper(0.3), every_minutes: 20 })
  expect printed[4] == "stepper 165,000 100.0% 1,741 1 0.747 0.715 87.4% 6.8% 0"
  expect printed.last_items(4) == [
    "shoes: 01:00-19:20 (19 turns)",
    "watches: 00:20-21:40 (22 turns)",
    "Chasing one another",
    "nobody",
  ]
}

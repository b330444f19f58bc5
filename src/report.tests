import ./controller { Controller, Proportional }
import ./scenario { Scenario }
import ./testing/reports { rehearsed_rows }
import ./testing/samples { stepper }
import ./world { Campaign }

test "the report names the pair that chases, under the controller that makes it" {
  town = samples.world(
    ["runners", "cooks"].map(name => samples.audience(name, 500, spread: 0.2)),
    [("pans", "cooks"), ("shoes", "runners"), ("watches", "runners")].map(
      ((name, audience)) => samples.campaign(name, 100_000, audience, 0.8)
    ),
  )
  controllers: List<Controller> = [
    Controller { name: "unpaced", rule: :fixed },
    Controller { name: "eager", rule: :proportional(Proportional { gain: 0.25 }) },
  ]
  written = text(rehearsal.rehearse(Scenario { world: town, controllers }, 1))
  (calm, some(eager)) = written.cut_text("== eager ==") else panic("each has a section")

  expect calm.lines()[4].ends_with(" 0") and calm.lines()[5].ends_with(" 1")
  expect calm.contains("No bids oscillate.") and not calm.contains("Chasing one another")
  expect eager.contains("Oscillating\n  pans: ")
  expect eager.contains("Chasing one another\n  shoes and watches: 00:")
  expect eager.contains("With watches held steady, shoes bids") and eager.count("held steady") == 2
}

test "a bid's peak counts the minutes between the curve's columns" {
  campaigns: List<Campaign> = [
    Campaign { ..samples.campaign("shoes", 5000, "all", 0.8), opening_bid: 9, max_bid: 100 },
    Campaign { ..samples.campaign("paused", 0, "all", 0.8), max_bid: 100 },
  ]
  var town = samples.world([samples.audience("all", 60)], campaigns, delay: 0)
  town.auction.reserve_price = 8

  // Shoes bids 9 at the start of each column, and 13 ten minutes later.
  printed = rehearsed_rows(town, stepper(0.5))
  heading = printed.find("Bid") else panic("the bids have a heading")
  expect printed[heading + 1] == "shoes {"▆".repeat(62)}{"·".repeat(10)} 13"
  expect printed[heading + 2] == "paused {"·".repeat(72)} 0"
}

import ./controller { Controller, Rule }
import ./testing/samples

// Otherwise a replay could differ for some other reason, and that would pass for a response.
test "a replay with no swings to take out gives the same day" (
  entrants: [(u16, Rule); 3],
  seed: Int,
) {
  town = samples.world(
    [samples.audience("runners", 30, spread: 0.2)],
    entrants.map(((budget, _)) => samples.campaign("ad", budget, "runners", 0.8)),
  )
  bidders = List.filled_by(entrants.size, at => {
    Bidder.paced(
      samples.pacer(Controller { name: "tried", rule: entrants[at].1 }, town.campaigns[at], town)
    )
  })

  played = day.play(town, seed, bidders)
  calm = List.filled(entrants.size, List<Oscillation>())
  original = Original { world: town, seed, bidders, played, oscillations: calm }
  replayed = original.replay_seat(1, [0, 1, 2])
  expect replayed.campaigns == played.campaigns and replayed.hours == played.hours
}

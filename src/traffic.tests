import ./samples

fn town() -> World {
  var town = samples.world(
    [samples.audience("runners", 120_000, spread: 0.1)],
    [
      samples.campaign("shoes", 100, "runners", 0.95),
      samples.campaign("pans", 100, "cooks", 0.9),
      samples.campaign("loans", 100, "runners", 0.5),
    ],
  )
  town.clicks.max_delay_minutes = 30
  town
}

fn visitors_at(seed: Int, minute: Minute) -> List<Visitor> { Crowd(town(), seed, minute).list() }

test "an hour has exactly the visitors that were asked for" (per_hour: Size) {
  audience = samples.audience("runners", per_hour)
  expect List.filled_by(60, minute => arrivals(audience, 120 + minute)).sum() == per_hour
}

test "the seed and the minute decide who comes" {
  expect visitors_at(7, 600) == visitors_at(7, 600)
  expect visitors_at(7, 600) != visitors_at(8, 600)
  expect visitors_at(7, 600) != visitors_at(7, 601)
}

test "tastes and delays vary within their ranges" {
  visitors = visitors_at(1, 0)
  delays = visitors.map(visitor => visitor.click_delay)
  expect delays.min() == 20 and delays.max() == 30

  for visitor in visitors {
    [shoes, loans] = visitor.interests.sorted_by(each => each.campaign) else panic("two ads fit")
    expect shoes.campaign == 0 and 0.85 <= shoes.relevance <= 1
    expect loans.campaign == 2 and 0.4 <= loans.relevance <= 0.6
  }
}

test "each campaign comes first about as often" {
  expect 900 < visitors_at(1, 0).count(visitor => visitor.interests[0].campaign == 0) < 1100
}

test "the chance of a click is the rate times the relevance" {
  visitors = visitors_at(1, 0)
  expect visitors.all(visitor => visitor.clicks(1, 1) and not visitor.clicks(1, 0))
  expect 340 < visitors.count(visitor => visitor.clicks(0.5, 0.4)) < 460
}

import ./testing/samples

fn town() -> World {
  var town = samples.world(
    [samples.audience("runners", 120_000, spread: 0.1)],
    [
      samples.campaign("shoes", 100, "runners", 0.95),
      samples.campaign("pans", 100, "cooks", 0.9),
      samples.campaign("loans", 100, "runners", 0.5),
    ],
  )
  town.clicks.max_delay_minutes = 30
  town
}

fn visitors_at(seed: Int, minute: Minute) -> List<Visitor> {
  Traffic(town()).stream(seed, minute).list()
}

test "the seed and the minute decide who comes" {
  expect visitors_at(7, 600) == visitors_at(7, 600)
  expect visitors_at(7, 600) != visitors_at(8, 600)
  expect visitors_at(7, 600) != visitors_at(7, 601)
}

test "tastes and delays vary within their ranges" {
  visitors = visitors_at(1, 0)
  delays = visitors.map(visitor => visitor.click_delay)
  expect delays.min() == 20 and delays.max() == 30

  for visitor in visitors {
    [shoes, loans] = visitor.interests.sorted_by(each => each.campaign) else panic("two ads fit")
    expect shoes.campaign == 0 and 0.85 <= shoes.relevance <= 1
    expect loans.campaign == 2 and 0.4 <= loans.relevance <= 0.6
  }
}

test "each campaign comes first about as often" {
  expect 900 < visitors_at(1, 0).count(visitor => visitor.interests[0].campaign == 0) < 1100
}

test "the chance of a click is the rate times the relevance" {
  visitors = visitors_at(1, 0)
  expect visitors.all(visitor => visitor.clicks(1, 1) and not visitor.clicks(1, 0))
  expect 340 < visitors.count(visitor => visitor.clicks(0.5, 0.4)) < 460
}

test "each audience sends its own visitors, even after one that's empty" (
  per_hour: [u8; 3],
  seed: Int,
) {
  names = ["runners", "cooks", "readers"]
  world = samples.world(
    List.filled_by(3, at => samples.audience(names[at], per_hour[at])),
    names.map(name => samples.campaign("ad", 100, name, 0.5)),
  )

  var came = [0; 3]
  for minute in 60..120 {
    for visitor in Traffic(world).stream(seed, minute) {
      expect visitor.interests.size == 1 and visitor.interests[0].relevance == 0.5
      came[visitor.interests[0].campaign] += 1
    }
  }

  expect came[..] == per_hour.map(count => Int(count))
}

test "tastes reach both ends of the spread" {
  tastes = visitors_at(1, 0)
    .flat_map(visitor => visitor.interests.filter(each => each.campaign == 2))
    .map(each => each.relevance)
  expect tastes.any(taste => taste < 0.401) and tastes.any(taste => taste > 0.599)
}

test "a boost changes no visitor" (boosts: [Fraction; 3], seed: Int, minute: Minute) {
  var boosted = town()
  for at, boost in boosts { boosted.campaigns[at].boost = boost }
  expect Traffic(boosted).stream(seed, minute).list() == visitors_at(seed, minute)
}

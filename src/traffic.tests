import ./testing/samples

fn town() -> World {
  var town = samples.world(
    [samples.audience("runners", 120_000, spread: 0.1)],
    [
      samples.campaign("shoes", 100, "runners", 0.95),
      samples.campaign("pans", 100, "cooks", 0.9),
      samples.campaign("loans", 100, "runners", 0.5),
    ],
  )
  town.clicks.max_delay_minutes = 30
  town
}

fn visitors_at(seed: Int, minute: Minute) -> List<Visitor> {
  Traffic(town()).crowd(seed, minute).list()
}

test "an hour has exactly the visitors that were asked for" (per_hour: Size, number: Size) {
  audience = samples.audience("runners", per_hour)
  pool = Pool(number, [audience.hourly_visitors])
  expect List.filled_by(60, minute => Int(pool.arrivals(120 + minute)[0])).sum() == per_hour
}

test "the seed and the minute decide who comes" {
  expect visitors_at(7, 600) == visitors_at(7, 600)
  expect visitors_at(7, 600) != visitors_at(8, 600)
  expect visitors_at(7, 600) != visitors_at(7, 601)
}

test "tastes and delays vary within their ranges" {
  visitors = visitors_at(1, 0)
  delays = visitors.map(visitor => visitor.click_delay)
  expect delays.min() == 20 and delays.max() == 30

  for visitor in visitors {
    [shoes, loans] = visitor.interests.sorted_by(each => each.campaign) else panic("two ads fit")
    expect shoes.campaign == 0 and 0.85 <= shoes.relevance <= 1
    expect loans.campaign == 2 and 0.4 <= loans.relevance <= 0.6
  }
}

test "each campaign comes first about as often" {
  expect 900 < visitors_at(1, 0).count(visitor => visitor.interests[0].campaign == 0) < 1100
}

test "the chance of a click is the rate times the relevance" {
  visitors = visitors_at(1, 0)
  expect visitors.all(visitor => visitor.clicks(1, 1) and not visitor.clicks(1, 0))
  expect 340 < visitors.count(visitor => visitor.clicks(0.5, 0.4)) < 460
}

test "each audience sends its own visitors, even after one that's empty" (
  per_hour: [u8; 3],
  seed: Int,
) {
  names = ["runners", "cooks", "readers"]
  world = samples.world(
    List.filled_by(3, at => samples.audience(names[at], per_hour[at])),
    names.map(name => samples.campaign("ad", 100, name, 0.5)),
  )

  var came = [0; 3]
  for minute in 60..120 {
    for visitor in Traffic(world).crowd(seed, minute) {
      expect visitor.interests.size == 1 and visitor.interests[0].relevance == 0.5
      came[visitor.interests[0].campaign] += 1
    }
  }

  expect came[..] == per_hour.map(count => Int(count))
}

test "tastes reach both ends of the spread" {
  tastes = visitors_at(1, 0)
    .flat_map(visitor => visitor.interests.filter(each => each.campaign == 2))
    .map(each => each.relevance)
  expect tastes.any(taste => taste < 0.401) and tastes.any(taste => taste > 0.599)
}

test "each hour has its own count, spread evenly" (counts: [Size; 24], number: Size) {
  pool = Pool(number, [copy counts[..]])
  for hour, count in counts {
    by_minute = List.filled_by(60, past => Int(pool.arrivals(hour * 60 + past)[0]))
    expect by_minute.sum() == count and by_minute.all(each => 0 <= each - count / 60 <= 1)
  }
}

test "sixty audiences with one visitor an hour don't all send it in the same minute" {
  world = samples.world(List.filled(60, samples.audience("niche", 1)), [])
  expect List
    .filled_by(60, minute => Traffic(world).crowd(1, minute).count())
    .all(count => count <= 2)
}

type QuietCount = Int where 0 <= it < 60
type AudienceCount = Int where 0 <= it <= 300

test "like audiences that are quiet keep within three visitors of an even flow between them" (
  per_hour: QuietCount,
  size: AudienceCount,
  listed_before: AudienceCount,
  seed: Int,
) {
  audiences = List.filled(listed_before, samples.audience("other", 0))
    + List.filled(size, samples.audience("niche", per_hour))
  world = samples.world(audiences, [])
  var came = 0
  for past in 0..60 {
    came += Traffic(world).crowd(seed, 120 + past).count()
    expect (came * 60 - size * per_hour * (past + 1)).abs() <= 3 * 60
  }

  expect came == size * per_hour
}

test "a boost changes no visitor" (boosts: [Fraction; 3], seed: Int, minute: Minute) {
  var boosted = town()
  for at, boost in boosts { boosted.campaigns[at].boost = boost }
  expect Traffic(boosted).crowd(seed, minute).list() == visitors_at(seed, minute)
}

// An audience, by its count in the third hour and by which of three campaigns bid on it.
data Segment { per_hour: u8, is_bid_on: [Bool; 3] }

// A visitor's relevance, in a Fraction's units, is the place of their audience.
fn segmented(segments: [Segment]) -> World {
  var world = samples.world([], List.filled(3, samples.campaign("ad", 100, "nobody", 1)))
  for place, segment in segments {
    var audience = samples.audience("a{place}", 7)
    audience.hourly_visitors[2] = segment.per_hour
    for at, edit campaign in world.campaigns {
      if segment.is_bid_on[at] { campaign.relevance[audience.name] = Fraction.units(place) }
    }

    world.audiences.push(audience)
  }

  world
}

// The visitors of each minute of the third hour.
fn third_hour(world: World) -> List<List<Visitor>> {
  traffic = Traffic(world)
  List.filled_by(60, past => traffic.crowd(1, 120 + past).list())
}

fn Visitor.is_bid_on(self) -> [Bool; 3] {
  var bids = [false; 3]
  for interest in @interests { bids[interest.campaign] = true }
  bids
}

fn Visitor.mark(self) -> Int? { @interests.first()?.relevance.units }

test "a pool's visitors come evenly from its head start, however they're split" (
  segments: List<Segment>,
) {
  minutes = third_hour(segmented(segments))
  var pools = List<[Bool; 3]>()
  for segment in segments { pools.push_unique(segment.is_bid_on) }

  for number, pool in pools {
    head_start = [0, 37, 14, 51, 28, 5, 42, 19][number]
    total = segments.filter(each => each.is_bid_on == pool).sum(each => Int(each.per_hour))
    var sent = 0
    for past, visitors in minutes {
      sent += visitors.count(visitor => visitor.is_bid_on() == pool)
      expect sent == (head_start + total * (past + 1)) / 60
    }
  }
}

test "each audience sends its own count, evenly and in its place in the minute" (
  segments: List<Segment>,
) {
  minutes =
    third_hour(segmented(segments)).map(visitors => visitors.filter_map(visitor => visitor.mark()))
  expect minutes.all(places => places.is_sorted())
  for place, segment in segments {
    if not segment.is_bid_on.has(true) { continue }
    count = Int(segment.per_hour)
    var sent = 0
    for past, places in minutes {
      sent += places.count(each => each == place)
      expect (sent * 60 - count * (past + 1)).abs() <= 3 * 60
    }

    expect sent == count
  }
}

test "counts that are multiples of 60 come alike in every minute" (per_minute: List<Segment>) {
  segments = per_minute.map(each => Segment { ..each, per_hour: each.per_hour % 5 * 60 })
  var expected = List<Int?>()
  for place, segment in segments {
    mark: Int? = if segment.is_bid_on.has(true) { place } else { none }
    expected.grow_by(segment.per_hour / 60, mark)
  }

  for visitors in third_hour(segmented(segments)) {
    expect visitors.map(visitor => visitor.mark()) == expected
  }
}

type Stride = Int where 1 <= it <= 64

// The campaign may bid on the others too, and have no relevance to them.
test "the audiences that suit a campaign come evenly, however they're listed" (
  per_hour: u8,
  size: AudienceCount,
  stride: Stride,
  bids_on_all: Bool,
) {
  var shoes = samples.campaign("shoes", 100, "nobody", 1)
  for at in 0..size {
    if bids_on_all { shoes.relevance["a{at}"] = 0 }
    if at % stride == 0 { shoes.relevance["a{at}"] = 1 }
  }

  audiences = List.filled_by(size, at => samples.audience("a{at}", per_hour))
  total = size.ceil_div(stride) * per_hour
  var came = 0
  for past, visitors in third_hour(samples.world(audiences, [shoes])) {
    came += visitors.count(visitor => visitor.mark() == fraction_scale)
    expect (came * 60 - total * (past + 1)).abs() <= 3 * 60
  }
}

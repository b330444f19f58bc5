import ./testing/reports { rehearsed_rows }
import ./testing/samples { audience_between, stepper }
import ./traffic { Traffic, Visitor }
import ./units { Fraction, fraction_scale }
import ./world { Audience, Campaign, World }

test "an hour has exactly the visitors that were asked for" (per_hour: Size, number: Size) {
  audience = samples.audience("runners", per_hour)
  pool = Pool(number, [audience.hourly_visitors])
  expect List.filled_by(60, minute => Int(pool.arrivals(120 + minute)[0])).sum() == per_hour
}

test "each hour has its own count, spread evenly" (counts: [Size; 24], number: Size) {
  pool = Pool(number, [copy counts[..]])
  for hour, count in counts {
    by_minute = List.filled_by(60, past => Int(pool.arrivals(hour * 60 + past)[0]))
    expect by_minute.sum() == count and by_minute.all(each => 0 <= each - count / 60 <= 1)
  }
}

test "sixty audiences with one visitor an hour don't all send it in the same minute" {
  world = samples.world(List.filled(60, samples.audience("niche", 1)), [])
  expect List
    .filled_by(60, minute => Traffic(world).stream(1, minute).count())
    .all(count => count <= 2)
}

type QuietCount = Int where 0 <= it < 60
type AudienceCount = Int where 0 <= it <= 300

test "like audiences that are quiet keep within three visitors of an even flow between them" (
  per_hour: QuietCount,
  size: AudienceCount,
  listed_before: AudienceCount,
  seed: Int,
) {
  audiences = List.filled(listed_before, samples.audience("other", 0))
    + List.filled(size, samples.audience("niche", per_hour))
  world = samples.world(audiences, [])
  var came = 0
  for past in 0..60 {
    came += Traffic(world).stream(seed, 120 + past).count()
    expect (came * 60 - size * per_hour * (past + 1)).abs() <= 3 * 60
  }

  expect came == size * per_hour
}

// An audience, by its count in the third hour and by which of three campaigns bid on it.
data Segment { per_hour: u8, is_bid_on: [Bool; 3] }

// A visitor's relevance, in a Fraction's units, is the place of their audience.
fn segmented(segments: [Segment]) -> World {
  var world = samples.world([], List.filled(3, samples.campaign("ad", 100, "nobody", 1)))
  for place, segment in segments {
    var audience = samples.audience("a{place}", 7)
    audience.hourly_visitors[2] = segment.per_hour
    for at, edit campaign in world.campaigns {
      if segment.is_bid_on[at] { campaign.relevance[audience.name] = Fraction.units(place) }
    }

    world.audiences.push(audience)
  }

  world
}

// The visitors of each minute of the third hour.
fn third_hour(world: World) -> List<List<Visitor>> {
  traffic = Traffic(world)
  List.filled_by(60, past => traffic.stream(1, 120 + past).list())
}

fn Visitor.is_bid_on(self) -> [Bool; 3] {
  var bids = [false; 3]
  for interest in @interests { bids[interest.campaign] = true }
  bids
}

fn Visitor.mark(self) -> Int? { @interests.first()?.relevance.units }

test "a pool's visitors come evenly from its head start, however they're split" (
  segments: List<Segment>,
) {
  minutes = third_hour(segmented(segments))
  var pools = List<[Bool; 3]>()
  for segment in segments { pools.push_unique(segment.is_bid_on) }

  for number, pool in pools {
    head_start = [0, 37, 14, 51, 28, 5, 42, 19][number]
    total = segments.filter(each => each.is_bid_on == pool).sum(each => Int(each.per_hour))
    var sent = 0
    for past, visitors in minutes {
      sent += visitors.count(visitor => visitor.is_bid_on() == pool)
      expect sent == (head_start + total * (past + 1)) / 60
    }
  }
}

test "each audience sends its own count, evenly and in its place in the minute" (
  segments: List<Segment>,
) {
  minutes =
    third_hour(segmented(segments)).map(visitors => visitors.filter_map(visitor => visitor.mark()))
  expect minutes.all(places => places.is_sorted())
  for place, segment in segments {
    if not segment.is_bid_on.has(true) { continue }
    count = Int(segment.per_hour)
    var sent = 0
    for past, places in minutes {
      sent += places.count(each => each == place)
      expect (sent * 60 - count * (past + 1)).abs() <= 3 * 60
    }

    expect sent == count
  }
}

test "counts that are multiples of 60 come alike in every minute" (per_minute: List<Segment>) {
  segments = per_minute.map(each => Segment { ..each, per_hour: each.per_hour % 5 * 60 })
  var expected = List<Int?>()
  for place, segment in segments {
    mark: Int? = if segment.is_bid_on.has(true) { place } else { none }
    expected.grow_by(segment.per_hour / 60, mark)
  }

  for visitors in third_hour(segmented(segments)) {
    expect visitors.map(visitor => visitor.mark()) == expected
  }
}

type Stride = Int where 1 <= it <= 64

// The campaign may bid on the others too, and have no relevance to them.
test "the audiences that suit a campaign come evenly, however they're listed" (
  per_hour: u8,
  size: AudienceCount,
  stride: Stride,
  bids_on_all: Bool,
) {
  var shoes = samples.campaign("shoes", 100, "nobody", 1)
  for at in 0..size {
    if bids_on_all { shoes.relevance["a{at}"] = 0 }
    if at % stride == 0 { shoes.relevance["a{at}"] = 1 }
  }

  audiences = List.filled_by(size, at => samples.audience("a{at}", per_hour))
  total = size.ceil_div(stride) * per_hour
  var came = 0
  for past, visitors in third_hour(samples.world(audiences, [shoes])) {
    came += visitors.count(visitor => visitor.mark() == fraction_scale)
    expect (came * 60 - total * (past + 1)).abs() <= 3 * 60
  }
}

// Like audiences, of which shoes bids on every `stride`th. Its budget buys each of their visitors
// at the reserve, so an even flow of them keeps it exactly on plan.
fn on_plan(size: Size, per_hour: Size, stride: Size) -> List<Text> {
  audiences = List.filled_by(size, at => samples.audience("a{at}", per_hour))
  var shoes = Campaign {
    ..samples.campaign("shoes", size / stride * per_hour * 24 * 10, "a0", 1),
    opening_bid: 40,
    max_bid: 150,
  }

  for at in 0..size by stride { shoes.relevance["a{at}"] = 1 }
  var town = samples.world(audiences, [shoes], delay: 0)
  town.auction.relevance_floor = 0
  rehearsed_rows(town, stepper(0.25))
}

test "a campaign that's on plan holds its bid, however its audiences are split and listed" {
  printed = on_plan(20, 63, 1)
  expect printed.has("shoes 302,400 302,400 0 overnight 30,240 30,240 1.000 0")
  expect printed.has("shoes {"█".repeat(72)} 40") and printed.last() == "No bids oscillate."

  by_region = on_plan(260, 3, 13)
  expect by_region.has("shoes 14,400 14,400 0 overnight 1,440 1,440 1.000 0")
  expect by_region.has("shoes {"█".repeat(72)} 40") and by_region.last() == "No bids oscillate."
}

test "each region's audiences come as one pool, with its own head start" {
  var audiences = List<Audience>()
  var campaigns: List<Campaign> = [
    Campaign { name: "national", budget: 60_000, opening_bid: 40, max_bid: 150, relevance: Map() },
  ]
  for region in ["north", "south", "east", "west", "coast", "hills"] {
    var local = Campaign {
      name: region,
      budget: 9000,
      opening_bid: 35,
      max_bid: 150,
      relevance: Map(),
    }

    for (segment, by_night, by_day) in [("runners", 16, 50), ("cooks", 8, 25)] {
      var audience = audience_between("{region} {segment}", 8, 24, by_day, 0.2)
      for hour in 0..8 { audience.hourly_visitors[hour] = by_night }
      campaigns[0].relevance[audience.name] = 0.7
      local.relevance[audience.name] = 0.8
      audiences.push(audience)
    }

    campaigns.push(local)
  }

  var town = samples.world(audiences, campaigns, click_rate: 0.5, delay: 0)
  town.clicks.max_delay_minutes = 10
  printed = rehearsed_rows(town, stepper(0.02))
  expect printed[4] == "stepper 113,920 99.9% 361 2 0.809 0.806 100.0% 5.3% 0"
  expect printed[13..20] == [
    "national 60,000 60,000 157 overnight 4,396 1,728 0.764 440",
    "north 9,000 9,000 20 23:56 706 287 0.854 0",
    "south 9,000 9,000 57 23:58 638 292 0.865 0",
    "east 9,000 9,000 31 22:58 699 286 0.852 3",
    "west 9,000 8,920 0 - 661 287 0.861 0",
    "coast 9,000 9,000 65 22:34 620 295 0.856 0",
    "hills 9,000 9,000 31 overnight 632 289 0.859 1",
  ]
}

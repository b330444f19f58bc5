// Spreads each hour's visitors over its minutes. Audiences on which the same campaigns bid are
// spread together, as a pool. One at a time, they'd round alike, and come in bursts.
import ./profile { Profile }
import ./units { Minute, hours_per_day, minutes_per_hour }
import ./world { HourlyVisitors }

// When each audience's visitors come.
pub type Timetable {
  audience_count: Size,
  pools: List<Pool>,
  members: List<List<Size>>,  // for each pool, its audiences' places in the scenario
}

// Forms the pools, and numbers them in the order of their first audiences.
pub fn Timetable.new(profiles: [Profile]) -> Timetable {
  by_campaigns = List
    .filled_by(profiles.size, place => Size(place))
    .group_by(place => profiles[place].typical.map(interest => interest.campaign))
    .values()

  // Like audiences become neighbors, so that those which suit an ad come evenly, however they're
  // listed.
  members = by_campaigns.map(places => places.sorted_by(place => profiles[place].tastes()))
  pools = List.filled_by(members.size, number => {
    Pool(number, members[number].map(place => profiles[place].audience.hourly_visitors))
  })

  Timetable { audience_count: profiles.size, pools, members }
}

// How many visitors each of the scenario's audiences sends in this minute.
pub fn Timetable.arrivals(self, minute: Minute) -> List<Int> {
  var sizes = List.filled(@audience_count, 0)
  for number, pool in @pools {
    for at, size in pool.arrivals(minute) { sizes[@members[number][at]] = size }
  }

  sizes
}

// `head_start` is in sixtieths of a visitor.
pub type Pool { head_start: Int, hours: List<Counts> }

// The audiences' counts for one hour, divided by 60.
data Counts { each_minute: List<Size>, left_over: List<u8> }

// Neighbors in `audiences` come evenly between them, as well as one by one.
pub fn Pool.new(number: Size, audiences: [HourlyVisitors]) -> Pool {
  claim result.is_of(number, audiences)

  // Steps of the golden ratio keep any run of pools well apart.
  million = 1_000_000
  Pool {
    head_start: Int(i128(number) * 618_034 % million) * minutes_per_hour / million,
    hours: List.filled_by(hours_per_day, hour => Counts {
      each_minute: audiences.map(hourly => Size(hourly[hour] / minutes_per_hour)),
      left_over: audiences.map(hourly => u8(hourly[hour] % minutes_per_hour)),
    }),
  }
}

// How many visitors each of the pool's audiences sends in this minute.
pub fn Pool.arrivals(self, minute: Minute) -> List<Size> {
  // Together that depends on the hour's total, and not on how it's split.
  claim every number: Size, audiences: [HourlyVisitors] {
    count = audiences.sum(hourly => hourly[minute / 60])
    if @is_of(number, audiences) {
      result.sum() == sent(number, count, minute % 60 + 1) - sent(number, count, minute % 60)
    }
  }

  counts = @hours[minute / minutes_per_hour]
  past = minute % minutes_per_hour
  spare = total(counts.left_over)
  before = (@head_start + spare * past) / minutes_per_hour
  after = (@head_start + spare * (past + 1)) / minutes_per_hour

  var sizes = copy counts.each_minute
  share_out(before, after, counts.left_over, edit sizes)
  sizes
}

fn total(counts: [u8]) -> Int { counts.sum(count => Int(count)) }

// Adds the left-over visitors from number `before` up to `after`. At any point, each half of the
// audiences has sent its share of them, to the nearest visitor, and so on down.
fn share_out(before: Int, after: Int, left_over: [u8], edit sizes: [Size]) {
  claim sizes.sum() == (old sizes).sum() + after - before

  if before == after { return }
  if left_over.size == 1 {
    sizes[0] += after - before
    return
  }

  half = left_over.size / 2
  part = total(left_over[..half])
  whole = part + total(left_over[half..])
  first_before = (before * part + whole / 2) / whole
  first_after = (after * part + whole / 2) / whole
  share_out(first_before, first_after, left_over[..half], edit sizes[..half])
  share_out(before - first_before, after - first_after, left_over[half..], edit sizes[half..])
}

// How many of an hour's `count` the pool with this number has sent after some of its minutes.
spec fn sent(number: Int, count: Int, minutes: Int) -> Int {
  (golden_step(number) + count * minutes) / 60
}

// 60 times the fractional part of 0.618034 × the number, rounded down.
spec fn golden_step(number: Int) -> Int { 60 * (618_034 * number % 1_000_000) / 1_000_000 }

spec fn Pool.is_of(self, number: Int, audiences: [HourlyVisitors]) -> Bool {
  @head_start == golden_step(number) and @hours.size == 24 and every hour, counts in @hours {
    60 * counts.each_minute.sum() + counts.left_over.sum() == audiences.sum(hourly => hourly[hour])
  }
}

// Plays a day again, with the swings taken out of one campaign's bids.
import ./day { Bidder, Day }
import ./oscillation { Oscillation }
import ./units { Money, minutes_per_day }
import ./world { World }

// A played day, with what it came from and each campaign's oscillations in it.
pub data Original {
  world: read World,
  seed: Int,
  bidders: [Bidder],
  played: read Day,
  oscillations: [List<Oscillation>],
}

fn Original.replay(self, steady: Size) -> Day {
  claim if day.respect_maximums(@bidders, @world) and @played.bid_within_maximums(@world) {
    result.was_played_by_the_rules(@world, @seed)
  }

  var changed = copy @bidders
  bids = oscillation.steadied(@played.campaigns[steady].bids, @oscillations[steady])
  changed[steady] = :scripted(bids)
  day.play(@world, @seed, changed)
}

// What each rival bids in the replay, until it or the steadied campaign runs out. Any later bid
// would answer that campaign's absence, and not its steadiness.
pub fn Original.bids_if_steady(self, steady: Size, rivals: [Size]) -> Map<Size, List<Money>> {
  claim every rival, bids in result { @are_bids_against(steady, rival, bids) }

  if rivals.is_empty() { return Map() }
  replayed = @replay(steady)
  steady_minutes = replayed.campaigns[steady].bids.size
  Map.of(rivals, rival => (rival, copy replayed.campaigns[rival].bids.first_items(steady_minutes)))
}

// For claims. To a proof it's none if the replay doesn't return.
fn Original.replayed(self, steady: Size) -> Day? { @replay(steady) }

// Whether these are the other's bids in the replay, for just the minutes in which both have money.
pub spec fn Original.are_bids_against(self, steady: Size, other: Size, bids: [Money]) -> Bool {
  @replayed(steady) is some(replayed)
    and replayed.campaigns.get(other) is some(answer)
    and bids.size == first_out(replayed, steady, other)
    and bids == answer.bids.first_items(bids.size)
}

// Whether steadying one campaign changes a bid that the other makes from `start` until `end`,
// before either has run out in the replay.
pub spec fn Original.sways(self, steady: Size, other: Size, start: Int, end: Int) -> Bool {
  @replayed(steady) is some(replayed)
    and replayed.campaigns.get(other) is some(answer)
    and @played.campaigns.get(other) is some(actual)
    and differ_between(
      start,
      min(end, first_out(replayed, steady, other)),
      actual.bids,
      answer.bids,
    )
}

// The first minute that either campaign began with no money, or else midnight.
spec fn first_out(played: Day, one: Size, other: Size) -> Size {
  min(
    played.campaigns.get(one)?.ran_out_at else minutes_per_day,
    played.campaigns.get(other)?.ran_out_at else minutes_per_day,
  )
}

// Only the minutes in which both have a bid count.
pub spec fn differ_between(start: Int, end: Int, one: [Money], other: [Money]) -> Bool {
  any now in start..end {
    one.get(now) is some(bid) and other.get(now) is some(other_bid) and bid != other_bid
  }
}

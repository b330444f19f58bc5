// Plays a day again, with the swings taken out of one campaign's bids.
import ./day { Bidder, Day }
import ./oscillation { Oscillation }
import ./units { Money }
import ./world { World }

// A played day, with what it came from and each campaign's oscillations in it.
pub data Original {
  world: read World,
  seed: Int,
  bidders: [Bidder],
  played: read Day,
  oscillations: [List<Oscillation>],
}

fn Original.replay(self, steady: Size) -> Day {
  claim if day.respect_maximums(@bidders, @world) and @played.bid_within_maximums(@world) {
    result.was_played_by_the_rules(@world, @seed)
  }

  var changed = copy @bidders
  bids = oscillation.steadied(@played.campaigns[steady].bids, @oscillations[steady])
  changed[steady] = :scripted(bids)
  day.play(@world, @seed, changed)
}

// What each rival bids in the replay.
pub fn Original.bids_if_steady(self, steady: Size, rivals: [Size]) -> Map<Size, List<Money>> {
  claim every rival, bids in result { @replayed_bids(steady, rival) == bids }

  if rivals.is_empty() { return Map() }
  replayed = @replay(steady)
  Map.of(rivals, rival => (rival, replayed.campaigns[rival].bids))
}

// The same for one rival, for claims. To a proof it's none if the replay doesn't return.
pub fn Original.replayed_bids(self, steady: Size, rival: Size) -> List<Money>? {
  @replay(steady).campaigns[rival].bids
}

// Whether steadying one campaign changes a bid that the other makes from `start` until `end`.
pub spec fn Original.sways(self, steady: Size, other: Size, start: Int, end: Int) -> Bool {
  @replayed_bids(steady, other) is some(replayed)
    and @played.campaigns.get(other) is some(actual)
    and differ_between(start, end, actual.bids, replayed)
}

// Only the minutes in which both have a bid count.
pub spec fn differ_between(start: Int, end: Int, one: [Money], other: [Money]) -> Bool {
  any now in start..end {
    one.get(now) is some(bid) and other.get(now) is some(other_bid) and bid != other_bid
  }
}

// Plays a day again, with the swings taken out of one campaign's bids in each market.
import ./day { Bidder, Day }
import ./oscillation { Oscillation }
import ./units { Money, minutes_per_day }
import ./world { World }

// A played day, with what it came from, and each campaign's oscillations and seat in its market.
pub data Original {
  world: read World,
  seed: Int,
  bidders: [Bidder],
  played: read Day,
  oscillations: [List<Oscillation>],
  seats: [Size],
}

// Steadies the campaign that has this seat in each market.
fn Original.replay(self, seat: Size) -> Day {
  claim if day.respect_maximums(@bidders, @world) and @played.bid_within_maximums(@world) {
    result.was_played_by_the_rules(@world, @seed)
  }

  changed = List.filled_by(@bidders.size, at => {
    if @seats[at] != seat { return @bidders[at] }
    Bidder.scripted(oscillation.steadied(@played.campaigns[at].bids, @oscillations[at]))
  })

  day.play(@world, @seed, changed)
}

// A campaign that's held steady, and a rival in its market.
pub data Pairing { steady: Size, rival: Size }

// What each rival bids in this seat's replay, until it or the steadied campaign runs out. Any later
// bid would answer that campaign's absence, and not its steadiness.
pub fn Original.bids_if_steady(self, seat: Size, pairings: [Pairing]) -> Map<Pairing, List<Money>> {
  claim every each, bids in result {
    if @seats.get(each.steady) == seat { @are_bids_against(each.steady, each.rival, bids) }
  }

  if pairings.is_empty() { return Map() }
  replayed = @replay(seat)
  Map.of(pairings, each => {
    steady_minutes = replayed.campaigns[each.steady].bids.size
    (each, copy replayed.campaigns[each.rival].bids.first_items(steady_minutes))
  })
}

// For claims. To a proof it's none if the replay doesn't return.
fn Original.replayed(self, steady: Size) -> Day? { @replay(try @seats.get(steady)) }

// Whether these are the other's bids in the replay, for just the minutes in which both have money.
pub spec fn Original.are_bids_against(self, steady: Size, other: Size, bids: [Money]) -> Bool {
  @replayed(steady) is some(replayed)
    and replayed.campaigns.get(other) is some(answer)
    and bids.size == first_out(replayed, steady, other)
    and bids == answer.bids.first_items(bids.size)
}

// Whether steadying one campaign changes a bid that the other makes from `start` until `end`,
// before either has run out in the replay.
pub spec fn Original.sways(self, steady: Size, other: Size, start: Int, end: Int) -> Bool {
  @replayed(steady) is some(replayed)
    and replayed.campaigns.get(other) is some(answer)
    and @played.campaigns.get(other) is some(actual)
    and differ_between(
      start,
      min(end, first_out(replayed, steady, other)),
      actual.bids,
      answer.bids,
    )
}

// The first minute that either campaign began with no money, or else midnight.
spec fn first_out(played: Day, one: Size, other: Size) -> Size {
  min(
    played.campaigns.get(one)?.ran_out_at else minutes_per_day,
    played.campaigns.get(other)?.ran_out_at else minutes_per_day,
  )
}

// Only the minutes in which both have a bid count.
pub spec fn differ_between(start: Int, end: Int, one: [Money], other: [Money]) -> Bool {
  any now in start..end {
    one.get(now) is some(bid) and other.get(now) is some(other_bid) and bid != other_bid
  }
}

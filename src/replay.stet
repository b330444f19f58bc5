// Plays a day again with the swings taken out of a campaign's bids, to see what its rivals bid
// then. Markets can't affect one another, so each replay is shared: it steadies the campaign that
// has a given seat in every market.
import cores
import ./day { Bidder, Day }
import ./markets { Seat }
import ./oscillation { Oscillation }
import ./units { Money, minutes_per_day }
import ./world { World }

// A played day, with what it came from, and each campaign's oscillations.
pub data Original {
  world: read World,
  seed: Int,
  bidders: [Bidder],
  played: read Day,
  oscillations: [List<Oscillation>],
}

// A campaign whose bids are watched, and a rival in its market that's held steady.
pub data Pairing { campaign: Size, steady_rival: Size }

// What the replays showed, filed by the seat that each one steadied.
pub type Replays { seats: List<Seat>, by_seat: Map<Seat, BidsByPairing> }

type BidsByPairing = Map<Pairing, List<Money>>

// What the campaign bids, until it or its rival runs out. Any later bid would answer the rival's
// absence, and not its steadiness. The pairing has to be one that was replayed.
pub fn Replays.bids(self, pairing: Pairing) -> [Money] {
  claim every original: Original {
    if @are_of(original) { original.are_replayed_bids(pairing, result) }
  }

  @by_seat[@seats[pairing.steady_rival]][pairing]
}

// Plays one replay for each seat that a steady rival has. These take most of a trial's time.
pub fn Original.replay_all(self, pairings: [Pairing]) -> Replays {
  claim result.are_of(self)

  seats = markets.seats(@world)
  asked = pairings.group_by(pairing => seats[pairing.steady_rival])
  answers = cores.map(asked.keys(), seat => (seat, @bids_for_seat(seat, seats, asked[seat])))
  Replays { seats, by_seat: Map.of_pairs(answers) }
}

// Answers the pairings whose steady rivals have this seat. `seats` has each campaign's.
fn Original.bids_for_seat(self, seat: Seat, seats: [Seat], pairings: [Pairing]) -> BidsByPairing {
  claim if seats == markets.seats(@world) { @answers_for(seat, seats, result) }

  replayed = @replay_seat(seat, seats)
  Map.of(pairings, pairing => {
    rival_minutes = replayed.campaigns[pairing.steady_rival].bids.size
    (pairing, copy replayed.campaigns[pairing.campaign].bids.first_items(rival_minutes))
  })
}

// Steadies the campaign that has this seat in each market.
fn Original.replay_seat(self, seat: Seat, seats: [Seat]) -> Day {
  claim if day.respect_maximums(@bidders, @world) and @played.bid_within_maximums(@world) {
    result.was_played_by_the_rules(@world, @seed)
  }

  changed = List.filled_by(@bidders.size, at => {
    if seats[at] != seat { return @bidders[at] }
    Bidder.scripted(oscillation.steadied(@played.campaigns[at].bids, @oscillations[at]))
  })

  day.play(@world, @seed, changed)
}

// The replay in which this campaign is steady, for claims. To a proof it's none if the replay
// doesn't return.
fn Original.replay_steadying(self, campaign: Size) -> Day? {
  seats = markets.seats(@world)
  @replay_seat(try seats.get(campaign), seats)
}

// Whether each pairing has the bids that this day's replay gives.
pub spec fn Replays.are_of(self, original: Original) -> Bool {
  every seat, answer in @by_seat { original.answers_for(seat, @seats, answer) }
}

spec fn Original.answers_for(self, seat: Seat, seats: [Seat], answer: BidsByPairing) -> Bool {
  every pairing, bids in answer {
    if seats.get(pairing.steady_rival) == seat { @are_replayed_bids(pairing, bids) }
  }
}

// Whether these are the campaign's bids in the replay, for just the minutes in which both have
// money.
pub spec fn Original.are_replayed_bids(self, pairing: Pairing, bids: [Money]) -> Bool {
  @replay_steadying(pairing.steady_rival) is some(replay)
    and replay.campaigns.get(pairing.campaign) is some(replayed)
    and bids.size == first_out(replay, pairing)
    and bids == replayed.bids.first_items(bids.size)
}

// Whether steadying the rival changes a bid that the campaign makes from `start` until `end`,
// before either has run out in the replay.
pub spec fn Original.sways(self, pairing: Pairing, start: Int, end: Int) -> Bool {
  @replay_steadying(pairing.steady_rival) is some(replay)
    and replay.campaigns.get(pairing.campaign) is some(replayed)
    and @played.campaigns.get(pairing.campaign) is some(actual)
    and differ_between(start, min(end, first_out(replay, pairing)), actual.bids, replayed.bids)
}

// The first minute that either of the two began with no money, or else midnight.
spec fn first_out(played: Day, pairing: Pairing) -> Size {
  min(
    played.campaigns.get(pairing.steady_rival)?.ran_out_at else minutes_per_day,
    played.campaigns.get(pairing.campaign)?.ran_out_at else minutes_per_day,
  )
}

// Only the minutes in which both have a bid count.
pub spec fn differ_between(start: Int, end: Int, one: [Money], other: [Money]) -> Bool {
  any now in start..end {
    one.get(now) is some(bid) and other.get(now) is some(other_bid) and bid != other_bid
  }
}

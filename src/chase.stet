// Finds the campaigns whose controllers chase one another.
//
// Two bids can swing in step with no link between them, as when one controller overshoots in two
// separate markets. So this doesn't compare curves. It replays the day with one campaign's bid held
// steady, and sees whose bids come out differently.
import cores
import ./day { Bidder, Day, Hour }
import ./markets
import ./oscillation { Oscillation }
import ./replay { Original, Pairing }
import ./tally { Tally }
import ./units { Minute, Money, minutes_per_hour }
import ./world { World }

// Rivals have to take the top two places in this share of the auctions that each one wins.
const min_meeting_percent = 10

// Steadying one's bid has to move the other's by this share, on average. That's about how far the
// smallest oscillation takes a bid from its trend.
const min_response = 0.05

pub data Findings {
  oscillations: List<List<Oscillation>>,  // for each campaign
  chases: List<Chase>,
}

// A pair may have several chases in a day.
pub fn Findings.pairs(self) -> List<(Size, Size)> {
  Set.of(@chases.map(each => (each.first.campaign, each.second.campaign))).keys()
}

// `meetings` and `shown`, which is the pair's own ads, cover the whole hours that the chase
// touches.
pub data Chase {
  first: Chaser,
  second: Chaser,
  start: Minute,
  end: Minute,
  meetings: Int,
  shown: Tally,
}

// Each of these distances is a share of the bid, averaged over the minutes of the chase before
// either of the pair has run out in the replay.
pub data Chaser {
  campaign: Size,
  response: F64,  // between its bids with the rival swinging and with the rival steady
  swing: F64,     // between its bids and their trend
  swing_if_rival_steady: F64,
}

// A stretch in which two campaigns both oscillated, and often met. It may or may not be a chase.
data Rivalry { first: Size, second: Size, start: Minute, end: Minute, meetings: Int, shown: Tally }

// Each of the two is held steady in turn.
fn Rivalry.pairings(self) -> List<Pairing> {
  [Pairing { steady: @first, rival: @second }, Pairing { steady: @second, rival: @first }]
}

pub fn investigate(world: World, seed: Int, bidders: [Bidder], played: Day) -> Findings {
  // A replay of some other day would differ everywhere, and that would pass for a response.
  proved require identical(played, day.play(world, seed, bidders))

  // Two campaigns are only said to chase if steadying either changes the other's bids meanwhile,
  // while both still have money.
  claim every each in result.chases {
    original = Original {
      world,
      seed,
      bidders,
      played,
      oscillations: result.oscillations,
      seats: markets.seats(world),
    }

    (first, second) = (each.first.campaign, each.second.campaign)
    original.sways(first, second, each.start, each.end)
      and original.sways(second, first, each.start, each.end)
  }

  claim every each in result.chases {
    have_met(each.first.campaign, each.second.campaign, played.hours)
  }

  everyone = List.filled_by(bidders.size, at => Size(at))
  oscillations = everyone.map(at => {
    oscillation.find(played.campaigns[at].bids, max_gap(bidders[at], world))
  })

  met = Set.of(played.hours.flat_map(hour => hour.meetings.keys())).keys().sorted()
  rivalries =
    met.flat_map(((first, second)) => rivalries_between(first, second, oscillations, played))

  prove every each in rivalries { have_met(each.first, each.second, played.hours) }

  // For each seat, what the rivals bid if its campaigns are steady. These replays take most of the
  // time.
  seats = markets.seats(world)
  original = Original { world, seed, bidders, played, oscillations, seats }
  by_seat = rivalries.flat_map(each => each.pairings()).group_by(each => seats[each.steady])
  answers = cores.map(everyone, seat => original.bids_if_steady(seat, by_seat.get(seat) else []))

  prove every seat, answer in answers {
    every each, bids in answer {
      if seats.get(each.steady) == seat { original.are_bids_against(each.steady, each.rival, bids) }
    }
  }

  chases = rivalries.filter_map(rivalry => {
    Rivalry { first, second, start, end, meetings, shown } = rivalry
    first_bids = answers[seats[second]][Pairing { steady: second, rival: first }]
    second_bids = answers[seats[first]][Pairing { steady: first, rival: second }]
    Chase {
      first: try chaser(first, oscillations[first], first_bids, rivalry, played),
      second: try chaser(second, oscillations[second], second_bids, rivalry, played),
      start,
      end,
      meetings,
      shown,
    }
  })

  Findings { oscillations, chases }
}

// A controller that hears of its results later swings more slowly.
fn max_gap(bidder: Bidder, world: World) -> Int {
  interval = if bidder is :paced(pacer) { pacer.controller.every_minutes } else { 0 }
  2 * minutes_per_hour + 3 * (world.clicks.max_delay_minutes + interval)
}

fn rivalries_between(
  first: Size,
  second: Size,
  oscillations: [List<Oscillation>],
  played: Day,
) -> List<Rivalry> {
  claim every each in result { have_met(each.first, each.second, played.hours) }

  oscillations[first].flat_map(one => oscillations[second].filter_map(other => {
    start = max(one.start(), other.start())
    end = min(one.end(), other.end())
    if not (turns_both_ways(one, start, end) and turns_both_ways(other, start, end)) { return none }

    hours = played.hours[start / minutes_per_hour..end / minutes_per_hour + 1]
    meetings = try meetings_of_rivals(first, second, hours)
    shown = tally.total([wins(first, hours), wins(second, hours)])
    Rivalry { first, second, start, end, meetings, shown }
  }))
}

fn turns_both_ways(swings: Oscillation, start: Size, end: Size) -> Bool {
  swings.turns.count(turn => start <= turn <= end) >= 2
}

fn wins(campaign: Size, hours: [Hour]) -> Tally {
  tally.total(hours.map(hour => hour.wins.get(campaign) else Tally {}))
}

spec fn have_met(first: Size, second: Size, hours: [Hour]) -> Bool {
  any hour in hours { hour.meetings.has((first, second)) }
}

// Returns none if the two seldom met. Even a rare meeting can make a replay drift, which isn't a
// chase.
fn meetings_of_rivals(first: Size, second: Size, hours: [Hour]) -> Int? {
  claim if result is not none { have_met(first, second, hours) }

  meetings = hours.sum(hour => hour.meetings.get((first, second)) else 0)
  is_frequent = [first, second].all(campaign => {
    meetings * 100 >= min_meeting_percent * wins(campaign, hours).ads
  })

  if meetings > 0 and is_frequent { meetings } else { none }
}

// Returns none if the campaign bids much the same when its rival is steady, or if either has run
// out in the replay before the rivalry begins. `replayed` is its bids with the rival steady.
fn chaser(
  campaign: Size,
  oscillations: [Oscillation],
  replayed: [Money],
  rivalry: Rivalry,
  played: Day,
) -> Chaser? {
  claim if result is some(found) {
    found.campaign == campaign
      and replay.differ_between(
        rivalry.start,
        rivalry.end,
        played.campaigns[campaign].bids,
        replayed,
      )
  }

  actual = played.campaigns[campaign].bids
  start = rivalry.start
  end = min(rivalry.end, replayed.size)
  if end <= start { return none }

  response = distance(actual[start..end], replayed[start..end])
  if response < min_response { return none }

  Chaser {
    campaign,
    response,
    swing: swing(actual, oscillations, start, end),
    swing_if_rival_steady: swing(replayed, oscillations, start, end),
  }
}

fn swing(bids: [Money], oscillations: [Oscillation], start: Size, end: Size) -> F64 {
  distance(bids[start..end], oscillation.steadied(bids, oscillations)[start..end])
}

// How far apart two curves are, as a share of their average height.
fn distance(one: [Money], other: [Money]) -> F64 {
  claim if one == other { result == 0.0 }

  var apart = 0.0, height = 0.0
  for at, bid in one {
    invariant if one == other { apart == 0.0 }

    apart += F64((other[at] - bid).abs())
    height += (F64(bid) + F64(other[at])) / 2.0
  }

  if apart == 0.0 { 0.0 } else { apart / height }
}

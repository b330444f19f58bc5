// Finds the campaigns whose controllers chase one another.
//
// Two bids can swing in step with no link between them, as when one controller overshoots in two
// separate markets. So this doesn't compare curves. It replays the day with one campaign's bid held
// steady, and sees whose bids come out differently.
import ./day { Bidder, Day, Hour }
import ./oscillation { Oscillation }
import ./tally { Tally }
import ./units { Minute, Money, minutes_per_hour }
import ./world { World }

// Rivals have to take the top two places in this share of the auctions that each one wins.
const min_meeting_percent = 10

// Steadying one's bid has to move the other's by this share, on average. That's about how far the
// smallest oscillation takes a bid from its trend.
const min_response = 0.05

pub data Findings {
  oscillations: List<List<Oscillation>>,  // for each campaign
  chases: List<Chase>,
}

// A pair may have several chases in a day.
pub fn Findings.pairs(self) -> List<(Size, Size)> {
  Set.of(@chases.map(each => (each.first.campaign, each.second.campaign))).keys()
}

// `meetings` and `shown`, which is the pair's own ads, cover the whole hours that the chase
// touches.
pub data Chase {
  first: Chaser,
  second: Chaser,
  start: Minute,
  end: Minute,
  meetings: Int,
  shown: Tally,
}

// Each of these distances is an average over the chase, as a share of the bid.
pub data Chaser {
  campaign: Size,
  response: F64,  // between its bids with the rival swinging and with the rival steady
  swing: F64,     // between its bids and their trend
  swing_if_rival_steady: F64,
}

// A campaign that oscillated, and each campaign's bids had it not.
data Suspect { campaign: Size, oscillations: List<Oscillation>, bids_if_steady: List<List<Money>> }

// `played` is the day that this world, seed and bidders gave.
pub fn investigate(world: World, seed: Int, bidders: [Bidder], played: Day) -> Findings {
  var findings = Findings { oscillations: [], chases: [] }, suspects = List<Suspect>()
  for at, campaign in played.campaigns {
    oscillations = oscillation.find(campaign.live_bids(), max_gap(bidders[at], world))
    findings.oscillations.push(oscillations)
    if oscillations.is_empty() { continue }

    var changed = copy bidders
    changed[at] = :scripted(oscillation.steadied(campaign.bids, oscillations))
    bids_if_steady = day.play(world, seed, changed).campaigns.map(each => each.bids)
    suspects.push(Suspect { campaign: at, oscillations, bids_if_steady })
  }

  for at, first in suspects {
    for second in suspects[at + 1..] {
      findings.chases.append(chases_between(first, second, played))
    }
  }

  findings
}

// A controller that hears of its results later swings more slowly.
fn max_gap(bidder: Bidder, world: World) -> Int {
  interval = if bidder is :paced(pacer) { pacer.controller.every_minutes } else { 0 }
  2 * minutes_per_hour + 3 * (world.clicks.max_delay_minutes + interval)
}

fn chases_between(first: Suspect, second: Suspect, played: Day) -> List<Chase> {
  first.oscillations.flat_map(one => second.oscillations.filter_map(other => {
    start = max(one.start(), other.start())
    end = min(one.end(), other.end())
    if start >= end { return none }

    hours = played.hours[start / minutes_per_hour..end / minutes_per_hour + 1]
    Chase {
      meetings: try meetings_of_rivals(first.campaign, second.campaign, hours),
      first: try chaser(first, second, start, end, played),
      second: try chaser(second, first, start, end, played),
      start,
      end,
      shown: tally.total([wins(first.campaign, hours), wins(second.campaign, hours)]),
    }
  }))
}

fn wins(campaign: Size, hours: [Hour]) -> Tally {
  tally.total(hours.map(hour => hour.wins.get(campaign) else Tally {}))
}

// Returns none if the two seldom met. Even a rare meeting can make a replay drift, which isn't a
// chase.
fn meetings_of_rivals(first: Size, second: Size, hours: [Hour]) -> Int? {
  meetings = hours.sum(hour => hour.meetings.get((first, second)) else 0)
  is_frequent = [first, second].all(campaign => {
    meetings * 100 >= min_meeting_percent * wins(campaign, hours).ads
  })

  if meetings > 0 and is_frequent { meetings } else { none }
}

// Returns none unless the suspect turned both ways in this stretch, and answered the rival's
// swings.
fn chaser(suspect: Suspect, rival: Suspect, start: Size, end: Size, played: Day) -> Chaser? {
  turns = suspect.oscillations.sum(each => each.turns.count(turn => start <= turn <= end))
  if turns < 2 { return none }

  campaign = suspect.campaign
  actual = played.campaigns[campaign].bids
  replayed = rival.bids_if_steady[campaign]
  response = distance(actual[start..end], replayed[start..end])
  if response < min_response { return none }

  Chaser {
    campaign,
    response,
    swing: suspect.swing(actual, start, end),
    swing_if_rival_steady: suspect.swing(replayed, start, end),
  }
}

fn Suspect.swing(self, bids: [Money], start: Size, end: Size) -> F64 {
  distance(bids[start..end], oscillation.steadied(bids, @oscillations)[start..end])
}

// How far apart two curves are, as a share of their average height.
fn distance(one: [Money], other: [Money]) -> F64 {
  var apart = 0.0, height = 0.0
  for at, bid in one {
    apart += F64((other[at] - bid).abs())
    height += (F64(bid) + F64(other[at])) / 2.0
  }

  if apart == 0.0 { 0.0 } else { apart / height }
}

// Finds the campaigns whose controllers chase one another.
//
// Two bids can swing in step with no link between them, as when one controller overshoots in two
// separate markets. So this doesn't compare curves. It replays the day with one campaign's bid held
// steady, and sees whose bids come out differently.
import ./day { Bidder, CampaignDay, Day, Hour }
import ./oscillation { Oscillation }
import ./tally { Tally }
import ./units { Money, minutes_per_hour }
import ./world { World }

// Rivals have to take the top two places in this share of the auctions that each one wins.
const min_meeting_percent = 10

// Steadying one's bid has to move the other's by this share, on average.
const min_response_percent = 10

pub data Findings {
  oscillations: List<List<Oscillation>>,  // for each campaign
  chases: List<Chase>,
  shown_if_steady: Tally?,  // a replay with every oscillation steadied, if there were any
}

pub data Chase { first: Chaser, second: Chaser, start: Size, end: Size, meetings: Int }

// `response` is how far its bids move if its rival's are steadied, as a share of their size.
pub data Chaser { campaign: Size, response: F64, turns: Int, turns_if_rival_steady: Int }

// A campaign that oscillated, and everyone's day had it not.
data Suspect { campaign: Size, oscillations: List<Oscillation>, if_steady: List<CampaignDay> }

// `played` is the day that this world, seed and bidders gave.
pub fn investigate(world: World, seed: Int, bidders: [Bidder], played: Day) -> Findings {
  everyone = List.filled_by(bidders.size, at => Size(at))
  oscillations = everyone.map(at => {
    oscillation.find(played.campaigns[at].live_bids(), max_gap(bidders[at], world))
  })

  swinging = everyone.filter(at => not oscillations[at].is_empty())
  if swinging.is_empty() {
    return Findings { oscillations, chases: [], shown_if_steady: none }
  }

  suspects = swinging.map(at => {
    replay = day.play(world, seed, with_steady(bidders, [at], played, oscillations))
    Suspect { campaign: at, oscillations: oscillations[at], if_steady: replay.campaigns }
  })

  var chases = List<Chase>()
  for at, first in suspects {
    for second in suspects[at + 1..] { chases.append(chases_between(first, second, played)) }
  }

  calm = day.play(world, seed, with_steady(bidders, swinging, played, oscillations))
  Findings {
    oscillations,
    chases,
    shown_if_steady: tally.total(calm.hours.map(hour => hour.shown)),
  }
}

// A controller that hears of its results later swings more slowly.
fn max_gap(bidder: Bidder, world: World) -> Int {
  interval = if bidder is :paced(pacer) { pacer.controller.every_minutes } else { 0 }
  2 * minutes_per_hour + 3 * (world.clicks.max_delay_minutes + interval)
}

fn with_steady(
  bidders: [Bidder],
  chosen: [Size],
  played: Day,
  oscillations: [List<Oscillation>],
) -> List<Bidder> {
  var changed = copy bidders
  for at in chosen {
    changed[at] = :scripted(oscillation.steadied(played.campaigns[at].bids, oscillations[at]))
  }

  changed
}

fn chases_between(first: Suspect, second: Suspect, played: Day) -> List<Chase> {
  first.oscillations.flat_map(one => second.oscillations.filter_map(other => {
    start = max(one.start(), other.start())
    end = min(one.end(), other.end())
    if start >= end { return none }

    hours = played.hours[start / minutes_per_hour..end / minutes_per_hour + 1]
    Chase {
      meetings: try meetings_of_rivals(first.campaign, second.campaign, hours),
      first: try chaser(first, second, start, end, played),
      second: try chaser(second, first, start, end, played),
      start,
      end,
    }
  }))
}

// Returns none if the two seldom met. Even a rare meeting can make a replay drift, which isn't a
// chase.
fn meetings_of_rivals(first: Size, second: Size, hours: [Hour]) -> Int? {
  meetings = hours.sum(hour => hour.meetings.get((first, second)) else 0)
  is_frequent = [first, second].all(campaign => {
    meetings * 100 >= min_meeting_percent * hours.sum(hour => hour.wins.get(campaign) else 0)
  })

  if meetings > 0 and is_frequent { meetings } else { none }
}

// Returns none unless the suspect turned both ways in this stretch, and answered the rival's
// swings.
fn chaser(suspect: Suspect, rival: Suspect, start: Size, end: Size, played: Day) -> Chaser? {
  campaign = suspect.campaign
  actual = played.campaigns[campaign]
  replayed = rival.if_steady[campaign]
  turns = turns_between(actual, start, end)
  response = relative_change(actual.bids[start..end], replayed.bids[start..end])
  if turns < 2 or response * 100.0 < F64(min_response_percent) { return none }

  Chaser { campaign, response, turns, turns_if_rival_steady: turns_between(replayed, start, end) }
}

fn turns_between(campaign: CampaignDay, start: Size, end: Size) -> Int {
  oscillation.turns(campaign.live_bids()).count(turn => start <= turn <= end)
}

fn relative_change(before: [Money], after: [Money]) -> F64 {
  var change = 0.0
  for at, bid in before { change += F64((after[at] - bid).abs()) }
  change / before.sum(bid => F64(bid))
}

// Finds the pairs of campaigns that might be chasing one another. Only these are worth a replay.
import ./day { Day, Hour }
import ./oscillation { Oscillation }
import ./tally { Tally }
import ./units { Minute, minutes_per_hour }

// Rivals have to take the top two places in this share of the auctions that each one wins.
const min_meeting_percent = 10

// A stretch in which two campaigns both oscillated, and often met. It may or may not be a chase.
pub data Rivalry {
  first: Size,
  second: Size,
  start: Minute,
  end: Minute,
  meetings: Int,
  shown: Tally,
}

// `oscillations` has a list for each campaign.
pub fn find_rivalries(oscillations: [List<Oscillation>], played: Day) -> List<Rivalry> {
  claim every each in result { have_met(each.first, each.second, played.hours) }

  met = Set.of(played.hours.flat_map(hour => hour.meetings.keys())).keys().sorted()
  met.flat_map(((first, second)) => rivalries_between(first, second, oscillations, played))
}

pub fn rivalries_between(
  first: Size,
  second: Size,
  oscillations: [List<Oscillation>],
  played: Day,
) -> List<Rivalry> {
  claim every each in result { have_met(each.first, each.second, played.hours) }

  oscillations[first].flat_map(one => oscillations[second].filter_map(other => {
    start = max(one.start(), other.start())
    end = min(one.end(), other.end())
    if not (turns_both_ways(one, start, end) and turns_both_ways(other, start, end)) { return none }

    hours = played.hours[start / minutes_per_hour..end / minutes_per_hour + 1]
    meetings = try meetings_of_rivals(first, second, hours)
    shown = tally.total([wins(first, hours), wins(second, hours)])
    Rivalry { first, second, start, end, meetings, shown }
  }))
}

fn turns_both_ways(swings: Oscillation, start: Size, end: Size) -> Bool {
  swings.turns.count(turn => start <= turn <= end) >= 2
}

fn wins(campaign: Size, hours: [Hour]) -> Tally {
  tally.total(hours.map(hour => hour.wins.get(campaign) else Tally {}))
}

// Returns none if the two seldom met. Even a rare meeting can make a replay drift, which isn't a
// chase.
fn meetings_of_rivals(first: Size, second: Size, hours: [Hour]) -> Int? {
  claim if result is not none { have_met(first, second, hours) }

  meetings = hours.sum(hour => hour.meetings.get((first, second)) else 0)
  is_frequent = [first, second].all(campaign => {
    meetings * 100 >= min_meeting_percent * wins(campaign, hours).ads
  })

  if meetings > 0 and is_frequent { meetings } else { none }
}

pub spec fn have_met(first: Size, second: Size, hours: [Hour]) -> Bool {
  any hour in hours { hour.meetings.has((first, second)) }
}

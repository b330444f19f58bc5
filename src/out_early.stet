// Counts the campaigns that are out early: those with a budget, and no money left before their last
// hour of visitors begins.
import ./auction { Terms }
import ./day { Day }
import ./directory { Directory }
import ./plan { counted_share, reachable_share }
import ./units { hours_per_day, minutes_per_hour }
import ./world { Audience, Campaign, World }

// A controller that aims at the last visitor runs out shortly before then about half the time, so
// a campaign has lasted if it gets as far as its last hour.
pub fn count(played: Day, real: World) -> Int {
  claim result == range_list(0, real.campaigns.size).count(at => missed_an_hour(at, played, real))

  directory = Directory(real.audiences)
  var early = 0
  for at, campaign in real.campaigns {
    minute = played.campaigns[at].ran_out_at else continue
    own = directory.audiences_of(campaign)
    prove every hour in 0..24 {
      has_visitors_in(hour, campaign, own, real.auction)
        == has_visitors_in(hour, campaign, real.audiences, real.auction)
    }

    last = last_hour(campaign, own, real.auction) else continue
    if campaign.budget > 0 and minute < last * minutes_per_hour { early += 1 }
  }

  early
}

// The last hour in which visitors come from an audience that a traffic plan would count.
fn last_hour(campaign: Campaign, audiences: [Audience], terms: Terms) -> Size? {
  claim if result is some(last) {
    last < 24 and has_visitors_in(last, campaign, audiences, terms)
  }

  claim every hour in 0..24 {
    if has_visitors_in(hour, campaign, audiences, terms) { result is some(last) and hour <= last }
  }

  reached = audiences.filter(each => reachable_share(campaign, each, terms) > 0)
  for hour in reverse 0..hours_per_day {
    if reached.any(audience => audience.hourly_visitors[hour] > 0) { return hour }
  }

  none
}

// Whether a campaign had a budget, and had run out before some hour of its visitors began. So one
// that has money when the last of them begins hasn't, and nor has one with no such hour.
pub spec fn missed_an_hour(at: Int, played: Day, real: World) -> Bool {
  real.campaigns.get(at) is some(campaign)
    and campaign.budget > 0
    and played.campaigns.get(at)?.ran_out_at is some(minute)
    and any hour in 0..24 {
      minute < hour * 60 and has_visitors_in(hour, campaign, real.audiences, real.auction)
    }
}

// Whether visitors come in this hour from an audience whose share is above 0.
spec fn has_visitors_in(
  hour: Int,
  campaign: Campaign,
  audiences: [Audience],
  terms: Terms,
) -> Bool {
  any audience in audiences {
    (audience.hourly_visitors.get(hour) else 0) > 0 and counted_share(campaign, audience, terms) > 0
  }
}

// All of a scenario that's the same whichever controller is tried: the auction, the traffic and the
// campaigns.
import json { Json }
import ./auction { Terms }
import ./units { Fraction, Money, Price, hours_per_day }

pub type Name = Text where is_name(it), "can't be blank or have control characters"

fn is_name(text: Str) -> Bool {
  not text.is_blank() and not text.chars.any(letter => letter.is_unsafe_to_print())
}

pub data World {
  auction: Terms,
  clicks: Clicks,
  audiences: List<Audience>,
  campaigns: List<Campaign>,
}

pub fn World.budget(self) -> i128 { @campaigns.sum(campaign => i128(campaign.budget)) }

// Campaigns and audiences are given by their places in the lists.
pub spec fn World.bids_on(self, campaign: Int, audience: Int) -> Bool {
  @campaigns.get(campaign) is some(bidder)
    and @audiences.get(audience) is some(target)
    and bidder.relevance.has(target.name)
}

pub spec fn World.share_an_audience(self, one: Int, other: Int) -> Bool {
  any audience in 0..@audiences.size { @bids_on(one, audience) and @bids_on(other, audience) }
}

pub spec fn World.is_same_but_for_boosts(self, other: World) -> Bool {
  identical(other, World { ..self, campaigns: other.campaigns })
    and other.campaigns.size == @campaigns.size
    and every at, campaign in @campaigns {
      identical(other.campaigns[at], Campaign { ..campaign, boost: other.campaigns[at].boost })
    }
}

// An ad is clicked with a chance of `rate` times its relevance.
pub data Clicks { rate: Fraction, min_delay_minutes: Size, max_delay_minutes: Size }
  where min_delay_minutes <= max_delay_minutes, "min_delay_minutes is above max_delay_minutes"

pub type HourlyVisitors = List<Size>
  where it.size == hours_per_day, "must have 24 numbers, one for each hour"

pub data Audience {
  name: Name,
  hourly_visitors: HourlyVisitors,
  relevance_spread: Fraction = 0,  // how far a visitor's taste can be from the audience's
}

pub data Campaign {
  name: Name,
  budget: Money,
  opening_bid: Price,
  max_bid: Price,
  relevance: Map<Name, Fraction>,  // for each audience that it bids on
  boost: Fraction = 0,             // added to its relevance when the ad competes, and nowhere else
  controller: Name? = none,        // one that it keeps, whichever is being tried
} where opening_bid <= max_bid, "opening_bid is above max_bid"

pub World is Json

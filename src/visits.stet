// A day's record of who came and what they were shown. Only claims read it, so it's never built.
import ./auction { Offer, Sale }
import ./traffic { Visitor }
import ./units { Fraction, Minute, Money, minutes_per_day, minutes_per_hour }
import ./world { World }

pub data Visit {
  minute: Minute,
  visitor: Visitor,
  bids: List<Money?>,  // for each campaign, or none if it had run out
  offers: List<Offer>,
  sale: Sale?,
}

// The auction had one offer from each campaign that was interested and still bidding, with its
// boost.
pub spec fn Visit.was_auctioned(self, world: World) -> Bool {
  opaque

  @offers == offers_for(@visitor, @bids, world)
    and auction.sell(@offers, world.auction) returns _
    and @sale == auction.sell(@offers, world.auction)
}

pub spec fn offers_for(visitor: Visitor, bids: [Money?], world: World) -> [Offer] {
  visitor.interests.filter_map(interest => {
    bid = try bids.get(interest.campaign)
    boost = try world.campaigns.get(interest.campaign)?.boost
    Offer { campaign: interest.campaign, bid: try bid, relevance: interest.relevance, boost }
  })
}

// The relevance of the ad that this campaign showed, if it won.
pub spec fn Visit.shown_by(self, campaign: Int) -> Fraction? {
  sale = try @sale
  if sale.winner.campaign == campaign { sale.winner.relevance } else { none }
}

// The relevance of the ad, if one was shown in this hour.
pub spec fn Visit.shown_in(self, hour: Int) -> Fraction? {
  if @minute / minutes_per_hour == hour { @sale?.winner.relevance } else { none }
}

// The auction's price, if this campaign won and the visitor clicked.
pub spec fn Visit.owed_by(self, campaign: Int, click_rate: Fraction) -> Money? {
  relevance = try @shown_by(campaign)
  if relevance.units * click_rate.units >= @visitor.click_threshold { @sale?.price } else { none }
}

// What a campaign owes for the clicks whose delay is over before the minute `end`.
pub spec fn due_before(end: Int, visits: [Visit], campaign: Int, click_rate: Fraction) -> Int {
  visits.sum(visit => {
    is_due = visit.minute + visit.visitor.click_delay < end
    if is_due { visit.owed_by(campaign, click_rate) else 0 } else { 0 }
  })
}

// Who came, and when.
pub spec fn arrivals(visits: [Visit]) -> [(Minute, Visitor)] {
  visits.map(visit => (visit.minute, visit.visitor))
}

// Who is to come before the minute `end`, and when. No controller has a say in that.
pub spec fn arrivals_before(end: Int, world: World, seed: Int) -> [(Minute, Visitor)] {
  if not (0 < end <= minutes_per_day) { return [] }
  arrivals_before(end - 1, world, seed)
    + arriving(traffic.visitors_in(world, seed, end - 1), end - 1)
}

pub spec fn arriving(visitors: [Visitor], minute: Minute) -> [(Minute, Visitor)] {
  visitors.map(visitor => (minute, visitor))
}

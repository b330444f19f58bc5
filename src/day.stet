// Plays a day of auctions. In each minute the bids are set, the visitors are served, and then the
// clicks that are due are charged.
part day_rules

import ./auction { Offer, Sale }
import ./billing { Billing }
import ./pacer { Pacer }
import ./profile { Interest }
import ./tally { Tally }
import ./traffic { Traffic, Visitor }
import ./units { Fraction, Minute, Money, hours_per_day, minutes_per_day, minutes_per_hour }
import ./visits { Visit }
import ./world { World }

// `campaigns` are in the same order as the world's.
pub data Day {
  campaigns: List<CampaignDay>,
  hours: List<Hour>,
  visits: ProofOnly<List<Visit>> = proof_only([]),
}

pub data CampaignDay {
  billing: Billing,
  bids: List<Money> = [],      // one for each minute, until it ran out
  ran_out_at: Minute? = none,  // the first minute that it began with no money
  shown: Tally = Tally {},
  lowest_relevance: Fraction? = none,
}

pub data Hour {
  visitors: Int = 0,
  shown: Tally = Tally {},
  wins: Map<Size, Tally> = Map(),  // by campaign

  // How often two campaigns took the top two places. The one that's listed earlier comes first.
  meetings: Map<(Size, Size), Int> = Map(),
}

fn Hour.record(edit self, sale: Sale, pushes_aside: Bool) {
  claim @visitors == old @visitors and @shown.ads == old @shown.ads + 1
  claim @shown.relevance_units == old @shown.relevance_units + sale.winner.relevance.units
  claim every pair, _ in @meetings {
    (old @meetings).has(pair)
      or (sale.runner_up is some(rival)
        and (pair == (sale.winner.campaign, rival.campaign)
          or pair == (rival.campaign, sale.winner.campaign)))
  }

  winner = sale.winner.campaign
  @shown.add(sale.winner.relevance, pushes_aside)
  @wins.get_or_insert(winner, Tally {}).add(sale.winner.relevance, pushes_aside)
  if sale.runner_up?.campaign is some(rival) {
    @meetings.increment((min(winner, rival), max(winner, rival)))
  }
}

// What sets a campaign's bid: a controller, or a list with a bid for each minute. If the campaign
// outlasts the list, its last bid holds.
pub type Bidder = paced(Pacer) | scripted(List<Money>)

fn Bidder.bid_at(edit self, now: Minute, remaining: Money) -> Money {
  claim every most: Money {
    if (old self).stays_within(most) { result <= most and @stays_within(most) }
  }

  match edit self {
    :paced(pacer) => {
      pacer.advance(now, remaining)
      pacer.bid
    }
    :scripted(bids) => bids[min(now, bids.size - 1)]
  }
}

pub fn play(world: World, seed: Int, take bidders: List<Bidder>) -> Day {
  require bidders.size == world.campaigns.size

  claim result.kept_rules_at_any_bids(world, seed)
  claim if respect_maximums(old bidders, world) { result.bid_within_maximums(world) }

  var day = Day {
    campaigns: world.campaigns.map(campaign => CampaignDay { billing: Billing(campaign.budget) }),
    hours: List.filled(hours_per_day, Hour {}),
  }

  traffic = Traffic(world)
  for now in 0..minutes_per_day {
    invariant day.keeps_rules(world) and day.has_bids_until(now)
    invariant day.is_charged_until(now, world)
    invariant visits.arrivals(day.visits) == visits.arrivals_before(now, world, seed)
    invariant if respect_maximums(old bidders, world) {
      respect_maximums(bidders, world) and day.bid_within_maximums(world)
    }

    day.begin_minute(now, edit bidders)
    for visitor in traffic.stream(seed, now) {
      invariant day.keeps_rules(world) and day.has_bids_until(now + 1)
      invariant day.is_charged_until(now, world) and _rest.is_from(world)
      invariant visits.arrivals(day.visits) + visits.arriving(_rest.remaining(), now)
        == visits.arrivals_before(now + 1, world, seed)
      invariant if respect_maximums(old bidders, world) { day.bid_within_maximums(world) }

      day.serve(visitor, now, world)
    }

    day.end_minute(now)
  }

  for edit campaign in day.campaigns { campaign.billing.end_day() }
  proof day.auctions_do_no_harm(world)
  day
}

fn Day.begin_minute(edit self, now: Minute, edit bidders: [Bidder]) {
  proved require @has_bids_until(now)

  claim @has_bids_until(now + 1)
  claim every world: World {
    if (old self).is_charged_until(now, world) { @is_charged_until(now, world) }
  }

  claim every world: World {
    if (old self).keeps_rules(world) { @keeps_rules(world) }
  }

  claim every world: World {
    if respect_maximums(old bidders, world) and (old self).bid_within_maximums(world) {
      respect_maximums(bidders, world) and @bid_within_maximums(world)
    }
  }

  for at, edit campaign in @campaigns { campaign.begin_minute(now, edit bidders[at]) }
}

fn CampaignDay.begin_minute(edit self, now: Minute, edit bidder: Bidder) {
  if @ran_out_at is not none { return }

  remaining = @billing.account.remaining()
  if remaining == 0 { @ran_out_at = now } else { @bids.push(bidder.bid_at(now, remaining)) }
}

fn Day.serve(edit self, visitor: Visitor, now: Minute, world: World) {
  proved require @keeps_rules(world) and @has_bids_until(now + 1) and visitor.is_from(world)

  claim @keeps_rules(world) and @has_bids_until(now + 1)
  claim if (old self).bid_within_maximums(world) { @bid_within_maximums(world) }
  claim if (old self).charged_on_time(world, now) { @charged_on_time(world, now) }
  claim if (old self).bid_until_spent(world) { @bid_until_spent(world) }
  claim if (old self).awaits_later_clicks(now, world) { @awaits_later_clicks(now, world) }
  claim visits.arrivals(@visits) == visits.arrivals(old @visits) + [(now, visitor)]

  hour = now / minutes_per_hour
  @hours[hour].visitors += 1
  sale = @hold_auction(visitor, now, world) else return
  relevance = sale.winner.relevance

  pushes_aside = @pushes_aside(relevance, visitor, world)
  @hours[hour].record(sale, pushes_aside)

  edit winner = @campaigns[sale.winner.campaign]
  winner.shown.add(relevance, pushes_aside)
  winner.lowest_relevance = min(relevance, winner.lowest_relevance else relevance)
  if visitor.clicks(relevance, world.clicks.rate) {
    winner.billing.add_click(sale.price, now, visitor.click_delay)
  }
}

// Whether a more relevant ad would have won at the opening bids.
fn Day.pushes_aside(self, relevance: Fraction, visitor: Visitor, world: World) -> Bool {
  // Often there's no better ad, which saves a second auction.
  if visitor.interests.all(interest => interest.relevance <= relevance) { return false }

  offers = @offers(visitor, world, at => world.campaigns[at].opening_bid)
  auction.sell(offers, world.auction) is some(unpaced) and unpaced.winner.relevance > relevance
}

// Sells the slot at this minute's bids, and notes the visit.
fn Day.hold_auction(edit self, visitor: Visitor, now: Minute, world: World) -> Sale? {
  proved require @has_bids_until(now + 1)

  claim @visits.last() is some(visit) and visit.sale == result and visit.was_auctioned(world)
  claim if visitor.is_from(world) and result is some(sold) and sold.runner_up is some(rival) {
    world.share_an_audience(sold.winner.campaign, rival.campaign)
  }

  // A new visit doesn't change what was due before it.
  claim every at in 0..@campaigns.size {
    rate = world.clicks.rate
    every end in 0..=now {
      visits.due_before(end, @visits, at, rate) == visits.due_before(end, old @visits, at, rate)
    }
  }

  offers = @offers(visitor, world, at => @campaigns[at].bids[now])
  sale = auction.sell(offers, world.auction)
  spec bids = @campaigns.map(campaign => campaign.bids.get(now))
  prove offers == visits.offers_for(visitor, bids, world)
  @visits = proof_only(@visits + [Visit { minute: now, visitor, bids, offers, sale }])
  sale
}

// Those of the campaigns that still have money.
fn Day.offers(self, visitor: Visitor, world: World, bid_of: fn(Size) -> Money) -> List<Offer> {
  var offers = List<Offer>()
  offers.reserve(visitor.interests.size)
  for interest in visitor.interests {
    campaign = interest.campaign
    if @campaigns[campaign].ran_out_at is not none { continue }
    boost = world.campaigns[campaign].boost
    offers.push(Offer { campaign, bid: bid_of(campaign), relevance: interest.relevance, boost })
  }

  offers
}

fn Day.end_minute(edit self, now: Minute) {
  proved require @has_bids_until(now + 1)

  claim @has_bids_until(now + 1)
  claim every world: World {
    if (old self).keeps_rules(world) { @keeps_rules(world) }
  }

  claim every world: World {
    if (old self).bid_within_maximums(world) { @bid_within_maximums(world) }
  }

  claim every world: World {
    if (old self).is_charged_until(now, world) { @is_charged_until(now + 1, world) }
  }

  for edit campaign in @campaigns { campaign.billing.end_minute(now) }
}

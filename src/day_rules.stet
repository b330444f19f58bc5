// The rules of a played day, for claims. They tie the numbers in the report to the day's visits.
part of day

// Only the world and the seed decide who came.
pub spec fn Day.met_visitors_of(self, world: World, seed: Int) -> Bool {
  visits.arrivals(@visits) == visits.arrivals_before(minutes_per_day, world, seed)
}

// Each visitor's ad is the one that an auction picks, at the bids that the report gives.
pub spec fn Day.held_each_auction(self, world: World) -> Bool {
  every visit in @visits {
    visit.was_auctioned(world)
      and visit.bids.size == @campaigns.size
      and every at, campaign in @campaigns { visit.bids[at] == campaign.bids.get(visit.minute) }
  }
}

// No click costs more than the bid that the report gives for its campaign and minute.
pub spec fn Day.charged_within_bids(self) -> Bool {
  every visit in @visits {
    if visit.sale is some(sale) {
      @campaigns.get(sale.winner.campaign)?.bids.get(visit.minute) is some(bid)
        and sale.price <= bid
    }
  }
}

pub spec fn Day.bid_within_maximums(self, world: World) -> Bool {
  @campaigns.size == world.campaigns.size and every at, campaign in @campaigns {
    every bid in campaign.bids { bid <= world.campaigns[at].max_bid }
  }
}

// Whether each bidder is set up for its campaign's maximum.
pub spec fn respect_maximums(bidders: [Bidder], world: World) -> Bool {
  bidders.size == world.campaigns.size
    and every at, bidder in bidders { bidder.stays_within(world.campaigns[at].max_bid) }
}

spec fn Bidder.stays_within(self, most: Money) -> Bool {
  match self {
    :paced(pacer) => pacer.max_bid <= most
    :scripted(bids) => every bid in bids { bid <= most }
  }
}

// No visitor saw an ad that was below the floor for them.
pub spec fn Day.kept_the_floor(self, world: World) -> Bool {
  every visit in @visits {
    if visit.sale?.winner is some(ad) {
      ad.relevance >= world.auction.relevance_floor
        and visit.visitor.interests.has(Interest { campaign: ad.campaign, relevance: ad.relevance })
    }
  }
}

// A campaign's count of ads, and their total and lowest relevance, are those of the ads it showed.
pub spec fn Day.counted_each_ad(self) -> Bool {
  every at, campaign in @campaigns {
    campaign.shown.ads == @visits.count(visit => visit.shown_by(at) is not none)
      and campaign.shown.relevance_units == @visits.sum(visit => visit.shown_by(at)?.units else 0)
      and is_lowest_shown(campaign.lowest_relevance, at, @visits)
  }
}

spec fn is_lowest_shown(relevance: Fraction?, campaign: Int, record: [Visit]) -> Bool {
  lowest = relevance else return every visit in record { visit.shown_by(campaign) is none }
  (any visit in record { visit.shown_by(campaign) == lowest })
    and every visit in record { lowest <= (visit.shown_by(campaign) else 1) }
}

// An hour's visitors, ads and total relevance are those of the visits in it.
pub spec fn Day.counted_each_hour(self) -> Bool {
  @hours.size == hours_per_day and every at, hour in @hours {
    hour.visitors == @visits.count(visit => visit.minute / minutes_per_hour == at)
      and hour.shown.ads == @visits.count(visit => visit.shown_in(at) is not none)
      and hour.shown.relevance_units == @visits.sum(visit => visit.shown_in(at)?.units else 0)
  }
}

// Each click was billed once, to the winner, at the auction's price, and nothing else was.
pub spec fn Day.billed_each_click(self, world: World) -> Bool {
  rate = world.clicks.rate
  every at, campaign in @campaigns {
    campaign.billing.clicks == @visits.count(visit => visit.owed_by(at, rate) is not none)
      and campaign.billing.click_value == @visits.sum(visit => visit.owed_by(at, rate) else 0)
  }
}

// Until `end`, the spending curve has each click in the hour in which its delay ended, as far as
// the budget goes.
pub spec fn Day.charged_on_time(self, world: World, end: Int) -> Bool {
  every at, campaign in @campaigns {
    account = campaign.billing.account
    every hour in 0..=hours_per_day {
      due = visits.due_before(hour * minutes_per_hour, @visits, at, world.clicks.rate)
      if hour * minutes_per_hour <= end { account.spent_before(hour) == min(due, account.budget) }
    }
  }
}

// A campaign bids in just those minutes that begin before its clicks have used up its budget.
pub spec fn Day.bid_until_spent(self, world: World) -> Bool {
  every at, campaign in @campaigns {
    last = campaign.ran_out_at else (campaign.bids.size - 1)
    every minute in 0..=last {
      due = visits.due_before(minute, @visits, at, world.clicks.rate)
      (minute < campaign.bids.size) == (due < campaign.billing.account.budget)
    }
  }
}

// Campaigns are only counted as meeting if they bid on the same audience.
pub spec fn Day.met_only_rivals(self, world: World) -> Bool {
  every hour in @hours {
    every (one, other), _ in hour.meetings { world.share_an_audience(one, other) }
  }
}

// All that's proved of a finished day.
pub spec fn Day.was_played_by_the_rules(self, world: World, seed: Int) -> Bool {
  @kept_rules_at_any_bids(world, seed) and @bid_within_maximums(world)
}

// The rules that don't depend on how the bidders were set up. A new rule of a finished day goes
// here.
pub spec fn Day.kept_rules_at_any_bids(self, world: World, seed: Int) -> Bool {
  @keeps_rules(world)
    and @met_visitors_of(world, seed)
    and @charged_within_bids()
    and @kept_the_floor(world)
    and @charged_on_time(world, minutes_per_day)
    and @bid_until_spent(world)
    and every at, campaign in @campaigns {
      // The record has no bid that wasn't offered, so nothing can be measured on one.
      campaign.bids.size == (campaign.ran_out_at else minutes_per_day)
        and campaign.billing.is_settled()
        and campaign.billing.account.spent <= world.campaigns[at].budget
    }
}

// What holds all through the day.
spec fn Day.keeps_rules(self, world: World) -> Bool {
  @campaigns.size == world.campaigns.size
    and (every at, campaign in @campaigns {
      campaign.billing.account.budget == world.campaigns[at].budget
    })
    and @held_each_auction(world)
    and @counted_each_ad()
    and @counted_each_hour()
    and @billed_each_click(world)
    and @met_only_rivals(world)
}

// The clicks that were due before `now` have been charged, and the rest are waiting for their
// minute.
spec fn Day.is_charged_until(self, now: Int, world: World) -> Bool {
  @charged_on_time(world, now) and @bid_until_spent(world) and @awaits_later_clicks(now, world)
}

spec fn Day.awaits_later_clicks(self, now: Int, world: World) -> Bool {
  every at, campaign in @campaigns {
    campaign.billing.has_reached(now) and every end in now..=minutes_per_day {
      campaign.billing.due_before(end) == visits.due_before(end, @visits, at, world.clicks.rate)
    }
  }
}

// The bids are set for this many minutes, or until the money ran out, and no visit is later.
spec fn Day.has_bids_until(self, end: Int) -> Bool {
  (every campaign in @campaigns {
    campaign.bids.size == (campaign.ran_out_at else end) and (campaign.ran_out_at else -1) < end
  }) and every visit in @visits { visit.minute < end }
}

proof fn Day.auctions_do_no_harm(self, world: World) {
  require @held_each_auction(world)

  claim @kept_the_floor(world)
  claim @charged_within_bids()
}

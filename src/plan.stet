// A plan shares a campaign's money over the day, by giving each hour a weight. A traffic plan
// counts only the visitors whom the ad could be shown to.
import ./auction { Offer, Terms }
import ./controller { Plan }
import ./units { Fraction, fraction_scale, hours_per_day }
import ./world { Audience, Campaign }

pub fn hour_weights_for(
  plan: Plan,
  campaign: Campaign,
  audiences: [Audience],
  terms: Terms,
) -> List<i128> {
  match plan {
    :even => List.filled(hours_per_day, i128(1))
    :traffic => {
      var weights = List.filled(hours_per_day, i128(0))
      for audience in audiences {
        share = reachable_share(campaign, audience, terms)
        if share == 0 { continue }
        for hour, edit weight in weights {
          weight += i128(audience.hourly_visitors[hour]) * share.units
        }
      }

      weights
    }
  }
}

// The share of an audience that the ad could be shown to with its boost, at its maximum bid,
// rounded down.
pub fn reachable_share(campaign: Campaign, audience: Audience, terms: Terms) -> Fraction {
  claim result.units == counted_share(campaign, audience, terms)

  // No money is saved for an audience in which the ad can't be shown to anyone.
  claim if result > 0 {
    campaign.relevance.get(audience.name) is some(typical)
      and could_show(campaign, typical.units + audience.relevance_spread.units, terms)
  }

  typical = campaign.relevance.get(audience.name) else return 0
  least = terms.least_relevance(campaign.max_bid, campaign.boost) else return 0
  spread = audience.relevance_spread.units
  (lowest, highest) = (typical.units - spread, typical.units + spread)

  // A relevance stops at 0 and at 1. That only takes it across `least` if 0 is enough, as it can be
  // with a boost and no floor.
  first = if least == 0 { lowest } else { max(lowest, least.units) }
  reaching = max(highest + 1 - first, 0)
  proof count_from_least(campaign, terms, first, lowest, highest + 1)
  Fraction.units(reaching * fraction_scale / (highest - lowest + 1))
}

pub spec fn planned_weight(
  plan: Plan,
  hour: Int,
  campaign: Campaign,
  audiences: [Audience],
  terms: Terms,
) -> Int {
  match plan {
    :even => 1
    :traffic => audiences.sum(audience => {
      (audience.hourly_visitors.get(hour) else 0) * counted_share(campaign, audience, terms)
    })
  }
}

// Tries the maximum bid at every relevance that a visitor can have. The share is in a Fraction's
// units, rounded down.
pub spec fn counted_share(campaign: Campaign, audience: Audience, terms: Terms) -> Int {
  typical = campaign.relevance.get(audience.name) else return 0
  spread = audience.relevance_spread.units
  drawn = range_list(typical.units - spread, typical.units + spread + 1)
  drawn.count(units => could_show(campaign, units, terms)) * fraction_scale / drawn.size
}

spec fn could_show(campaign: Campaign, units: Int, terms: Terms) -> Bool {
  relevance = Fraction.units(min(max(units, 0), fraction_scale))
  Offer { campaign: 0, bid: campaign.max_bid, relevance, boost: campaign.boost }.qualifies(terms)
}

proof fn count_from_least(campaign: Campaign, terms: Terms, least: Int, start: Int, end: Int) {
  require every units in start..end { could_show(campaign, units, terms) == (units >= least) }
  decreases end - start

  claim range_list(start, end).count(units => could_show(campaign, units, terms))
    == max(end - max(start, least), 0)

  if start < end { count_from_least(campaign, terms, least, start, end - 1) }
}

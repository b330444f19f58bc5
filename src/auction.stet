// A second-price auction for one visitor's ad slot, in which bids are weighted by relevance.
import ./units { Fraction, Money, Price, fraction_scale }

// `reserve_price` is the least that a click on a perfectly relevant ad can cost.
pub data Terms { relevance_floor: Fraction, reserve_price: Price }

// `relevance` is the ad's true one. The boost raises its score, but can't lift it over the floor.
pub data Offer { campaign: Size, bid: Money, relevance: Fraction, boost: Fraction }

// `price` is what the winner owes if the visitor clicks.
pub data Sale { winner: Offer, runner_up: Offer?, price: Money }

fn weighted(amount: Money, relevance: Fraction) -> i128 { i128(amount) * relevance.units }

fn Offer.boosted_relevance(self) -> Fraction {
  Fraction.units(min(@relevance.units + @boost.units, fraction_scale))
}

fn Offer.score(self) -> i128 { weighted(@bid, @boosted_relevance()) }

fn Terms.reserve_score(self) -> i128 { i128(@reserve_price) * fraction_scale }

fn Terms.admits(self, offer: Offer) -> Bool {
  offer.relevance >= @relevance_floor and offer.score() >= @reserve_score()
}

fn Offer.outranks(self, other: Offer) -> Bool {
  @score() > other.score() or (@score() == other.score() and @relevance > other.relevance)
}

// The claims have their own terms, so that a slip in the helpers above can't change them too.
spec fn Offer.worth(self) -> Int { @worth_at(@bid) }

spec fn Offer.worth_at(self, bid: Int) -> Int {
  bid * min(@relevance.units + @boost.units, fraction_scale)
}

pub spec fn Offer.qualifies(self, terms: Terms) -> Bool {
  @relevance >= terms.relevance_floor and @worth() >= terms.reserve_price * fraction_scale
}

// Whether `second` is worth the most of the offers that qualify, once the best is left out.
spec fn comes_second(second: Offer?, offers: [Offer], terms: Terms) -> Bool {
  rival = second else return offers.count(offer => offer.qualifies(terms)) <= 1
  offers.has(rival)
    and rival.qualifies(terms)
    and offers.count(offer => offer.qualifies(terms) and offer.worth() > rival.worth()) <= 1
    and offers.count(offer => offer.qualifies(terms) and offer.worth() >= rival.worth()) >= 2
}

// Returns none if the slot stays empty. Of offers that rank the same, the first wins.
pub fn sell(offers: [Offer], terms: Terms) -> Sale? {
  claim (result is none) == every offer in offers { not offer.qualifies(terms) }
  claim if result is some(sale) { offers.has(sale.winner) }
  claim if result is some(sale) { sale.winner.relevance >= terms.relevance_floor }
  claim if result is some(sale) { terms.reserve_price <= sale.price <= sale.winner.bid }
  claim if result is some(sale) {
    every offer in offers {
      offer.relevance < terms.relevance_floor or offer.worth() <= sale.winner.worth()
    }
  }

  // A tie never goes to the less relevant ad.
  claim if result is some(sale) {
    every offer in offers {
      if offer.worth() == sale.winner.worth() { offer.relevance <= sale.winner.relevance }
    }
  }

  // The price is the least whole bid that matches the runner-up, or else the reserve.
  claim if result is some(sale) { comes_second(sale.runner_up, offers, terms) }
  claim if result is some(sale) {
    to_match = sale.runner_up?.worth() else (terms.reserve_price * fraction_scale)
    sale.winner.worth_at(sale.price - 1) < to_match <= sale.winner.worth_at(sale.price)
  }

  var best: Offer? = none, runner_up: Offer? = none
  for at, offer in offers {
    invariant if best is some(first) { terms.admits(first) and offers[..at].has(first) }
    invariant every seen in offers[..at] {
      if seen.qualifies(terms) { best is some(first) and not seen.outranks(first) }
    }

    invariant comes_second(runner_up, offers[..at], terms)

    if not terms.admits(offer) { continue }
    if leads(offer, best) {
      runner_up = best
      best = offer
    } else if leads(offer, runner_up) {
      runner_up = offer
    }
  }

  winner = try best
  score_to_match = runner_up?.score() else terms.reserve_score()
  Sale { winner, runner_up, price: least_bid(score_to_match, winner.boosted_relevance()) }
}

fn leads(offer: Offer, holder: Offer?) -> Bool { offer.outranks(holder else return true) }

// The least true relevance at which this offer reaches both the floor and the reserve, if any does.
pub fn Terms.least_relevance(self, bid: Price, boost: Fraction) -> Fraction? {
  claim every relevance: Fraction {
    Offer { campaign: 0, bid, relevance, boost }.qualifies(self)
      == (result is some(least) and relevance >= least)
  }

  if bid < @reserve_price { return none }
  least_boosted = Int((@reserve_score() + bid - 1) / bid)
  Fraction.units(max(@relevance_floor.units, least_boosted - boost.units))
}

// The least whole bid that reaches this score.
fn least_bid(score: i128, relevance: Fraction) -> Money {
  require score > 0 and relevance > 0
  claim (result - 1) * relevance.units < score <= result * relevance.units

  Int((score + relevance.units - 1) / relevance.units)
}

// A second-price auction for one visitor's ad slot, in which bids are weighted by relevance.
import ./units { Fraction, Money, Price, fraction_scale }

// `reserve_price` is the least that a click on a perfectly relevant ad can cost.
pub data Terms { relevance_floor: Fraction, reserve_price: Price }

pub data Offer { campaign: Size, bid: Money, relevance: Fraction }

// `price` is what the winner owes if the visitor clicks.
pub data Sale { winner: Offer, runner_up: Offer?, price: Money }

fn weighted(amount: Money, relevance: Fraction) -> i128 { i128(amount) * relevance.units }

fn Offer.score(self) -> i128 { weighted(@bid, @relevance) }

fn Terms.reserve_score(self) -> i128 { i128(@reserve_price) * fraction_scale }

fn Terms.admits(self, offer: Offer) -> Bool {
  offer.relevance >= @relevance_floor and offer.score() >= @reserve_score()
}

fn Offer.outranks(self, other: Offer) -> Bool {
  @score() > other.score() or (@score() == other.score() and @relevance > other.relevance)
}

// Returns none if the slot stays empty. Of offers that rank the same, the first wins.
pub fn sell(offers: [Offer], terms: Terms) -> Sale? {
  claim (result is none) == offers.all(offer => not terms.admits(offer))
  claim if result is some(sale) { offers.has(sale.winner) }
  claim if result is some(sale) { sale.winner.relevance >= terms.relevance_floor }
  claim if result is some(sale) { terms.reserve_price <= sale.price <= sale.winner.bid }
  claim if result is some(sale) {
    every offer in offers {
      offer.relevance < terms.relevance_floor
        or offer.bid * offer.relevance.units <= sale.winner.bid * sale.winner.relevance.units
    }
  }

  var best: Offer? = none, runner_up: Offer? = none
  for offer in offers {
    invariant if best is some(first) { terms.admits(first) and offers.has(first) }

    if not terms.admits(offer) { continue }
    if leads(offer, best) {
      runner_up = best
      best = offer
    } else if leads(offer, runner_up) {
      runner_up = offer
    }
  }

  winner = try best
  score_to_match = runner_up?.score() else terms.reserve_score()
  Sale { winner, runner_up, price: least_bid(score_to_match, winner.relevance) }
}

fn leads(offer: Offer, holder: Offer?) -> Bool { offer.outranks(holder else return true) }

// The least whole bid that reaches this score.
fn least_bid(score: i128, relevance: Fraction) -> Money {
  require score > 0 and relevance > 0
  claim (result - 1) * relevance.units < score <= result * relevance.units

  Int((score + relevance.units - 1) / relevance.units)
}

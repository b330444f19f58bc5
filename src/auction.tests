const usual = Terms { relevance_floor: 0.3, reserve_price: 10 }

// Each has a bid, a relevance and a boost.
fn offers_of(bids: [(Money, Fraction, Fraction)]) -> List<Offer> {
  List.filled_by(bids.size, at => {
    (bid, relevance, boost) = bids[at]
    Offer { campaign: at, bid, relevance, boost }
  })
}

fn with_boosts(bids: [(Money, Fraction, Fraction)]) -> (Int, Int)? {
  sale = try sell(offers_of(bids), usual)
  (sale.winner.campaign, sale.price)
}

fn winner_and_price(bids: [(Money, Fraction)]) -> (Int, Int)? {
  with_boosts(bids.map(((bid, relevance)) => (bid, relevance, Fraction(0))))
}

test "the winner pays the least that matches the runner-up" {
  expect winner_and_price([(100, 0.4), (60, 0.9), (20, 0.9)]) == (1, 45)
}

test "a high bid pushes a more relevant ad aside" {
  expect winner_and_price([(200, 0.4), (60, 0.9)]) == (0, 135)
}

test "an ad below the floor neither wins nor sets the price" {
  expect winner_and_price([(Int.max_value(), 0.2999)]) is none
  expect winner_and_price([(Int.max_value(), 0.2999), (50, 0.3)]) == (1, 34)
}

test "the reserve is higher for a poorer match" {
  expect winner_and_price([(20, 0.5)]) == (0, 20)
  expect winner_and_price([(19, 0.5)]) is none
  expect winner_and_price([]) is none
}

test "a tie goes to the more relevant ad, and then to the first" {
  expect winner_and_price([(80, 0.4), (40, 0.8), (40, 0.8)]) == (1, 40)
}

test "a boost counts for the winner, for the runner-up and for the reserve" {
  expect with_boosts([(40, 0.7, 0), (40, 0.5, 0.25)]) == (1, 38)
  expect with_boosts([(40, 0.7, 0.05), (40, 0.5, 0.1234)]) == (0, 34)
  expect with_boosts([(16, 0.5, 0.125)]) == (0, 16) and with_boosts([(16, 0.5, 0.1249)]) is none
}

test "a boost stops at 1, and a tie goes to the higher true relevance" {
  expect with_boosts([(32, 0.5, 0.7), (40, 0.8, 0)]) == (1, 40)
  expect with_boosts([(Int.max_value(), 1, 1)]) == (0, 10) and with_boosts([(9, 1, 1)]) is none
}

test "a boost doesn't lift an ad over the floor, to win or to set the price" {
  expect with_boosts([(Int.max_value(), 0.2999, 1)]) is none
  expect with_boosts([(Int.max_value(), 0.2999, 1), (50, 0.3, 0)]) == (1, 34)
}

type Small = Int where 0 <= it <= 10

fn tenths(count: Small) -> Fraction { Fraction.units(count * 1000) }

test "agrees with sorting the offers and trying each price" (
  drawn: List<(Small, Small, Small?)>,
  floor_tenths: Small,
) {
  bids = drawn.map(((bid, relevance, boost)) => (bid, relevance, boost else 0))
  offers = offers_of(bids.map(((bid, relevance, boost)) => (bid, tenths(relevance), tenths(boost))))
  sold = sell(offers, Terms { relevance_floor: tenths(floor_tenths), reserve_price: 2 })

  boosted = bids.map(((_, relevance, boost)) => min(relevance + boost, 10))
  ranked = List
    .filled_by(bids.size, at => at)
    .filter(at => bids[at].1 >= floor_tenths and bids[at].0 * boosted[at] >= 20)
    .sorted_by(at => (-bids[at].0 * boosted[at], -bids[at].1))
  expect sold?.winner.campaign == ranked.first()

  sale = sold else return
  expect sale.runner_up?.campaign == ranked.get(1)
  needed = if ranked.get(1) is some(second) { bids[second].0 * boosted[second] } else { 20 }
  var price = 0
  while price * boosted[ranked[0]] < needed { price += 1 }
  expect sale.price == price
}

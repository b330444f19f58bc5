const usual = Terms { relevance_floor: 0.3, reserve_price: 10 }

fn offers_of(bids: [(Money, Fraction)]) -> List<Offer> {
  List.filled_by(bids.size, at => Offer { campaign: at, bid: bids[at].0, relevance: bids[at].1 })
}

fn winner_and_price(bids: [(Money, Fraction)]) -> (Int, Int)? {
  sale = try sell(offers_of(bids), usual)
  (sale.winner.campaign, sale.price)
}

test "the winner pays the least that matches the runner-up" {
  expect winner_and_price([(100, 0.4), (60, 0.9), (20, 0.9)]) == (1, 45)
}

test "a high bid pushes a more relevant ad aside" {
  expect winner_and_price([(200, 0.4), (60, 0.9)]) == (0, 135)
}

test "an ad below the floor neither wins nor sets the price" {
  expect winner_and_price([(Int.max_value(), 0.2999)]) is none
  expect winner_and_price([(Int.max_value(), 0.2999), (50, 0.3)]) == (1, 34)
}

test "the reserve is higher for a poorer match" {
  expect winner_and_price([(20, 0.5)]) == (0, 20)
  expect winner_and_price([(19, 0.5)]) is none
  expect winner_and_price([]) is none
}

test "a tie goes to the more relevant ad, and then to the first" {
  expect winner_and_price([(80, 0.4), (40, 0.8), (40, 0.8)]) == (1, 40)
}

type Small = Int where 0 <= it <= 10

test "agrees with sorting the offers and trying each price" (
  bids: List<(Small, Small)>,
  floor_tenths: Small,
) {
  offers = offers_of(bids.map(((bid, tenths)) => (bid, Fraction.units(tenths * 1000))))
  sold =
    sell(offers, Terms { relevance_floor: Fraction.units(floor_tenths * 1000), reserve_price: 2 })

  ranked = List
    .filled_by(bids.size, at => at)
    .filter(at => bids[at].1 >= floor_tenths and bids[at].0 * bids[at].1 >= 20)
    .sorted_by(at => (-bids[at].0 * bids[at].1, -bids[at].1))
  expect sold?.winner.campaign == ranked.first()

  sale = sold else return
  expect sale.runner_up?.campaign == ranked.get(1)
  needed = if ranked.get(1) is some(second) { bids[second].0 * bids[second].1 } else { 20 }
  var price = 0
  while price * bids[ranked[0]].1 < needed { price += 1 }
  expect sale.price == price
}

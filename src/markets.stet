// Campaigns are in one market if a chain of shared audiences links them. Nothing that's bid in one
// market changes another, so a single replay can hold a campaign steady in each.
import graph { UnionFind }
import ./world { Campaign, Name, World }

// A campaign's place in its own market: how many of that market's are listed before it.
pub type Seat = distinct Int

// Each campaign's seat.
pub fn seats(world: World) -> List<Seat> {
  claim result.size == world.campaigns.size

  // No two campaigns of one market have the same seat.
  claim every chain: [Int] {
    if is_chain(chain, world) and chain.first() is some(one) and chain.last() is some(other) {
      one == other or result.get(one) != result.get(other)
    }
  }

  markets = market_of_each(world)
  var taken = Map<Size, Seat>(), seats = List<Seat>()
  for at, market in markets {
    invariant seats.size == at
    invariant every one in 0..at { seats[one] < (taken.get(markets[one]) else 0) }
    invariant every one in 0..at, other in 0..one {
      markets[one] != markets[other] or seats[one] != seats[other]
    }

    seat = taken.get(market) else 0
    seats.push(seat)
    taken[market] = seat + 1
  }

  prove every chain: [Int] {
    if is_chain(chain, world) and chain.first() is some(one) and chain.last() is some(other) {
      markets.get(one) == markets.get(other)
    }
  } by {
    stays_in_market(chain, markets, world)
  }

  seats
}

// A market goes by its first campaign.
fn market_of_each(world: World) -> List<Size> {
  claim result.size == world.campaigns.size and keeps_rivals_together(result, world)

  var linked = UnionFind(), first_bidders = Map<Name, Size>()
  for at, campaign in world.campaigns {
    invariant have_joined(world.campaigns[..at], first_bidders, linked)

    for audience, _ in campaign.relevance {
      invariant have_joined(world.campaigns[..at], first_bidders, linked)
      invariant every name, _ in campaign.relevance {
        _rest.has(name) or has_joined(at, name, first_bidders, linked)
      }

      first = first_bidders.get_or_insert(audience, at)
      _ = linked.union(first, at)
    }
  }

  linked.labels(world.campaigns.size)
}

spec fn have_joined(
  campaigns: [Campaign],
  first_bidders: Map<Name, Size>,
  linked: UnionFind,
) -> Bool {
  every at, campaign in campaigns {
    every audience, _ in campaign.relevance { has_joined(at, audience, first_bidders, linked) }
  }
}

// Whether a campaign is in the same set as this audience's first bidder.
spec fn has_joined(
  campaign: Int,
  audience: Name,
  first_bidders: Map<Name, Size>,
  linked: UnionFind,
) -> Bool {
  first_bidders.get(audience) is some(first)
    and linked.smallest_in_set(first) == linked.smallest_in_set(campaign)
}

// Whether each of these campaigns shares an audience with the next.
spec fn is_chain(chain: [Int], world: World) -> Bool {
  every at in 1..chain.size { world.share_an_audience(chain[at - 1], chain[at]) }
}

spec fn keeps_rivals_together(markets: [Size], world: World) -> Bool {
  every one: Int, other: Int {
    if world.share_an_audience(one, other) { markets.get(one) == markets.get(other) }
  }
}

proof fn stays_in_market(chain: [Int], markets: [Size], world: World) {
  require keeps_rivals_together(markets, world)
  decreases chain.size

  claim if is_chain(chain, world) and chain.size > 0 {
    markets.get(chain[0]) == markets.get(chain[chain.size - 1])
  }

  if chain.size > 1 { stays_in_market(chain[..chain.size - 1], markets, world) }
}

// A day's record of who came and what they were shown. Only claims read it, so it's never built.
import ./auction { Sale }
import ./traffic { Visitor }
import ./units { Minute, minutes_per_day }
import ./world { World }

pub data Visit { minute: Minute, visitor: Visitor, sale: Sale? }

// Who came, and when.
pub spec fn arrivals(visits: [Visit]) -> [(Minute, Visitor)] {
  visits.map(visit => (visit.minute, visit.visitor))
}

// Who is to come before the minute `end`, and when. No controller has a say in that.
pub spec fn arrivals_before(end: Int, world: World, seed: Int) -> [(Minute, Visitor)] {
  if not (0 < end <= minutes_per_day) { return [] }
  arrivals_before(end - 1, world, seed)
    + arriving(traffic.visitors_in(world, seed, end - 1), end - 1)
}

pub spec fn arriving(visitors: [Visitor], minute: Minute) -> [(Minute, Visitor)] {
  visitors.map(visitor => (minute, visitor))
}

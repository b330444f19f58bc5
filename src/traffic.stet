// Draws the day's visitors. Every random choice is made here, before any ad is picked, so nothing
// that a controller does can change who comes later or what they'd click.
import random { Rng }
import ./pool { Pool }
import ./units { Fraction, Minute, fraction_scale }
import ./world { Audience, Clicks, Name, World }

// How relevant one campaign's ad is.
pub data Interest { campaign: Size, relevance: Fraction }

pub data Visitor {
  interests: List<Interest>,  // in a random order, so that ties favor no campaign
  click_threshold: Size,      // the least chance that makes this visitor click
  click_delay: Size,          // minutes until the click is charged
}

// A visitor who clicks an ad would have clicked any more relevant one too.
pub fn Visitor.clicks(self, relevance: Fraction, rate: Fraction) -> Bool {
  relevance.units * rate.units >= @click_threshold
}

// What's known of the visitors before the day begins. It's made once, for all of its minutes.
pub type Traffic { groups: List<Group>, pools: List<Pooled>, clicks: Clicks }

// An audience, with the campaigns that bid on it.
data Group { audience: Audience, typical: List<Interest> }

// A pool, with its audiences' places in the list.
data Pooled { pool: Pool, places: List<Size> }

pub fn Traffic.new(world: World) -> Traffic {
  claim result.is_from(world)

  interests = typical_interests(world)
  groups = world.audiences.map(audience => Group {
    audience,
    typical: interests.get(audience.name) else [],
  })

  Traffic { groups, pools: pooled(groups), clicks: world.clicks }
}

fn pooled(groups: [Group]) -> List<Pooled> {
  by_campaigns = List
    .filled_by(groups.size, place => Size(place))
    .group_by(place => groups[place].typical.map(interest => interest.campaign))
    .values()
  List.filled_by(by_campaigns.size, number => {
    // Like audiences become neighbors, so that those which suit an ad come evenly, however they're
    // listed.
    places = by_campaigns[number].sorted_by(place => groups[place].tastes())
    Pooled {
      pool: Pool(number, places.map(place => groups[place].audience.hourly_visitors)),
      places,
    }
  })
}

fn Group.tastes(self) -> (List<Fraction>, Fraction) {
  (@typical.map(interest => interest.relevance), @audience.relevance_spread)
}

// One minute's visitors, an audience at a time. Each is only drawn when it's asked for.
pub type Crowd {
  traffic: read Traffic,
  sizes: List<Int>,  // how many each group sends
  rng: Rng,
  group: Size = 0,
  served: Int = 0,
}

pub fn Traffic.crowd(self, seed: Int, minute: Minute) -> Crowd {
  claim every world: World {
    if @is_from(world) { result.is_from(world) }
  }

  var sizes = List.filled(@groups.size, 0)
  for each in @pools {
    for at, size in each.pool.arrivals(minute) { sizes[each.places[at]] = size }
  }

  Crowd { traffic: self, sizes, rng: random.stream(seed, minute) }
}

pub Crowd is Iterator {
  fn next(edit self) -> Visitor? {
    claim if result is some(visitor) { (old self).remaining() == [visitor] + @remaining() }
    claim if result is none { (old self).remaining().is_empty() }
    claim every world: World {
      if (old self).is_from(world) {
        @is_from(world) and if result is some(visitor) { visitor.is_from(world) }
      }
    }

    while @group < @sizes.size {
      if @served < @sizes[@group] {
        @served += 1
        return @traffic.groups[@group].draw(@traffic.clicks, edit @rng)
      }

      @group += 1
      @served = 0
    }

    none
  }
}

fn Group.draw(self, clicks: Clicks, edit rng: Rng) -> Visitor {
  claim every interest in result.interests {
    any typical in @typical { typical.campaign == interest.campaign }
  }

  var interests = @typical.map(interest => varied(interest, @audience.relevance_spread, edit rng))
  rng.shuffle(edit interests)
  Visitor {
    interests,
    click_threshold: rng.between(1, fraction_scale * fraction_scale),
    click_delay: rng.between(clicks.min_delay_minutes, clicks.max_delay_minutes),
  }
}

// For each audience's name, the campaigns that bid on it, in their order.
fn typical_interests(world: World) -> Map<Name, List<Interest>> {
  claim every name: Name { lists_interests(result, world.campaigns.size, world, name) }

  var interests = Map<Name, List<Interest>>()
  for at, campaign in world.campaigns {
    invariant every name: Name { lists_interests(interests, at, world, name) }

    for audience, relevance in campaign.relevance {
      invariant every name: Name {
        lists_interests(interests, if _rest.has(name) { at } else { at + 1 }, world, name)
      }

      interests.get_or_insert(audience, []).push(Interest { campaign: at, relevance })
    }
  }

  interests
}

fn varied(interest: Interest, spread: Fraction, edit rng: Rng) -> Interest {
  drawn = interest.relevance.units + rng.between(-spread.units, spread.units)
  Interest { ..interest, relevance: Fraction.units(drawn.clamp(0, fraction_scale)) }
}

// All the campaigns that are interested in this visitor bid on one audience.
pub spec fn Visitor.is_from(self, world: World) -> Bool {
  any audience in 0..world.audiences.size { all_bid_on(audience, @interests, world) }
}

pub spec fn Crowd.is_from(self, world: World) -> Bool { @traffic.is_from(world) }

pub spec fn Traffic.is_from(self, world: World) -> Bool {
  @groups.size == world.audiences.size
    and every audience, group in @groups { all_bid_on(audience, group.typical, world) }
}

spec fn all_bid_on(audience: Int, interests: [Interest], world: World) -> Bool {
  every interest in interests { world.bids_on(interest.campaign, audience) }
}

spec fn lists_interests(
  interests: Map<Name, List<Interest>>,
  end: Int,
  world: World,
  audience: Name,
) -> Bool {
  (interests.get(audience) else []) == interests_before(end, world, audience)
}

// The interests of the campaigns that are listed before `end`.
spec fn interests_before(end: Int, world: World, audience: Name) -> [Interest] {
  decreases end

  claim every interest in result {
    world.campaigns.get(interest.campaign) is some(campaign)
      and campaign.relevance.get(audience) == interest.relevance
  }

  if not (0 < end <= world.campaigns.size) { return [] }
  earlier = interests_before(end - 1, world, audience)
  relevance = world.campaigns[end - 1].relevance.get(audience) else return earlier
  earlier + [Interest { campaign: end - 1, relevance }]
}

// The same people come, with the same tastes, readiness to click and delays.
pub proof fn boosts_change_no_visitor(one: World, other: World, seed: Int, minute: Minute) {
  require one.is_same_but_for_boosts(other)

  claim if Traffic(one) returns first and Traffic(other) returns second { identical(first, second) }
  claim if traffic_of(one) is not none and traffic_of(other) is not none {
    visitors_in(one, seed, minute) == visitors_in(other, seed, minute)
  }

  prove every audience in one.audiences {
    interests_before(one.campaigns.size, one, audience.name)
      == interests_before(one.campaigns.size, other, audience.name)
  }
}

// Who comes in this minute, in order. Only the world and the seed decide that.
pub spec fn visitors_in(world: World, seed: Int, minute: Minute) -> [Visitor] {
  traffic = traffic_of(world) else return []
  crowd = gathered(traffic, seed, minute) else return []
  crowd.remaining()
}

pub spec fn Crowd.remaining(self) -> [Visitor] {
  visitors_from(@traffic, @sizes, @group, @served, @rng)
}

spec fn visitors_from(
  traffic: Traffic,
  sizes: [Int],
  group: Int,
  served: Int,
  rng: Rng,
) -> [Visitor] {
  decreases (sizes.size - group, (sizes.get(group) else 0) - served)

  if not (0 <= group < sizes.size) { return [] }
  if served >= sizes[group] { return visitors_from(traffic, sizes, group + 1, 0, rng) }
  source = traffic.groups.get(group) else return []
  (visitor, later) = drawn(source, traffic.clicks, rng) else return []
  [visitor] + visitors_from(traffic, sizes, group, served + 1, later)
}

// These let a spec call the real code. To a proof they're none if that call doesn't return.
fn traffic_of(world: World) -> Traffic? { Traffic(world) }

fn gathered(traffic: Traffic, seed: Int, minute: Minute) -> Crowd? { traffic.crowd(seed, minute) }

fn drawn(group: Group, clicks: Clicks, rng: Rng) -> (Visitor, Rng)? {
  var later = rng
  visitor = group.draw(clicks, edit later)
  (visitor, later)
}

// Draws the day's visitors. Every random choice is made here, before any ad is picked, so nothing
// that a controller does can change who comes later or what they'd click.
import random { Rng }
import ./pool { Timetable }
import ./profile { Interest, Profile, interests_before, profiles_of }
import ./units { Fraction, Minute, fraction_scale }
import ./world { Clicks, World }

pub data Visitor {
  interests: List<Interest>,  // in a random order, so that ties favor no campaign
  click_threshold: Size,      // the least chance that makes this visitor click
  click_delay: Size,          // minutes until the click is charged
}

// A visitor who clicks an ad would have clicked any more relevant one too.
pub fn Visitor.clicks(self, relevance: Fraction, rate: Fraction) -> Bool {
  relevance.units * rate.units >= @click_threshold
}

// The visitors who really come, on a surprise's day too. No controller is given this. It's made
// once, for all of a day's minutes.
pub type Traffic { profiles: List<Profile>, timetable: Timetable, clicks: Clicks }

pub fn Traffic.new(world: World) -> Traffic {
  claim result.is_from(world)

  profiles = profiles_of(world)
  timetable = Timetable(profiles)
  Traffic { profiles, timetable, clicks: world.clicks }
}

// One minute's visitors, an audience at a time. Each is only drawn when it's asked for.
pub type VisitorStream {
  traffic: read Traffic,
  sizes: List<Int>,  // how many each audience sends
  rng: Rng,
  audience: Size = 0,  // the place of the one that's sending
  served: Int = 0,     // how many of its visitors have been drawn
}

pub fn Traffic.stream(self, seed: Int, minute: Minute) -> VisitorStream {
  claim every world: World {
    if @is_from(world) { result.is_from(world) }
  }

  VisitorStream {
    traffic: self,
    sizes: @timetable.arrivals(minute),
    rng: random.stream(seed, minute),
  }
}

pub VisitorStream is Iterator {
  fn next(edit self) -> Visitor? {
    claim if result is some(visitor) { (old self).remaining() == [visitor] + @remaining() }
    claim if result is none { (old self).remaining().is_empty() }
    claim every world: World {
      if (old self).is_from(world) {
        @is_from(world) and if result is some(visitor) { visitor.is_from(world) }
      }
    }

    while @audience < @sizes.size {
      if @served < @sizes[@audience] {
        @served += 1
        return draw(@traffic.profiles[@audience], @traffic.clicks, edit @rng)
      }

      @audience += 1
      @served = 0
    }

    none
  }
}

fn draw(profile: Profile, clicks: Clicks, edit rng: Rng) -> Visitor {
  claim every interest in result.interests {
    any typical in profile.typical { typical.campaign == interest.campaign }
  }

  var interests =
    profile.typical.map(interest => varied(interest, profile.audience.relevance_spread, edit rng))
  rng.shuffle(edit interests)
  Visitor {
    interests,
    click_threshold: rng.between(1, fraction_scale * fraction_scale),
    click_delay: rng.between(clicks.min_delay_minutes, clicks.max_delay_minutes),
  }
}

fn varied(interest: Interest, spread: Fraction, edit rng: Rng) -> Interest {
  drawn = interest.relevance.units + rng.between(-spread.units, spread.units)
  Interest { ..interest, relevance: Fraction.units(drawn.clamp(0, fraction_scale)) }
}

// All the campaigns that are interested in this visitor bid on one audience.
pub spec fn Visitor.is_from(self, world: World) -> Bool {
  any audience in 0..world.audiences.size { all_bid_on(audience, @interests, world) }
}

pub spec fn VisitorStream.is_from(self, world: World) -> Bool { @traffic.is_from(world) }

pub spec fn Traffic.is_from(self, world: World) -> Bool {
  @profiles.size == world.audiences.size
    and every audience, profile in @profiles { all_bid_on(audience, profile.typical, world) }
}

spec fn all_bid_on(audience: Int, interests: [Interest], world: World) -> Bool {
  every interest in interests { world.bids_on(interest.campaign, audience) }
}

// The same people come, with the same tastes, readiness to click and delays.
pub proof fn boosts_change_no_visitor(one: World, other: World, seed: Int, minute: Minute) {
  require one.is_same_but_for_boosts(other)

  claim if Traffic(one) returns first and Traffic(other) returns second { identical(first, second) }
  claim if traffic_of(one) is not none and traffic_of(other) is not none {
    visitors_in(one, seed, minute) == visitors_in(other, seed, minute)
  }

  prove every audience in one.audiences {
    interests_before(one.campaigns.size, one, audience.name)
      == interests_before(one.campaigns.size, other, audience.name)
  }
}

// Who comes in this minute, in order. Only the world and the seed decide that.
pub spec fn visitors_in(world: World, seed: Int, minute: Minute) -> [Visitor] {
  traffic = traffic_of(world) else return []
  stream = stream_of(traffic, seed, minute) else return []
  stream.remaining()
}

pub spec fn VisitorStream.remaining(self) -> [Visitor] {
  visitors_from(@traffic, @sizes, @audience, @served, @rng)
}

spec fn visitors_from(
  traffic: Traffic,
  sizes: [Int],
  audience: Int,
  served: Int,
  rng: Rng,
) -> [Visitor] {
  decreases (sizes.size - audience, (sizes.get(audience) else 0) - served)

  if not (0 <= audience < sizes.size) { return [] }
  if served >= sizes[audience] { return visitors_from(traffic, sizes, audience + 1, 0, rng) }
  profile = traffic.profiles.get(audience) else return []
  (visitor, later) = drawn(profile, traffic.clicks, rng) else return []
  [visitor] + visitors_from(traffic, sizes, audience, served + 1, later)
}

// These let a spec call the real code. To a proof they're none if that call doesn't return.
fn traffic_of(world: World) -> Traffic? { Traffic(world) }

fn stream_of(traffic: Traffic, seed: Int, minute: Minute) -> VisitorStream? {
  traffic.stream(seed, minute)
}

fn drawn(profile: Profile, clicks: Clicks, rng: Rng) -> (Visitor, Rng)? {
  var later = rng
  visitor = draw(profile, clicks, edit later)
  (visitor, later)
}

// Draws the day's visitors. Every random choice is made here, before any ad is picked, so nothing
// that a controller does can change who comes later or what they'd click.
import random
import ./units { Fraction, Minute, fraction_scale, minutes_per_hour }
import ./world { Audience, World }

// How relevant one campaign's ad is.
pub data Interest { campaign: Size, relevance: Fraction }

pub data Visitor {
  interests: List<Interest>,  // in a random order, so that ties favor no campaign
  click_threshold: Size,      // the least chance that makes this visitor click
  click_delay: Size,          // minutes until the click is charged
}

// A visitor who clicks an ad would have clicked any more relevant one too.
pub fn Visitor.clicks(self, relevance: Fraction, rate: Fraction) -> Bool {
  relevance.units * rate.units >= @click_threshold
}

// An hour's visitors are spread evenly over its minutes.
pub fn arrivals(audience: Audience, minute: Minute) -> Int {
  in_hour = audience.hourly_visitors[minute / minutes_per_hour]
  past = minute % minutes_per_hour
  in_hour * (past + 1) / minutes_per_hour - in_hour * past / minutes_per_hour
}

pub fn each_visitor(world: World, seed: Int, minute: Minute, visit: fn(Visitor)) {
  var rng = random.stream(seed, minute)
  for audience in world.audiences {
    typical = typical_interests(world, audience)
    for _ in 0..arrivals(audience, minute) {
      var interests = typical.map(interest => varied(interest, audience.relevance_spread, edit rng))
      rng.shuffle(edit interests)
      visit(Visitor {
        interests,
        click_threshold: rng.between(1, fraction_scale * fraction_scale),
        click_delay: rng.between(world.clicks.min_delay_minutes, world.clicks.max_delay_minutes),
      })
    }
  }
}

fn typical_interests(world: World, audience: Audience) -> List<Interest> {
  var interests = List<Interest>()
  for at, campaign in world.campaigns {
    relevance = campaign.relevance.get(audience.name) else continue
    interests.push(Interest { campaign: at, relevance })
  }

  interests
}

fn varied(interest: Interest, spread: Fraction, edit rng: random.Rng) -> Interest {
  drawn = interest.relevance.units + rng.between(-spread.units, spread.units)
  Interest { ..interest, relevance: Fraction.units(drawn.clamp(0, fraction_scale)) }
}

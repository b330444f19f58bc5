// Small worlds for the tests to start from.
import format
import ../auction { Terms }
import ../controller { Controller, Step }
import ../pacer { Pacer }
import ../scenario { Scenario }
import ../units { Fraction, Gain, Money }
import ../world { Audience, Campaign, Clicks, World }

pub fn audience(name: Str, per_hour: Size, spread: Fraction = 0) -> Audience {
  Audience { name, hourly_visitors: List.filled(24, per_hour), relevance_spread: spread }
}

pub fn campaign(
  name: Str,
  budget: Money,
  target: Str,
  relevance: Fraction,
  boost: Fraction = 0,
) -> Campaign {
  Campaign {
    name,
    budget,
    opening_bid: 50,
    max_bid: 200,
    relevance: Map.of_pairs([(target, relevance)]),
    boost,
  }
}

pub fn world(
  take audiences: List<Audience>,
  take campaigns: List<Campaign>,
  click_rate: Fraction = 1,
  delay: Size = 20,
) -> World {
  World {
    auction: Terms { relevance_floor: 0.3, reserve_price: 10 },
    clicks: Clicks { rate: click_rate, min_delay_minutes: delay, max_delay_minutes: delay },
    audiences,
    campaigns,
  }
}

pub const unpaced = Controller { name: "unpaced", rule: :fixed }

pub fn stepper(size: Gain) -> Controller {
  Controller { name: "stepper", rule: :step(Step { size }) }
}

// Its visitors come from the hour `start`, up to but not including `end`.
pub fn audience_between(
  name: Str,
  start: Size,
  end: Size,
  per_hour: Size,
  spread: Fraction,
) -> Audience {
  var made = audience(name, 0, spread)
  for hour in start..end { made.hourly_visitors[hour] = per_hour }
  made
}

pub fn pacer(controller: Controller, paced: Campaign, forecast: World) -> Pacer {
  Pacer(controller, paced, forecast.audiences, forecast.auction)
}

pub fn scenario(forecast: World, controllers: [Controller]) -> Scenario {
  Scenario { forecast: format.Flat(forecast), controllers }
}

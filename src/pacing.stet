// Controllers, which raise or lower a campaign's bid according to how fast it's spending. They see
// only the clicks that have been charged, so they always act on old news.
import json { Json }
import ./units { Minute, Money, hours_per_day, minutes_per_hour }
import ./world { Campaign, Name, World }

pub data Controller { name: Name, rule: Rule, every_minutes: Interval = 10, plan: Plan = :traffic }

pub type Interval = Size where it >= 1

// How the money that's left should be shared over the rest of the day.
pub type Plan = even | traffic

pub type Rule = fixed | step(Step) | proportional(Proportional)

pub data Step { size: Gain }
pub data Proportional { gain: Gain, damping: Gain = 0 }
pub type Gain = Decimal(6) where it >= 0

pub Rule is Json { tag = :member("type") }
pub Controller is Json

// What to multiply the bid by. A shortfall is the share of the planned spending that didn't happen:
// 1 if nothing was charged, 0 on plan, and -1 at twice the plan.
fn Rule.factor(self, shortfall: F64, last_shortfall: F64) -> F64 {
  match self {
    :fixed => 1.0
    :step(Step { size }) => {
      up = 1.0 + to_float(size)
      if shortfall > 0.0 { up } else if shortfall < 0.0 { 1.0 / up } else { 1.0 }
    }
    :proportional(Proportional { gain, damping }) => {
      (to_float(gain) * shortfall + to_float(damping) * (shortfall - last_shortfall)).exp()
    }
  }
}

fn to_float(gain: Gain) -> F64 { F64(gain.units) / 1e6 }

// One controller at work on one campaign.
pub type Pacer {
  pub readonly controller: Controller,
  hour_weights: List<F64>,
  pub readonly bid: Money,
  pub readonly max_bid: Money,
  level: F64,  // the bid before it's rounded down, so that small corrections add up
  min_level: F64,
  last_check: Minute = 0,
  last_remaining: Money,
  last_shortfall: F64 = 0.0,
}
  claim @bid <= @max_bid

pub fn Pacer.new(take controller: Controller, campaign: Campaign, world: World) -> Pacer {
  claim result.max_bid == campaign.max_bid

  hour_weights = hour_weights_for(controller.plan, campaign, world)
  Pacer {
    controller,
    hour_weights,
    bid: campaign.opening_bid,
    max_bid: campaign.max_bid,
    level: F64(campaign.opening_bid),
    // This is low enough to stop all spending. Going lower would only delay the way back.
    min_level: F64(min(world.auction.reserve_price, campaign.opening_bid)) / 2.0,
    last_remaining: campaign.budget,
  }
}

fn hour_weights_for(plan: Plan, campaign: Campaign, world: World) -> List<F64> {
  match plan {
    :even => List.filled(hours_per_day, 1.0)
    :traffic => {
      reachable = world.audiences.filter(audience => {
        relevance = campaign.relevance.get(audience.name) else return false
        relevance + audience.relevance_spread >= world.auction.relevance_floor
      })

      List.filled_by(hours_per_day, hour => reachable.sum(each => F64(each.hourly_visitors[hour])))
    }
  }
}

// Corrects the bid if a check is due. `remaining` is the part of the budget that isn't charged yet.
pub fn Pacer.advance(edit self, now: Minute, remaining: Money) {
  claim @max_bid == old @max_bid

  if now - @last_check < @controller.every_minutes { return }

  // With no spending planned, there's no pace to judge.
  planned = @planned_since_check(now)
  if planned > 0.0 { @correct(1.0 - F64(@last_remaining - remaining) / planned) }
  @last_check = now
  @last_remaining = remaining
}

fn Pacer.correct(edit self, shortfall: F64) {
  factor = @controller.rule.factor(shortfall, @last_shortfall)
  @last_shortfall = shortfall
  if factor == 1.0 { return }  // A large bid wouldn't come back from a float exactly.

  @level = (@level * factor).clamp(@min_level, F64(@max_bid))
  @bid = @level.to_int_clamped(0, @max_bid)
}

// The plan is made anew at each check, so a campaign that fell behind tries to catch up.
fn Pacer.planned_since_check(self, now: Minute) -> F64 {
  ahead = @weight_from(@last_check)
  if ahead == 0.0 { return 0.0 }
  F64(@last_remaining) * (ahead - @weight_from(now)) / ahead
}

fn Pacer.weight_from(self, minute: Minute) -> F64 {
  hour = minute / minutes_per_hour
  @hour_weights[hour] * F64(minutes_per_hour - minute % minutes_per_hour)
    + @hour_weights[hour + 1..].sum() * F64(minutes_per_hour)
}

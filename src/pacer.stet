// A controller at work. At each check it compares a campaign's spending with its plan, and has its
// rule correct the bid. It sees only the clicks that have been charged, so it acts on old news.
import big { Integer }
import ./auction { Terms }
import ./controller { Controller, Rule, Step }
import ./plan { hour_weights_for, planned_weight }
import ./proportional { ProportionalBid }
import ./stepper { Pace, Stepper }
import ./units { Minute, Money, fraction_scale, hours_per_day, minutes_per_hour }
import ./world { Audience, Campaign }

// The time between two checks. The plan is made anew at each check, so a campaign that fell behind
// tries to catch up: it's to spend `available` × `weight` ÷ `weight_to_midnight`.
data Stretch { available: Money, charged: Int, weight: i128, weight_to_midnight: i128 }

fn Stretch.pace(self) -> Pace {
  claim (result is :behind) == (@charged * @weight_to_midnight < @available * @weight)
  claim (result is :ahead) == (@charged * @weight_to_midnight > @available * @weight)

  charged = Integer.from_i128(@weight_to_midnight).mul_int(@charged)
  planned = Integer.from_i128(@weight).mul_int(@available)
  order = charged.compare(planned)
  if order < 0 { :behind } else if order > 0 { :ahead } else { :on_plan }
}

// The share of the planned spending that didn't happen: 1 if nothing was charged, 0 on plan, and -1
// at twice the plan. It's approximate, so even its sign may differ from the pace.
fn Stretch.shortfall(self) -> F64 {
  // A traffic plan's weights are in a Fraction's units. Where they're whole visitors, counting them
  // that way keeps the product exact for far larger budgets, so that a bid that's on plan holds.
  is_whole = @weight % fraction_scale == 0 and @weight_to_midnight % fraction_scale == 0
  unit = if is_whole { fraction_scale } else { 1 }
  planned = F64(@available) * F64(@weight / unit) / F64(@weight_to_midnight / unit)
  1.0 - F64(@charged) / planned
}

// What each rule carries from one check to the next.
type State = fixed | step(Stepper) | proportional(ProportionalBid)

fn State.new(rule: Rule, campaign: Campaign, terms: Terms) -> State {
  // Half of this is low enough to stop all spending. Going lower would only delay the way back.
  min_halves = min(terms.reserve_price, campaign.opening_bid)
  match rule {
    :fixed => :fixed
    :step(Step { size }) => :step(Stepper(size, campaign.opening_bid, min_halves, campaign.max_bid))
    :proportional(gains) => :proportional(ProportionalBid(gains, campaign.opening_bid, min_halves))
  }
}

// One controller at work on one campaign.
pub type Pacer {
  pub readonly controller: Controller,
  hour_weights: List<i128>,
  pub readonly bid: Money,
  pub readonly max_bid: Money,
  state: State,
  last_check: Minute = 0,
  last_remaining: Money,
}
  claim @bid <= @max_bid
  claim if @state is :step(state) { state.max_bid == @max_bid and state.rounds_down_to(@bid) }

// `audiences` has the forecast's visitors. It needs only those that the campaign bids on.
pub fn Pacer.new(
  take controller: Controller,
  campaign: Campaign,
  audiences: [Audience],
  terms: Terms,
) -> Pacer {
  claim result.max_bid == campaign.max_bid and result.bid == campaign.opening_bid
  claim result.controller == old controller
  claim result.last_check == 0 and result.last_remaining == campaign.budget
  claim every hour in 0..hours_per_day {
    result.hour_weights.get(hour) is some(weight)
      and weight == planned_weight(result.controller.plan, hour, campaign, audiences, terms)
  }

  claim (result.state is :fixed) == (result.controller.rule is :fixed)
  claim if result.controller.rule is :step(Step { size }) {
    min_halves = min(terms.reserve_price, campaign.opening_bid)
    result.state is :step(state)
      and state.opens_with(size, campaign.opening_bid, min_halves, campaign.max_bid)
  }

  hour_weights = hour_weights_for(controller.plan, campaign, audiences, terms)
  state = State.new(controller.rule, campaign, terms)
  Pacer {
    controller,
    hour_weights,
    bid: campaign.opening_bid,
    max_bid: campaign.max_bid,
    state,
    last_remaining: campaign.budget,
  }
}

// Corrects the bid if a check is due. `remaining` is the part of the budget that isn't charged yet.
pub fn Pacer.advance(edit self, now: Minute, remaining: Money) {
  spec is_due = now - (old @last_check) >= (old @controller.every_minutes)

  claim @max_bid == old @max_bid
    and @controller == old @controller
    and @hour_weights == old @hour_weights
  claim if is_due {
    @last_check == now and @last_remaining == remaining
  } else {
    identical(self, old self)
  }

  claim if old @state is :fixed { @state is :fixed and @bid == old @bid }
  claim if is_due and old @state is :step(earlier) {
    @state is :step(state) and state.follows(earlier, (old self).pace_at(now, remaining))
  }

  if now - @last_check < @controller.every_minutes { return }

  weight_to_midnight = @weight_from(@last_check)
  stretch = Stretch {
    available: @last_remaining,
    charged: @last_remaining - remaining,
    weight: weight_to_midnight - @weight_from(now),
    weight_to_midnight,
  }

  // With no spending planned, there's no pace to judge.
  if stretch.available > 0 and stretch.weight > 0 { @correct(stretch) }
  @last_check = now
  @last_remaining = remaining
}

fn Pacer.correct(edit self, stretch: Stretch) {
  match edit @state {
    :fixed => {}
    :step(state) => {
      state.step(stretch.pace())
      @bid = state.bid()
    }
    :proportional(state) => @bid = state.correct(stretch.shortfall(), @max_bid) else @bid
  }
}

fn Pacer.weight_from(self, minute: Minute) -> i128 {
  claim result == @weight_left(minute)

  hour = minute / minutes_per_hour
  @hour_weights[hour] * (minutes_per_hour - minute % minutes_per_hour)
    + @hour_weights[hour + 1..].sum() * minutes_per_hour
}

// How what's been charged since the last check compares with the plan. The bid holds if nothing was
// planned.
spec fn Pacer.pace_at(self, now: Minute, remaining: Money) -> Pace {
  to_midnight = @weight_left(@last_check)
  planned = @last_remaining * (to_midnight - @weight_left(now))
  charged = (@last_remaining - remaining) * to_midnight
  if planned <= 0 or charged == planned {
    :on_plan
  } else if charged < planned {
    :behind
  } else {
    :ahead
  }
}

// Each minute from this one to midnight has its hour's weight.
spec fn Pacer.weight_left(self, minute: Minute) -> Int {
  hour = minute / minutes_per_hour
  weight = @hour_weights.get(hour) else return 0
  @hour_weights[hour..].sum() * minutes_per_hour - weight * (minute % minutes_per_hour)
}

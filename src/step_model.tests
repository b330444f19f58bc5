// Compares step controllers with a slow model of the rule, for any bids, size, budget and traffic.
import big { Integer }
import random
import ./controller { Controller, Plan, Rule, Step }
import ./pacer { Pacer }
import ./testing/samples
import ./units { Fraction, Gain, Money, Price }
import ./world { Audience, Campaign }

data Setup {
  opening_bid: Price,
  max_bid: Price,
  reserve: Price,
  size: Gain,
  boost: Fraction = 0,
  floor: Fraction = 0.3,
} where opening_bid <= max_bid

// An audience, and the campaign's relevance to it.
data Target { visitors: [Size; 24], relevance: Fraction, spread: Fraction }

fn Setup.pacer(self, budget: Money, targets: [Target], every_minutes: Size, plan: Plan) -> Pacer {
  var shoes = Campaign {
    name: "shoes",
    budget,
    opening_bid: @opening_bid,
    max_bid: @max_bid,
    relevance: Map(),
    boost: @boost,
  }

  var town = samples.world([], [])
  for at, target in targets {
    shoes.relevance["audience {at}"] = target.relevance
    town.audiences.push(Audience {
      name: "audience {at}",
      hourly_visitors: copy target.visitors[..],
      relevance_spread: target.spread,
    })
  }

  town.auction.reserve_price = @reserve
  town.auction.relevance_floor = @floor
  rule = Rule.step(Step { size: @size })
  samples.pacer(Controller { name: "tried", rule, every_minutes, plan }, shoes, town)
}

// In ten-thousandths.
fn Setup.share_of(self, target: Target) -> Int {
  var tried = 0, reached = 0
  for step in -target.spread.units..=target.spread.units {
    relevance = (target.relevance.units + step).clamp(0, 10_000)
    tried += 1
    boosted = min(relevance + @boost.units, 10_000)
    if relevance >= @floor.units and i128(boosted) * @max_bid >= i128(@reserve) * 10_000 {
      reached += 1
    }
  }

  reached * 10_000 / tried
}

fn Setup.hour_weights(self, targets: [Target], plan: Plan) -> List<i128> {
  if plan is :even { return List.filled(24, i128(1)) }
  var weights = List.filled(24, i128(0))
  for target in targets {
    share = @share_of(target)
    for hour, visitors in target.visitors { weights[hour] += i128(visitors) * share }
  }

  weights
}

// Works each bid out afresh, from the opening bid or the last limit that it passed, and the net
// steps up since then. It counts in halves, since the lower limit may be one.
data Model { setup: Setup, start_halves: i128, net_steps: Int = 0 }

fn Model.new(setup: Setup) -> Model { Model { setup, start_halves: 2 * i128(setup.opening_bid) } }

// Takes a step of 1, 0 or -1, and returns the bid.
fn Model.step(edit self, direction: Int) -> Int {
  @net_steps += direction
  var above = Integer.from_int(@setup.size.units).add_int(1_000_000).pow(@net_steps.abs())
  var below = Integer.from_int(1_000_000).pow(@net_steps.abs())
  if @net_steps < 0 { swap(edit above, edit below) }
  above = above.mul(Integer.from_i128(@start_halves))

  lowest_halves = min(@setup.reserve, @setup.opening_bid)
  if above.compare(below.mul_int(lowest_halves)) < 0 { return @restart(lowest_halves) }
  if above.compare(below.mul_int(@setup.max_bid).mul_int(2)) > 0 {
    return @restart(2 * i128(@setup.max_bid))
  }

  quotient(above, below.mul_int(2))
}

fn Model.restart(edit self, halves: i128) -> Int {
  @start_halves = halves
  @net_steps = 0
  Int(halves / 2)
}

fn quotient(above: Integer, below: Integer) -> Int {
  division = above.div_rem_floor(below) else panic("the divisor isn't 0")
  division.quotient.to_int() else panic("it's at most a bid or a budget")
}

// What's charged between two checks. `planned` is the plan, rounded down.
type Spending = nothing | one_less | planned | one_more | double
type Minutes = Int where 1 <= it <= 200

test "every bid is the exact value, rounded down" (
  setup: Setup,
  budget: Money,
  targets: [Target; 3],
  every_minutes: Minutes,
  plan: Plan,
  spendings: List<Spending>,
) {
  var pacer = setup.pacer(budget, targets, every_minutes, plan), model = Model(setup)
  var remaining = budget
  by_hour = setup.hour_weights(targets, plan)
  weights = List.filled_by(1440, minute => by_hour[minute / 60])
  for at, spending in spendings.first_items(1439 / every_minutes) {
    start = at * every_minutes
    now = start + every_minutes

    // The plan is `share` ÷ `whole`.
    share = Integer.from_i128(weights[start..now].sum()).mul_int(remaining)
    whole = Integer.from_i128(weights[start..].sum())
    planned = if share.is_zero() { 0 } else { quotient(share, whole) }
    owed: i128 = match spending {
      :nothing => 0
      :one_less => max(planned - 1, 0)
      :planned => planned
      :one_more => i128(planned) + 1
      :double => i128(planned) * 2
    }

    charged = Int(min(owed, remaining))
    remaining -= charged
    pacer.advance(now, remaining)
    direction = if share.is_zero() { 0 } else { share.compare(whole.mul_int(charged)) }
    expect pacer.bid == model.step(direction)
  }
}

// The bid after each minute, if the campaign is behind (1) or ahead (-1) in it.
fn Setup.bids_after(self, directions: [Int]) -> List<Int> {
  var remaining = Int.max_value(), bids = List<Int>()
  var pacer = @pacer(remaining, [], 1, :even)
  for start, direction in directions {
    if direction < 0 { remaining -= remaining / (1440 - start) + 1 }
    pacer.advance(start + 1, remaining)
    bids.push(pacer.bid)
  }

  bids
}

// Twelve steps of these sizes can't take these bids to a limit.
type MiddlingBid = Int where 1 << 12 <= it <= 1 << 50
type ModestGain = Decimal(6) where 0 <= it <= 1
type Count = Int where 1 <= it <= 12

test "as many steps down as up, in any order, give the bid back" (
  opening_bid: MiddlingBid,
  size: ModestGain,
  count: Count,
  seed: Int,
) {
  var directions = List.filled(count, 1) + List.filled(count, -1), rng = random.new(seed)
  rng.shuffle(edit directions)
  setup = Setup { opening_bid, max_bid: Int.max_value(), reserve: 1, size: Gain.units(size.units) }
  expect setup.bids_after(directions).last() == opening_bid
}

test "bids stay exact through a check in every minute of the day" {
  setup = Setup {
    opening_bid: each(1, 45, Int.max_value() - 1),
    max_bid: Int.max_value(),
    reserve: 7,
    size: Gain.units(each(1, 20_000, 300_000, Int.max_value())),
  }

  directions = List.filled(400, -1) + List.filled(800, 1) + List.filled(239, -1)
  var model = Model(setup)
  expect setup.bids_after(directions) == directions.map(direction => model.step(direction))
}

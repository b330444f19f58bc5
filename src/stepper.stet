// The bid of a step controller. It's kept as an exact fraction, since an error of any size can take
// it across a whole number, and one unit can change who wins.
import big { Integer, power }
import ./units { Gain, Money, Price, gain_scale }

// How a campaign's spending compares with its plan.
pub type Pace = behind | on_plan | ahead

pub type Stepper {
  // The bid before it's rounded down. Each step adds at most 64 bits to these.
  numerator: Integer,
  denominator: Integer,

  // 1 + size is `up` ÷ `down`.
  up: Integer,
  down: Integer,
  min_halves: Price,
  pub readonly max_bid: Price,
}
  claim @denominator.value() > 0 and @up.value() > 0 and @down.value() > 0
  claim @numerator.value() <= @max_bid * @denominator.value()
  claim 2 * @numerator.value() >= @min_halves * @denominator.value()

// Whether the bid, before it's rounded down, is kept as `above` ÷ `below`.
spec fn Stepper.is_at(self, above: Int, below: Int) -> Bool {
  @numerator.value() == above and @denominator.value() == below
}

// The same, or at the limit that `above` ÷ `below` is beyond.
spec fn Stepper.is_nearest_to(self, above: Int, below: Int) -> Bool {
  if above > @max_bid * below { return @is_at(@max_bid, 1) }
  if 2 * above < @min_halves * below { return @is_at(@min_halves, 2) }
  @is_at(above, below)
}

spec fn Stepper.is_at_limit(self) -> Bool { @is_at(@max_bid, 1) or @is_at(@min_halves, 2) }

pub spec fn Stepper.rounds_down_to(self, bid: Int) -> Bool {
  bid * @denominator.value() <= @numerator.value() < (bid + 1) * @denominator.value()
}

pub spec fn Stepper.opens_with(self, size: Gain, bid: Int, min_halves: Int, max_bid: Int) -> Bool {
  @is_at(bid, 1)
    and @up.value() * gain_scale == (gain_scale + size.units) * @down.value()
    and @min_halves == min_halves
    and @max_bid == max_bid
}

// Whether this is one step on from `earlier`.
pub spec fn Stepper.follows(self, earlier: Stepper, pace: Pace) -> Bool {
  (above, below) = (earlier.numerator.value(), earlier.denominator.value())
  has_moved = match pace {
    :behind => @is_nearest_to(above * @up.value(), below * @down.value())
    :on_plan => identical(self, earlier)
    :ahead => @is_nearest_to(above * @down.value(), below * @up.value())
  }

  has_moved
    and @up == earlier.up
    and @down == earlier.down
    and @min_halves == earlier.min_halves
    and @max_bid == earlier.max_bid
}

// The lowest bid is half of `min_halves`.
pub fn Stepper.new(size: Gain, opening_bid: Price, min_halves: Price, max_bid: Price) -> Stepper {
  require min_halves <= opening_bid <= max_bid

  claim result.opens_with(size, opening_bid, min_halves, max_bid)

  common = size.units.gcd(gain_scale)
  Stepper {
    numerator: Integer.from_int(opening_bid),
    denominator: Integer.from_int(1),
    up: Integer.from_int(size.units / common).add_int(gain_scale / common),
    down: Integer.from_int(gain_scale / common),
    min_halves,
    max_bid,
  }
}

pub fn Stepper.step(edit self, pace: Pace) {
  claim @follows(old self, pace)

  match pace {
    :behind => @move_to(@numerator.mul(@up), @denominator.mul(@down))
    :on_plan => {}
    :ahead => @move_to(@numerator.mul(@down), @denominator.mul(@up))
  }
}

fn Stepper.move_to(edit self, take numerator: Integer, take denominator: Integer) {
  proved require denominator.value() > 0

  if numerator.compare(denominator.mul_int(@max_bid)) > 0 {
    @numerator = Integer.from_int(@max_bid)
    @denominator = Integer.from_int(1)
  } else if numerator.mul_int(2).compare(denominator.mul_int(@min_halves)) < 0 {
    @numerator = Integer.from_int(@min_halves)
    @denominator = Integer.from_int(2)
  } else {
    @numerator = numerator
    @denominator = denominator
  }
}

pub fn Stepper.bid(self) -> Money {
  claim @rounds_down_to(result)
  claim @min_halves / 2 <= result <= @max_bid

  division = @numerator.div_rem_floor(@denominator) else panic("the denominator is above 0")
  division.quotient.to_int() else panic("the bid is at most max_bid")
}

// As many steps down as up, in any order and touching neither limit, give the bid back. This is
// only here to be proved.
pub fn steps_cancel(start: Stepper, paces: [Pace]) -> ProofOnly<Bool> {
  claim result

  var stepper = copy start
  spec var is_inside = true, ups = 0, downs = 0
  for pace in paces {
    invariant if is_inside {
      stepper.numerator.value() == start.numerator.value() * start.growth(ups, downs)
        and stepper.denominator.value() == start.denominator.value() * start.growth(downs, ups)
    }

    stepper.step(pace)
    proof start.growth_of_one_more(ups, downs)
    proof start.growth_of_one_more(downs, ups)
    spec ups += if pace is :behind { 1 } else { 0 }
    spec downs += if pace is :ahead { 1 } else { 0 }
    spec is_inside = is_inside and not stepper.is_at_limit()
  }

  first = start.bid()
  last = stepper.bid()
  proof same_floor(
    start.numerator.value(),
    start.denominator.value(),
    start.growth(ups, ups),
    first,
    last,
  )
  proof_only(if is_inside and ups == downs { last == first })
}

// What these steps multiply the numerator by.
spec fn Stepper.growth(self, ups: Int, downs: Int) -> Int {
  claim result > 0

  power(@up.value(), ups) * power(@down.value(), downs)
}

proof fn Stepper.growth_of_one_more(self, ups: Int, downs: Int) {
  require ups >= 0 and downs >= 0

  claim @growth(ups + 1, downs) == @growth(ups, downs) * @up.value()
  claim @growth(ups, downs + 1) == @growth(ups, downs) * @down.value()
}

proof fn same_floor(above: Int, below: Int, factor: Int, one: Int, other: Int) {
  require below > 0 and factor > 0
  require one * below <= above < (one + 1) * below

  claim if other * (below * factor) <= above * factor < (other + 1) * (below * factor) {
    one == other
  }
}

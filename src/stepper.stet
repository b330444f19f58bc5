// The bid of a step controller. It's kept as an exact fraction, since an error of any size can take
// it across a whole number, and one unit can change who wins.
import big { Integer }
import ./pacing { Gain, gain_scale }
import ./units { Money, Price }

// How a campaign's spending compares with its plan.
pub type Pace = behind | on_plan | ahead

pub type Stepper {
  // The bid before it's rounded down. Each step adds at most 64 bits to these.
  numerator: Integer,
  denominator: Integer,

  // 1 + size is `up` ÷ `down`.
  up: Integer,
  down: Integer,
  min_halves: Price,
  max_bid: Price,
}

// The lowest bid is half of `min_halves`.
pub fn Stepper.new(size: Gain, opening_bid: Price, min_halves: Price, max_bid: Price) -> Stepper {
  common = size.units.gcd(gain_scale)
  Stepper {
    numerator: Integer.from_int(opening_bid),
    denominator: Integer.from_int(1),
    up: Integer.from_int(size.units / common).add_int(gain_scale / common),
    down: Integer.from_int(gain_scale / common),
    min_halves,
    max_bid,
  }
}

pub fn Stepper.step(edit self, pace: Pace) {
  match pace {
    :behind => @move_to(@numerator.mul(@up), @denominator.mul(@down))
    :on_plan => {}
    :ahead => @move_to(@numerator.mul(@down), @denominator.mul(@up))
  }
}

fn Stepper.move_to(edit self, take numerator: Integer, take denominator: Integer) {
  if numerator.compare(denominator.mul_int(@max_bid)) > 0 {
    @numerator = Integer.from_int(@max_bid)
    @denominator = Integer.from_int(1)
  } else if numerator.mul_int(2).compare(denominator.mul_int(@min_halves)) < 0 {
    @numerator = Integer.from_int(@min_halves)
    @denominator = Integer.from_int(2)
  } else {
    @numerator = numerator
    @denominator = denominator
  }
}

pub fn Stepper.bid(self) -> Money {
  division = @numerator.div_rem_floor(@denominator) else panic("the denominator is above 0")
  division.quotient.to_int() else panic("the bid is at most max_bid")
}

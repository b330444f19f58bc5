// The bid of a proportional controller, which is approximate.
import ./controller { Proportional }
import ./units { Gain, Money, Price, gain_scale }

pub type ProportionalBid {
  rule: Proportional,
  level: F64,  // the bid before it's rounded down, so that small corrections add up
  min_level: F64,
  last_shortfall: F64 = 0.0,
}

// The lowest bid is half of `min_halves`.
pub fn ProportionalBid.new(
  rule: Proportional,
  opening_bid: Price,
  min_halves: Price,
) -> ProportionalBid {
  ProportionalBid { rule, level: F64(opening_bid), min_level: F64(min_halves) / 2.0 }
}

// Returns the new bid, or none if it holds.
pub fn ProportionalBid.correct(edit self, shortfall: F64, max_bid: Money) -> Money? {
  change = shortfall - @last_shortfall
  factor = (to_float(@rule.gain) * shortfall + to_float(@rule.damping) * change).exp()
  @last_shortfall = shortfall
  if factor == 1.0 { return none }  // A large bid wouldn't come back from a float exactly.

  @level = (@level * factor).clamp(@min_level, F64(max_bid))
  @level.to_int_clamped(0, max_bid)
}

fn to_float(gain: Gain) -> F64 { F64(gain.units) / F64(gain_scale) }

// The units of money, relevance, gain and time that the other modules share.

pub type Money = Int where it >= 0
pub type Price = Int where it >= 1

// A sum of prices. No budget bounds it, so an Int might not hold it.
pub type Owed = i128 where it >= 0

// A relevance or a chance. It's exact, so that a comparison with the floor never depends on
// rounding.
pub type Fraction = Decimal(4) where 0 <= it <= 1
pub const fraction_places = places_of(Fraction(1))

// How many of a Fraction's units make 1.
pub const fraction_scale = Fraction(1).units

// How hard a controller's rule corrects a bid.
pub type Gain = Decimal(6) where it >= 0
pub const gain_places = places_of(Gain(1))

// How many of a Gain's units make 1.
pub const gain_scale = Gain(1).units

fn places_of<D: Decimal>(_example: D) -> Int { D.places }

pub const minutes_per_hour = 60
pub const hours_per_day = 24
pub const minutes_per_day = hours_per_day * minutes_per_hour

// A time of day, in minutes since midnight.
pub type Minute = Int where 0 <= it < minutes_per_day

pub fn clock(minute: Minute) -> Text {
  "{(minute / minutes_per_hour).zero_pad(2)}:{(minute % minutes_per_hour).zero_pad(2)}"
}

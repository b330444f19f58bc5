// Counts of the ads that were shown, for one campaign or one stretch of the day.
import ./units { Fraction, fraction_scale }

pub data Tally {
  ads: Int = 0,
  relevance_units: Int = 0,  // the sum of their relevance

  // How many took the place of a more relevant ad, which would have won at the opening bids.
  pushed_aside: Int = 0,
}

pub fn Tally.add(edit self, relevance: Fraction, pushes_aside: Bool) {
  @ads += 1
  @relevance_units += relevance.units
  if pushes_aside { @pushed_aside += 1 }
}

pub fn total(tallies: [Tally]) -> Tally {
  Tally {
    ads: tallies.sum(each => each.ads),
    relevance_units: tallies.sum(each => each.relevance_units),
    pushed_aside: tallies.sum(each => each.pushed_aside),
  }
}

pub fn Tally.average_relevance(self) -> F64? {
  if @ads == 0 { none } else { F64(@relevance_units) / F64(@ads) / F64(fraction_scale) }
}

// Whether the exact average is at least this. With no ads, only 0 is reached.
pub fn Tally.reaches(self, relevance: Fraction) -> Bool {
  relevance == 0 or (@ads > 0 and @relevance_units >= i128(@ads) * relevance.units)
}

// Compares the exact averages. Having no ads is the lowest.
pub fn Tally.is_less_relevant_than(self, other: Tally) -> Bool {
  if @ads > 0 and other.ads > 0 {
    i128(@relevance_units) * other.ads < i128(other.relevance_units) * @ads
  } else {
    other.ads > 0
  }
}

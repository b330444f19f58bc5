// A campaign's money. Only `charge` can change it.
import ./units { Money, Owed, hours_per_day }

// An hour of the day, or `after_midnight` for the clicks that arrive once the day is over.
pub type Period = Int where 0 <= it <= after_midnight

pub const after_midnight = hours_per_day

pub type Account {
  pub readonly budget: Money,
  pub readonly spent: Money = 0,
  pub readonly spent_by_period: List<Money>,
  pub readonly written_off: Owed = 0,
}
  claim @spent <= @budget
  claim @written_off == 0 or @spent == @budget
  // The spending curve adds up to what was spent.
  claim @spent_by_period.size == after_midnight + 1 and @spent_by_period.sum() == @spent

pub fn Account.new(budget: Money) -> Account {
  claim result.budget == budget and result.spent == 0 and result.written_off == 0
  claim every end in 0..=after_midnight { result.spent_before(end) == 0 }

  Account { budget, spent_by_period: List.filled(after_midnight + 1, 0) }
}

pub fn Account.remaining(self) -> Money { @budget - @spent }

pub spec fn Account.spent_before(self, period: Period) -> Int { @spent_by_period[..period].sum() }

// Charges for clicks. The ads were shown a while ago, so the money may have gone since.
pub fn Account.charge(edit self, price: Owed, period: Period) {
  claim @budget == old @budget
  claim @spent + @written_off == old @spent + old @written_off + price
  claim @spent >= old @spent and @written_off >= old @written_off
  claim @spent_by_period[period] == (old @spent_by_period)[period] + @spent - old @spent
  claim every end in 0..=after_midnight {
    @spent_before(end)
      == (old self).spent_before(end) + if period < end { @spent - old @spent } else { 0 }
  }

  // Nothing is written off while the campaign can still pay.
  claim @written_off == old @written_off or @spent == @budget

  charged = Int(min(price, @remaining()))
  @spent += charged
  @spent_by_period[period] += charged
  @written_off += price - charged
}

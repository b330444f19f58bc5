// Holds a campaign's clicks until their delay is over, and then charges them.
import ./account { Account, after_midnight }
import ./units { Minute, Money, Owed, hours_per_day, minutes_per_day, minutes_per_hour }

pub type Billing {
  pub readonly account: Account,
  pub readonly clicks: Int = 0,
  pub readonly click_value: Owed = 0,
  due: List<Owed>,  // for each minute of the day, and then for all that comes later
}
  claim @due.size == minutes_per_day + 1
  // Each click's price is in exactly one place.
  claim @click_value == @account.spent + @account.written_off + @due.sum()

pub fn Billing.new(budget: Money) -> Billing {
  claim result.account.budget == budget and result.click_value == 0 and result.clicks == 0
  claim result.has_reached(0) and every end in 0..=minutes_per_day { result.due_before(end) == 0 }

  Billing { account: Account(budget), due: List.filled(minutes_per_day + 1, 0) }
}

pub fn Billing.add_click(edit self, price: Money, now: Minute, delay: Size) {
  claim @click_value == old @click_value + price and @account == old @account
  claim @clicks == old @clicks + 1
  claim if (old self).has_reached(now) { @has_reached(now) }
  claim every end in 0..=minutes_per_day {
    @due_before(end) == (old self).due_before(end) + if now + delay < end { price } else { 0 }
  }

  @clicks += 1
  @click_value += price
  @due[min(now + delay, minutes_per_day)] += price
}

pub fn Billing.end_minute(edit self, minute: Minute) {
  claim @click_value == old @click_value and @account.budget == old @account.budget
  claim if (old self).has_reached(minute) { @has_reached(minute + 1) }
  claim every end in minute + 1..=minutes_per_day { @due_before(end) == (old self).due_before(end) }
  claim every hour in 0..=minute / minutes_per_hour {
    @account.spent_before(hour) == (old @account).spent_before(hour)
  }

  @account.charge(replace(edit @due[minute], 0), minute / minutes_per_hour)
}

// Clicks that arrive after midnight still belong to this day's budget.
pub fn Billing.end_day(edit self) {
  claim @click_value == old @click_value and @account.budget == old @account.budget
  claim @is_settled()
  claim every hour in 0..=hours_per_day {
    @account.spent_before(hour) == (old @account).spent_before(hour)
  }

  @account.charge(@due.sum(), after_midnight)
  @due = List.filled(minutes_per_day + 1, 0)
}

pub spec fn Billing.is_settled(self) -> Bool {
  @click_value == @account.spent + @account.written_off
}

// The price of the clicks that have been dealt with, or will be before the minute `end`.
pub spec fn Billing.due_before(self, end: Int) -> Int {
  @account.spent + @account.written_off + @due[..end.clamp(0, minutes_per_day)].sum()
}

// Every minute before this one has ended, and no later one has.
pub spec fn Billing.has_reached(self, minute: Int) -> Bool {
  @due_before(minute) == @account.spent + @account.written_off and every hour in 0..=hours_per_day {
    if hour * minutes_per_hour >= minute { @account.spent_before(hour) == @account.spent }
  }
}

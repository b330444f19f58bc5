// Holds a campaign's clicks until their delay is over, and then charges them.
import ./account { Account, after_midnight }
import ./units { Minute, Money, Owed, minutes_per_day, minutes_per_hour }

pub type Billing {
  pub readonly account: Account,
  pub readonly clicks: Int = 0,
  pub readonly click_value: Owed = 0,
  due: List<Owed>,  // for each minute of the day, and then for all that comes later
}
  claim @due.size == minutes_per_day + 1
  // Each click's price is in exactly one place.
  claim @click_value == @account.spent + @account.written_off + @due.sum()

pub fn Billing.new(budget: Money) -> Billing {
  claim result.account.budget == budget and result.click_value == 0 and result.clicks == 0

  Billing { account: Account(budget), due: List.filled(minutes_per_day + 1, 0) }
}

pub fn Billing.add_click(edit self, price: Money, now: Minute, delay: Size) {
  claim @click_value == old @click_value + price and @account == old @account
  claim @clicks == old @clicks + 1

  @clicks += 1
  @click_value += price
  @due[min(now + delay, minutes_per_day)] += price
}

pub fn Billing.end_minute(edit self, minute: Minute) {
  claim @click_value == old @click_value and @account.budget == old @account.budget

  @account.charge(replace(edit @due[minute], 0), minute / minutes_per_hour)
}

// Clicks that arrive after midnight still belong to this day's budget.
pub fn Billing.end_day(edit self) {
  claim @click_value == old @click_value and @account.budget == old @account.budget
  claim @is_settled()

  @account.charge(@due.sum(), after_midnight)
  @due = List.filled(minutes_per_day + 1, 0)
}

pub spec fn Billing.is_settled(self) -> Bool {
  @click_value == @account.spent + @account.written_off
}

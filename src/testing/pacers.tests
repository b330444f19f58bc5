// One controller at work on one campaign, with no auctions. A test says what's been charged.
import ../controller { Controller, Plan, Rule, Step }
import ../pacer { Pacer }
import ../units { Money }
import ./samples

pub const quarter_steps = Rule.step(Step { size: 0.25 })

// On an even plan this budget allows 100 for every ten minutes. Its audience only comes after noon.
pub fn pacer_with(rule: Rule, plan: Plan = :even) -> Pacer {
  var runners = samples.audience("runners", 60)
  for hour in 0..12 { runners.hourly_visitors[hour] = 0 }
  var shoes = samples.campaign("shoes", 14_400, "runners", 0.8)
  shoes.relevance["cooks"] = 0.1
  town = samples.world([runners, samples.audience("cooks", 60)], [shoes])
  samples.pacer(Controller { name: "tried", rule, plan }, shoes, town)
}

// The bid after each ten minutes, if these amounts are charged in them.
pub fn bids_after(rule: Rule, charges: [Money]) -> List<Money> {
  var pacer = pacer_with(rule), remaining = 14_400, bids = List<Money>()
  for at, charge in charges {
    remaining -= charge
    pacer.advance((at + 1) * 10, remaining)
    bids.push(pacer.bid)
  }

  bids
}

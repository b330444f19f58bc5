import ./controller { Plan }
import ./testing/pacers { bids_after, pacer_with, quarter_steps }
import ./testing/samples

test "a fixed bid stays where it opened" { expect bids_after(:fixed, [0, 5000]) == [50, 50] }

test "a bid only changes at a check" {
  var pacer = pacer_with(quarter_steps)
  for minute in 0..20 {
    pacer.advance(minute, 14_400)
    expect pacer.bid == if minute < 10 { 50 } else { 62 }
  }
}

test "a step holds only when exactly on plan, however large the budget" {
  planned = each(100, 1_000_000_000_000_001, 10_000_000_000_000_000)
  shoes = samples.campaign("shoes", 144 * planned, "runners", 0.8)
  town = samples.world([samples.audience("runners", 60)], [shoes])
  controller = Controller { name: "tried", rule: quarter_steps, plan: each(Plan.all) }
  bids = [planned - 1, planned, planned + 1].map(charged => {
    var pacer = samples.pacer(controller, shoes, town)
    pacer.advance(10, shoes.budget - charged)
    pacer.bid
  })

  expect bids == [62, 50, 40]
}

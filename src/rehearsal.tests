import ./controller { Step }
import ./day { CampaignDay, Hour }
import ./testing/samples { unpaced }
import ./units { Fraction }

const stepper = samples.stepper(0.1)

// All of each day but its proof-only visits, which can't be compared.
fn days(take controllers: List<Controller>, seed: Int) -> List<(List<CampaignDay>, List<Hour>)> {
  world = samples.world(
    [samples.audience("runners", 100, spread: 0.2)],
    [
      samples.campaign("shoes", 9000, "runners", 0.8),
      samples.campaign("loans", 9000, "runners", 0.6),
    ],
  )
  rehearse(samples.scenario(world, controllers), seed).trials
    .map(trial => (trial.day.campaigns, trial.day.hours))
}

test "a controller's day doesn't depend on its name, its place or the other candidates" {
  seed = each(-1, 0, 7)
  alone = days([stepper], seed)[0]
  together = days([unpaced, stepper, Controller { ..stepper, name: "twin" }], seed)
  expect together[1] == alone and together[2] == alone
  expect together[0] != alone and days([stepper], seed + 1)[0] != alone
}

test "different controllers that bid alike get the same day" {
  still = Controller { name: "still", rule: :step(Step { size: 0 }), every_minutes: 1, plan: :even }
  both = days([unpaced, still], 3)
  expect both[0] == both[1]
}

test "a campaign with its own controller and its own audience has the same day in every trial" {
  var pans = samples.campaign("pans", 9000, "cooks", 0.8)
  pans.controller = "stepper"
  var world = samples.world(
    ["runners", "cooks"].map(name => samples.audience(name, 100, spread: 0.2)),
    [samples.campaign("shoes", 9000, "runners", 0.8), pans],
  )
  world.clicks.max_delay_minutes = 90

  trials = rehearse(samples.scenario(world, [unpaced, stepper]), each(1..4)).trials
  expect trials[0].day.campaigns[0] != trials[1].day.campaigns[0]
  expect trials[0].day.campaigns[1] == trials[1].day.campaigns[1]
  expect trials[0].day.campaigns[1].bids[10] == 55
}

test "a campaign is planned as it would be from the whole forecast" (
  audiences: [(u8, Fraction); 4],
  relevances: [[Fraction?; 4]; 3],
) {
  var world = samples.world([], List.filled(3, samples.campaign("ad", 100, "nobody", 1)))
  for place, (per_hour, spread) in audiences {
    world.audiences.push(samples.audience("a{place}", per_hour, spread))
    for at, edit campaign in world.campaigns {
      campaign.relevance["a{place}"] = relevances[at][place] else continue
    }
  }

  expect bidders_for(samples.scenario(world, [stepper]), stepper)
    == world.campaigns.map(campaign => Bidder.paced(samples.pacer(stepper, campaign, world)))
}

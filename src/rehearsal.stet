// Plays the same day once for each controller, and sums up how each did.
import ./chase { Findings }
import ./day { Bidder, Day }
import ./pacing { Controller, Pacer }
import ./scenario { Scenario }
import ./tally { Tally }
import ./units { minutes_per_hour }
import ./world { Name, World }

pub const first_evening_hour = 18

// A controller that aims at midnight runs out shortly before it about half the time, so a campaign
// has lasted the day if it gets this far.
pub const lasts_until = 23 * minutes_per_hour

pub data Rehearsal { world: World, seed: Int, trials: List<Trial> }

pub data Trial { controller: Name, day: Day, findings: Findings }

pub fn rehearse(scenario: Scenario, seed: Int) -> Rehearsal {
  claim identical(result.world, scenario.world) and result.seed == seed
  claim result.trials.size == scenario.controllers.size
  claim every at, trial in result.trials { trial.controller == scenario.controllers[at].name }

  // Controllers are compared on the same visitors.
  claim every trial in result.trials { trial.day.met_visitors_of(scenario.world, seed) }
  claim every trial in result.trials { trial.day.was_played_by_the_rules(scenario.world, seed) }

  // Campaigns with no audience in common are never said to chase one another.
  claim every trial in result.trials {
    every each in trial.findings.chases {
      scenario.world.share_an_audience(each.first.campaign, each.second.campaign)
    }
  }

  trials = scenario.controllers.map(controller => try_controller(scenario, controller, seed))
  Rehearsal { world: scenario.world, seed, trials }
}

fn try_controller(scenario: Scenario, controller: Controller, seed: Int) -> Trial {
  world = scenario.world
  bidders = world.campaigns.map(campaign => {
    Bidder.paced(Pacer(scenario.controller_for(campaign, controller), campaign, world))
  })

  played = day.play(world, seed, bidders)
  Trial {
    controller: controller.name,
    day: played,
    findings: chase.investigate(world, seed, bidders, played),
  }
}

pub fn Trial.spent(self) -> i128 { @day.campaigns.sum(each => i128(each.billing.account.spent)) }

pub fn Trial.written_off(self) -> i128 {
  @day.campaigns.sum(each => each.billing.account.written_off)
}

pub fn Trial.out_early(self) -> Int {
  @day.campaigns.count(each => {
    each.billing.account.budget > 0 and each.ran_out_at is some(minute) and minute < lasts_until
  })
}

pub fn Trial.visitors(self, from_hour: Size = 0) -> Int {
  @day.hours[from_hour..].sum(hour => hour.visitors)
}

pub fn Trial.shown(self, from_hour: Size = 0) -> Tally {
  tally.total(@day.hours[from_hour..].map(hour => hour.shown))
}

// Plays the same day once for each controller, and sums up how each did.
import ./chase { Findings }
import ./controller { Controller }
import ./day { Bidder, Day }
import ./directory { Directory }
import ./goals { Figures }
import ./out_early { missed_an_hour }
import ./pacer { Pacer }
import ./scenario { Scenario }
import ./surprise { Surprise }
import ./tally { Tally }
import ./world { Name, World }

pub const first_evening_hour = 18

// `world` has the visitors who really came.
pub data Rehearsal { world: World, seed: Int, surprise: Name?, trials: List<Trial> }

pub data Trial { controller: Name, day: Day, findings: Findings, out_early: Int }

pub fn rehearse(scenario: Scenario, seed: Int, surprise: Surprise? = none) -> Rehearsal {
  claim scenario.is_real_world(surprise, result.world) and result.seed == seed
  claim result.trials.size == scenario.controllers.size
  claim every at, trial in result.trials { trial.controller == scenario.controllers[at].name }

  // One of a day's rules is that only the world and the seed decide who comes, so controllers are
  // compared on the same visitors.
  claim every trial in result.trials { trial.day.was_played_by_the_rules(result.world, seed) }

  // Campaigns with no audience in common are never said to chase one another.
  claim every trial in result.trials {
    every each in trial.findings.chases {
      result.world.share_an_audience(each.first.campaign, each.second.campaign)
    }
  }

  world = scenario.real_world(surprise)
  trials = scenario.controllers.map(controller => try_controller(scenario, controller, world, seed))
  Rehearsal { world, seed, surprise: surprise?.name, trials }
}

pub fn try_controller(scenario: Scenario, controller: Controller, real: World, seed: Int) -> Trial {
  proved require identical(real.campaigns, scenario.forecast.value.campaigns)

  // A stress test's days are played here too.
  claim result.controller == controller.name and result.day.was_played_by_the_rules(real, seed)
  claim every each in result.findings.chases {
    real.share_an_audience(each.first.campaign, each.second.campaign)
  }

  claim result.out_early
    == range_list(0, real.campaigns.size).count(at => missed_an_hour(at, result.day, real))

  bidders = bidders_for(scenario, controller)
  played = day.play(real, seed, bidders)
  Trial {
    controller: controller.name,
    day: played,
    findings: chase.investigate(real, seed, bidders, played),
    out_early: out_early.count(played, real),
  }
}

// Plans are made from the forecast. This isn't given the real day, so that none can foresee it.
fn bidders_for(scenario: Scenario, controller: Controller) -> List<Bidder> {
  forecast = scenario.forecast.value
  directory = Directory(forecast.audiences)
  forecast.campaigns.map(campaign => {
    chosen = scenario.controller_for(campaign, controller)
    Bidder.paced(Pacer(chosen, campaign, directory.audiences_of(campaign), forecast.auction))
  })
}

pub fn Trial.figures(self) -> Figures {
  Figures {
    out_early: @out_early,
    spent: @spent(),
    evening: @shown(first_evening_hour),
    chasing_pairs: @findings.pairs().size,
  }
}

pub fn Trial.spent(self) -> i128 { @day.campaigns.sum(each => i128(each.billing.account.spent)) }

pub fn Trial.written_off(self) -> i128 {
  @day.campaigns.sum(each => each.billing.account.written_off)
}

pub fn Trial.visitors(self, from_hour: Size = 0) -> Int {
  @day.hours[from_hour..].sum(hour => hour.visitors)
}

pub fn Trial.shown(self, from_hour: Size = 0) -> Tally {
  tally.total(@day.hours[from_hour..].map(hour => hour.shown))
}

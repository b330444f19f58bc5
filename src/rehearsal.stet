// Plays the same day once for each controller, and sums up how each did.
import ./chase { Findings }
import ./controller { Controller }
import ./day { Bidder, Day }
import ./directory { Directory }
import ./goals { Figures }
import ./pacing { Pacer }
import ./scenario { Scenario }
import ./surprise { Surprise }
import ./tally { Tally }
import ./units { minutes_per_hour }
import ./world { Name, World }

pub const first_evening_hour = 18

// `world` has the visitors who really came.
pub data Rehearsal { world: World, seed: Int, surprise: Name?, trials: List<Trial> }

pub data Trial { controller: Name, day: Day, findings: Findings, out_early: Int }

pub fn rehearse(scenario: Scenario, seed: Int, surprise: Surprise? = none) -> Rehearsal {
  claim scenario.is_real_world(surprise, result.world) and result.seed == seed
  claim result.trials.size == scenario.controllers.size
  claim every at, trial in result.trials { trial.controller == scenario.controllers[at].name }

  // Controllers are compared on the same visitors.
  claim every trial in result.trials { trial.day.met_visitors_of(result.world, seed) }
  claim every trial in result.trials { trial.day.was_played_by_the_rules(result.world, seed) }

  // Campaigns with no audience in common are never said to chase one another.
  claim every trial in result.trials {
    every each in trial.findings.chases {
      result.world.share_an_audience(each.first.campaign, each.second.campaign)
    }
  }

  world = scenario.real_world(surprise)
  trials = scenario.controllers.map(controller => try_controller(scenario, controller, world, seed))
  Rehearsal { world, seed, surprise: surprise?.name, trials }
}

pub fn try_controller(scenario: Scenario, controller: Controller, real: World, seed: Int) -> Trial {
  proved require identical(real.campaigns, scenario.world.campaigns)

  // A stress test's days are played here too.
  claim result.controller == controller.name and result.day.was_played_by_the_rules(real, seed)
  claim every each in result.findings.chases {
    real.share_an_audience(each.first.campaign, each.second.campaign)
  }

  claim result.out_early
    == range_list(0, real.campaigns.size).count(at => missed_an_hour(at, result.day, real))

  bidders = bidders_for(scenario, controller)
  played = day.play(real, seed, bidders)
  Trial {
    controller: controller.name,
    day: played,
    findings: chase.investigate(real, seed, bidders, played),
    out_early: count_out_early(played, real),
  }
}

// A controller that aims at the last visitor runs out shortly before then about half the time, so
// a campaign has lasted if it gets as far as its last hour.
fn count_out_early(played: Day, real: World) -> Int {
  claim result == range_list(0, real.campaigns.size).count(at => missed_an_hour(at, played, real))

  directory = Directory(real.audiences)
  var count = 0
  for at, campaign in real.campaigns {
    minute = played.campaigns[at].ran_out_at else continue
    own = directory.audiences_of(campaign)
    prove every hour in 0..24 {
      pacing.has_visitors_in(hour, campaign, own, real.auction)
        == pacing.has_visitors_in(hour, campaign, real.audiences, real.auction)
    }

    last_hour = pacing.last_hour(campaign, own, real.auction) else continue
    if campaign.budget > 0 and minute < last_hour * minutes_per_hour { count += 1 }
  }

  count
}

// Whether a campaign had a budget, and had run out before some hour of its visitors began. So one
// that has money when the last of them begins hasn't, and nor has one with no such hour.
spec fn missed_an_hour(at: Int, played: Day, real: World) -> Bool {
  real.campaigns.get(at) is some(campaign)
    and campaign.budget > 0
    and played.campaigns.get(at)?.ran_out_at is some(minute)
    and any hour in 0..24 {
      minute < hour * 60 and pacing.has_visitors_in(hour, campaign, real.audiences, real.auction)
    }
}

// Plans are made from the forecast. This isn't given the real day, so that none can foresee it.
fn bidders_for(scenario: Scenario, controller: Controller) -> List<Bidder> {
  forecast = Directory(scenario.world.audiences)
  scenario.world.campaigns.map(campaign => {
    chosen = scenario.controller_for(campaign, controller)
    Bidder.paced(Pacer(chosen, campaign, forecast.audiences_of(campaign), scenario.world.auction))
  })
}

pub fn Trial.figures(self) -> Figures {
  Figures {
    out_early: @out_early,
    spent: @spent(),
    evening: @shown(first_evening_hour),
    chasing_pairs: @findings.pairs().size,
  }
}

pub fn Trial.spent(self) -> i128 { @day.campaigns.sum(each => i128(each.billing.account.spent)) }

pub fn Trial.written_off(self) -> i128 {
  @day.campaigns.sum(each => each.billing.account.written_off)
}

pub fn Trial.visitors(self, from_hour: Size = 0) -> Int {
  @day.hours[from_hour..].sum(hour => hour.visitors)
}

pub fn Trial.shown(self, from_hour: Size = 0) -> Tally {
  tally.total(@day.hours[from_hour..].map(hour => hour.shown))
}

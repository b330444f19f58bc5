// The report as JSON, with the exact numbers behind each curve.
import json { Json }
import ./account { after_midnight }
import ./chase { Chase }
import ./rehearsal { Rehearsal, Trial }
import ./tally { Tally }
import ./units { Fraction, Minute, Money, minutes_per_day }
import ./world { World }

// `surprise` is left out on the forecast day.
data Report { seed: Int, surprise: Text?, controllers: List<ControllerReport> }

Report is Json

// An option only covers its own record, so each one that has an optional field needs this.
AdsReport is Json { writes_null = true }
CampaignReport is Json { writes_null = true }

data ControllerReport {
  name: Text,
  shown: AdsReport,
  hours: List<HourReport>,
  campaigns: List<CampaignReport>,
  chases: List<ChaseReport>,
}

data AdsReport { ads: Int, average_relevance: F64?, pushed_aside: Int }
data HourReport { visitors: Int, shown: AdsReport }

data CampaignReport {
  name: Text,
  budget: Money,
  spent: Money,
  written_off: json.RawJson,
  spent_by_hour: List<Money>,
  spent_after_midnight: Money,
  ran_out_at_minute: Minute?,
  clicks: Int,
  shown: AdsReport,
  lowest_relevance: Fraction?,
  oscillations: List<OscillationReport>,
  bid_by_minute: List<Money>,
}

data OscillationReport { start_minute: Int, end_minute: Int, turns: Int }

data ChaseReport {
  campaigns: List<ChaserReport>,
  start_minute: Int,
  end_minute: Int,
  meetings: Int,
  shown: AdsReport,
}

data ChaserReport { name: Text, response: F64, swing: F64, swing_if_rival_steady: F64 }

pub fn text(rehearsal: Rehearsal) -> Text {
  controllers = rehearsal.trials.map(trial => controller_report(trial, rehearsal.world))
  json.encode(Report { seed: rehearsal.seed, surprise: rehearsal.surprise, controllers }) + "\n"
}

fn controller_report(trial: Trial, world: World) -> ControllerReport {
  ControllerReport {
    name: trial.controller,
    shown: ads_report(trial.shown()),
    hours: trial.day.hours.map(hour => HourReport {
      visitors: hour.visitors,
      shown: ads_report(hour.shown),
    }),
    campaigns: List.filled_by(world.campaigns.size, at => campaign_report(at, trial, world)),
    chases: trial.findings.chases.map(each => chase_report(each, world)),
  }
}

fn ads_report(shown: Tally) -> AdsReport {
  AdsReport {
    ads: shown.ads,
    average_relevance: shown.average_relevance(),
    pushed_aside: shown.pushed_aside,
  }
}

fn campaign_report(at: Size, trial: Trial, world: World) -> CampaignReport {
  campaign = trial.day.campaigns[at]
  money = campaign.billing.account
  CampaignReport {
    name: world.campaigns[at].name,
    budget: money.budget,
    spent: money.spent,
    written_off: number(money.written_off),
    spent_by_hour: money.spent_by_period[..after_midnight],
    spent_after_midnight: money.spent_by_period[after_midnight],
    ran_out_at_minute: campaign.ran_out_at,
    clicks: campaign.billing.clicks,
    shown: ads_report(campaign.shown),
    lowest_relevance: campaign.lowest_relevance,
    oscillations: trial.findings.oscillations[at].map(each => {
      OscillationReport {
        start_minute: each.start(),
        end_minute: each.end(),
        turns: each.turns.size,
      }
    }),
    bid_by_minute: until_midnight(campaign.bids, world.campaigns[at].opening_bid),
  }
}

// Every campaign's list is as long as the day, so one that ran out repeats its last bid.
fn until_midnight(bids: [Money], opening_bid: Money) -> List<Money> {
  List.filled_by(minutes_per_day, now => bids.get(now) else bids.last() else opening_bid)
}

// An i128 would be written in quotes, unlike the other amounts.
pub fn number(amount: i128) -> json.RawJson {
  json.try_decode<json.RawJson>(amount.text()) else panic("digits are JSON")
}

fn chase_report(found: Chase, world: World) -> ChaseReport {
  ChaseReport {
    campaigns: [found.first, found.second].map(chaser => ChaserReport {
      name: world.campaigns[chaser.campaign].name,
      response: chaser.response,
      swing: chaser.swing,
      swing_if_rival_steady: chaser.swing_if_rival_steady,
    }),
    start_minute: found.start,
    end_minute: found.end,
    meetings: found.meetings,
    shown: ads_report(found.shown),
  }
}

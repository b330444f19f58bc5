// The report that people read.
import unicode { Align }
import ./curves
import ./day { CampaignDay }
import ./rehearsal { Rehearsal, Trial, first_evening_hour, lasts_until }
import ./tally { Tally }
import ./units { clock }
import ./world { World }

pub fn text(rehearsal: Rehearsal) -> Text {
  var sections: List<Text> = [heading(rehearsal), comparison(rehearsal), legend()]
  for trial in rehearsal.trials {
    sections.push("== {trial.controller} ==\n")
    sections.push(campaign_table(trial, rehearsal.world))
    sections.push(curves.draw(trial.day, rehearsal.world))
  }

  sections.join("\n")
}

fn heading(rehearsal: Rehearsal) -> Text {
  visitors = rehearsal.trials[0].visitors().with_commas()
  floor = rehearsal.world.auction.relevance_floor.text().without_trailing_zeros()
  "Seed {rehearsal.seed}. Visitors: {visitors}, the same for each controller. Relevance floor: {floor}.\n"
}

fn comparison(rehearsal: Rehearsal) -> Text {
  budget = rehearsal.world.campaigns.sum(campaign => i128(campaign.budget))
  var rows: List<List<Text>> = [
    ["", "", "Budget", "Written", "Out", "", "Evening", "Evening", "Pushed"],
    ["Controller", "Spent", "used", "off", "early", "Relevance", "relevance", "filled", "aside"],
  ]
  for trial in rehearsal.trials {
    all_day = trial.shown()
    evening = trial.shown(first_evening_hour)
    rows.push([
      trial.controller,
      amount(trial.spent()),
      percent(trial.spent(), budget),
      amount(trial.written_off()),
      amount(trial.out_early()),
      relevance(all_day),
      relevance(evening),
      percent(evening.ads, trial.visitors(first_evening_hour)),
      percent(all_day.pushed_aside, all_day.ads),
    ])
  }

  number_table(rows)
}

fn legend() -> Text {
  """
    Written off: late clicks that a budget couldn't cover. Out early: campaigns with no money left
    before {clock(lasts_until)}. Evening: from {first_evening_hour}:00. Filled: visitors who saw an ad. Pushed aside: ads that took
    the place of a more relevant one, which would have won at the opening bids.

    """
}

fn campaign_table(trial: Trial, world: World) -> Text {
  var rows: List<List<Text>> = [
    [
      "Campaign",
      "Budget",
      "Spent",
      "Written off",
      "Ran out",
      "Ads",
      "Clicks",
      "Relevance",
      "Pushed others aside",
    ],
  ]
  for at, campaign in trial.day.campaigns {
    account = campaign.billing.account
    rows.push([
      world.campaigns[at].name,
      amount(account.budget),
      amount(account.spent),
      amount(account.written_off),
      ran_out(campaign),
      amount(campaign.shown.ads),
      amount(campaign.billing.clicks),
      relevance(campaign.shown),
      amount(campaign.shown.pushed_aside),
    ])
  }

  number_table(rows)
}

fn ran_out(campaign: CampaignDay) -> Text {
  if campaign.ran_out_at is some(minute) { return clock(minute) }
  if campaign.billing.account.remaining() == 0 { "overnight" } else { "-" }
}

fn number_table(rows: [List<Text>]) -> Text {
  unicode.format_table(rows, [Align.left] + List.filled(rows[0].size - 1, Align.right))
}

fn amount(number: i128) -> Text { number.text().with_commas() }

fn percent(part: i128, whole: i128) -> Text {
  if whole == 0 { "-" } else { "{(100.0 * F64(part) / F64(whole)).to_fixed(1)}%" }
}

fn relevance(shown: Tally) -> Text { shown.average_relevance()?.to_fixed(3) else "-" }

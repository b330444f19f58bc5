// The report that people read.
import unicode { Align }
import ./chase { Chase, Chaser }
import ./curves
import ./day { CampaignDay }
import ./goals { Figures }
import ./rehearsal { Rehearsal, Trial, first_evening_hour }
import ./tally { Tally }
import ./units { Minute, clock }
import ./world { World }

pub fn text(rehearsal: Rehearsal) -> Text {
  var sections: List<Text> = [heading(rehearsal), comparison(rehearsal), legend()]
  for trial in rehearsal.trials {
    sections.push("== {trial.controller} ==\n")
    sections.push(campaign_table(trial, rehearsal.world))
    sections.push(curves.draw(trial.day, rehearsal.world))
    sections.push(findings(trial, rehearsal.world))
  }

  sections.join("\n")
}

fn heading(rehearsal: Rehearsal) -> Text {
  visitors = rehearsal.trials[0].visitors().with_commas()
  floor = rehearsal.world.auction.relevance_floor.text().without_trailing_zeros()
  surprise = rehearsal.surprise.map(name => " Surprise: {name}.") else ""
  "Seed {rehearsal.seed}. Visitors: {visitors}, the same for each controller. Relevance floor: {floor}.{surprise}\n"
}

fn comparison(rehearsal: Rehearsal) -> Text {
  budget = rehearsal.world.budget()
  var rows: List<List<Text>> = [
    ["", "", "Budget", "Written", "Out", "", "Evening", "Evening", "Pushed", "Chasing"],
    [
      "Controller", "Spent", "used", "off", "early", "Relevance", "relevance", "filled", "aside",
      "pairs",
    ],
  ]
  for trial in rehearsal.trials {
    all_day = trial.shown()
    Figures { out_early, spent, evening, chasing_pairs } = trial.figures()
    rows.push([
      trial.controller,
      amount(spent),
      percent(spent, budget),
      amount(trial.written_off()),
      amount(out_early),
      relevance(all_day),
      relevance(evening),
      percent(evening.ads, trial.visitors(first_evening_hour)),
      percent(all_day.pushed_aside, all_day.ads),
      amount(chasing_pairs),
    ])
  }

  number_table(rows)
}

fn legend() -> Text {
  """
    Written off: late clicks that a budget couldn't cover. Out early: campaigns with no money left
    before their last hour of visitors. Evening: from {first_evening_hour}:00. Filled: visitors who saw an ad. Pushed
    aside: ads that took the place of a more relevant one, which would have won at the opening bids.

    """
}

fn campaign_table(trial: Trial, world: World) -> Text {
  var rows: List<List<Text>> = [
    [
      "Campaign",
      "Budget",
      "Spent",
      "Written off",
      "Ran out",
      "Ads",
      "Clicks",
      "Relevance",
      "Pushed others aside",
    ],
  ]
  for at, campaign in trial.day.campaigns {
    account = campaign.billing.account
    rows.push([
      world.campaigns[at].name,
      amount(account.budget),
      amount(account.spent),
      amount(account.written_off),
      ran_out(campaign),
      amount(campaign.shown.ads),
      amount(campaign.billing.clicks),
      relevance(campaign.shown),
      amount(campaign.shown.pushed_aside),
    ])
  }

  number_table(rows)
}

fn ran_out(campaign: CampaignDay) -> Text {
  if campaign.ran_out_at is some(minute) { return clock(minute) }
  if campaign.billing.account.remaining() == 0 { "overnight" } else { "-" }
}

fn findings(trial: Trial, world: World) -> Text {
  if trial.findings.oscillations.all(each => each.is_empty()) { return "No bids oscillate.\n" }

  var lines: List<Text> = ["Oscillating"]
  for at, oscillations in trial.findings.oscillations {
    if oscillations.is_empty() { continue }
    spells = oscillations.map(each => "{span(each.start(), each.end())} ({each.turns.size} turns)")
    lines.push("  {world.campaigns[at].name}: {spells.join(", ")}")
  }

  lines.push("Chasing one another")
  if trial.findings.chases.is_empty() { lines.push("  nobody") }
  for each in trial.findings.chases { lines.append(chase_lines(each, world)) }

  lines.join("\n") + "\n"
}

fn chase_lines(chase: Chase, world: World) -> List<Text> {
  first = world.campaigns[chase.first.campaign].name
  second = world.campaigns[chase.second.campaign].name
  [
    "  {first} and {second}: {span(chase.start, chase.end)}",
    "    Top two in {amount(chase.meetings)} auctions. Of their {amount(chase.shown.ads)} ads, "
      + "{percent(chase.shown.pushed_aside, chase.shown.ads)} pushed a better one aside.",
    response_line(chase.first, first, second),
    response_line(chase.second, second, first),
  ]
}

fn response_line(chaser: Chaser, name: Str, rival: Str) -> Text {
  "    With {rival} held steady, {name} bids {share(chaser.response)} differently, "
    + "and swings by {share(chaser.swing_if_rival_steady)} instead of {share(chaser.swing)}."
}

fn span(start: Minute, end: Minute) -> Text { "{clock(start)}-{clock(end)}" }

pub fn number_table(rows: [List<Text>]) -> Text {
  unicode.format_table(rows, [Align.left] + List.filled(rows[0].size - 1, Align.right))
}

pub fn amount(number: i128) -> Text { number.text().with_commas() }

fn share(fraction: F64) -> Text { "{(fraction * 100.0).to_fixed(1)}%" }

pub fn percent(part: i128, whole: i128) -> Text {
  if whole == 0 { "-" } else { share(F64(part) / F64(whole)) }
}

pub fn relevance(shown: Tally) -> Text { shown.average_relevance()?.to_fixed(3) else "-" }

// The proofs stop at the played day. These check that its numbers are printed in the right places.
import json
import ./chase { Chase, Chaser, Findings }
import ./export
import ./oscillation { Oscillation }
import ./report
import ./tally { Tally }
import ./testing/reports { rehearsal_with, report_rows }
import ./units { Fraction, Minute, Money }

test "clicks after midnight are kept out of the curve, and can use a budget up overnight" {
  rehearsed = rehearsal_with(14_330)
  expect report_rows(rehearsed).has("shoes 14,330 14,330 70 overnight 1,440 1,440 1.000 0")

  printed = export.text(rehearsed)
  expect printed.starts_with(`{"seed":7,"controllers":[{"name":"unpaced","shown":{"ads":1440,`)
  expect printed.contains(
    `"spent":14330,"written_off":70,"spent_by_hour":`
      + "[400{",600".repeat(23)}],"
      + `"spent_after_midnight":130,"ran_out_at_minute":null,`
  )
}

test "the JSON repeats a campaign's last bid, or the opening bid if it made none" {
  var rehearsed = rehearsal_with(100)
  rehearsed.trials[0].day.campaigns[0].bids = [50, 70]
  printed = export.text(rehearsed)
  expect printed.contains(`"bid_by_minute":` + "[50{",70".repeat(1439)}]")
  expect printed.contains(`"bid_by_minute":` + "[50{",50".repeat(1439)}]")
}

test "the evening's relevance, and the ads pushed aside, have their own columns" {
  var rehearsed = rehearsal_with(20_000)
  edit played = rehearsed.trials[0].day
  for at, edit hour in played.hours {
    hour.shown = Tally { ads: 50, relevance_units: 20_000 * at, pushed_aside: at }
  }

  played.campaigns[0].shown = Tally { ads: 2000, relevance_units: 15_000_000, pushed_aside: 3 }
  played.campaigns[0].lowest_relevance = 0.4
  expect report_rows(rehearsed).has("unpaced 14,400 72.0% 0 0 0.460 0.820 83.3% 23.0% 0")
  expect report_rows(rehearsed).has("shoes 20,000 14,400 0 - 2,000 1,440 0.750 3")
  expect export.text(rehearsed).contains(
    `"clicks":1440,"shown":{"ads":2000,"average_relevance":0.75,"pushed_aside":3},`
      + `"lowest_relevance":0.4000,`
  )
}

test "each number of an oscillation and of a chase is in its place" {
  var rehearsed = rehearsal_with(100)
  rehearsed.trials[0].findings = Findings {
    oscillations: [[], [Oscillation { turns: [30, 60, 90, 120, 150] }]],
    chases: [],
  }

  expect report.text(rehearsed)
    .ends_with("\nOscillating\n  broke: 00:30-02:30 (5 turns)\nChasing one another\n  nobody\n")

  rehearsed.trials[0].findings.chases.push(Chase {
    first: Chaser { campaign: 0, response: 0.1, swing: 0.2, swing_if_rival_steady: 0.3 },
    second: Chaser { campaign: 1, response: 0.4, swing: 0.5, swing_if_rival_steady: 0.6 },
    start: 40,
    end: 140,
    meetings: 70,
    shown: Tally { ads: 80, relevance_units: 600_000, pushed_aside: 20 },
  })

  expect report_rows(rehearsed).last_items(4) == [
    "shoes and broke: 00:40-02:20",
    "Top two in 70 auctions. Of their 80 ads, 25.0% pushed a better one aside.",
    "With broke held steady, shoes bids 10.0% differently, and swings by 30.0% instead of 20.0%.",
    "With shoes held steady, broke bids 40.0% differently, and swings by 60.0% instead of 50.0%.",
  ]

  printed = json.parse(export.text(rehearsed))
  trial = printed.at("controllers").item(0)
  expect trial.at("campaigns").item(1).at("oscillations").json()
    == `[{"start_minute":30,"end_minute":150,"turns":5}]`
  expect trial.at("chases").json()
    == `[{"campaigns":[{"name":"shoes","response":0.1,"swing":0.2,"swing_if_rival_steady":0.3},`
      + `{"name":"broke","response":0.4,"swing":0.5,"swing_if_rival_steady":0.6}],`
      + `"start_minute":40,"end_minute":140,"meetings":70,`
      + `"shown":{"ads":80,"average_relevance":0.75,"pushed_aside":20}}]`
}

type MinutesBidding = Int where 0 <= it <= 1440

test "a bid's row is scaled to the highest bid of any minute, and prints it" (
  usual: u16,
  others: List<(Minute, u32)>,
  minutes: MinutesBidding,
) {
  var bids = List.filled(1440, Money(usual)), rehearsed = rehearsal_with(100)
  for (now, bid) in others { bids[now] = bid }
  bids.truncate(minutes)
  rehearsed.trials[0].day.campaigns[0].bids = bids

  rows = report_rows(rehearsed)
  heading = rows.find("Bid") else panic("the bids have a heading")
  words = rows[heading + 1].words().list()
  peak = words[2].replace(",", "").to_int() else panic("a row ends with its peak")
  expect bids.all(bid => bid <= peak) and (bids.has(peak) or (bids.is_empty() and peak == 0))

  // A bar is the nearest eighth of the peak, and only zero is a dot.
  marks = "·▁▂▃▄▅▆▇█".char_list()
  expect words[1].char_list() == List.filled_by(72, column => {
    bid = bids.get(column * 20) else 0
    marks[if bid == 0 { 0 } else { max((16 * bid + peak) / (2 * peak), 1) }]
  })
}

// Each hour has one ad or none. An ad is likelier to be near 100% than a drawn Fraction would be.
test "each hour's relevance stands apart in its own column" (hours: [(Fraction?, Bool); 24]) {
  var rehearsed = rehearsal_with(100), expected = List<Text>()
  for at, (relevance, is_high) in hours {
    drawn = relevance.map(each => if is_high { 10_000 - each.units % 200 } else { each.units })
    edit shown = rehearsed.trials[0].day.hours[at].shown
    shown = drawn.map(units => Tally { ads: 1, relevance_units: units }) else Tally {}
    percent = shown.average_relevance().map(average => (average * 100.0).to_fixed(0)) else "-"
    expected.push(if (drawn else 0) >= 9950 { "**" } else { percent })
  }

  written = report.text(rehearsed)
  lines = written.lines()
  row = lines.find_where(line => line.starts_with("  relevance, %")) else panic("it has a row")
  expect lines[row].words().list()[2..].join(" ") == expected.join(" ")
  expect lines[row].ends_with(expected.map(cell => cell.pad_end(3)).join(""))
  expect lines[row + 1] == if expected.has("**") { "  ** is 100%." } else { "" }
}

test "an hour shows as ** from where it rounds to 100%" {
  (units, cell, next_line) = each((9949, "99", ""), (9950, "**", "** is 100%."))
  var rehearsed = rehearsal_with(100)
  rehearsed.trials[0].day.hours[0].shown = Tally { ads: 1, relevance_units: units }
  rows = report_rows(rehearsed)
  row = rows.find("relevance, % {cell}{" -".repeat(23)}") else panic("no row has {cell}")
  expect rows[row + 1] == next_line
}

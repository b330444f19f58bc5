import ./report
import ./testing/reports { rehearsal_with, rehearsed_rows, report_rows }
import ./testing/samples { stepper }
import ./units { Fraction, Minute, Money }
import ./world { Campaign }

test "a bid's peak counts the minutes between the curve's columns" {
  campaigns: List<Campaign> = [
    Campaign { ..samples.campaign("shoes", 5000, "all", 0.8), opening_bid: 9, max_bid: 100 },
    Campaign { ..samples.campaign("paused", 0, "all", 0.8), max_bid: 100 },
  ]
  var town = samples.world([samples.audience("all", 60)], campaigns, delay: 0)
  town.auction.reserve_price = 8

  // Shoes bids 9 at the start of each column, and 13 ten minutes later.
  printed = rehearsed_rows(town, stepper(0.5))
  heading = printed.find("Bid") else panic("the bids have a heading")
  expect printed[heading + 1] == "shoes {"▆".repeat(62)}{"·".repeat(10)} 13"
  expect printed[heading + 2] == "paused {"·".repeat(72)} 0"
}

type MinutesBidding = Int where 0 <= it <= 1440

test "a bid's row is scaled to the highest bid of any minute, and prints it" (
  usual: u16,
  others: List<(Minute, u32)>,
  minutes: MinutesBidding,
) {
  var bids = List.filled(1440, Money(usual)), rehearsed = rehearsal_with(100)
  for (now, bid) in others { bids[now] = bid }
  bids.truncate(minutes)
  rehearsed.trials[0].day.campaigns[0].bids = bids

  rows = report_rows(rehearsed)
  heading = rows.find("Bid") else panic("the bids have a heading")
  words = rows[heading + 1].words().list()
  peak = words[2].replace(",", "").to_int() else panic("a row ends with its peak")
  expect bids.all(bid => bid <= peak) and (bids.has(peak) or (bids.is_empty() and peak == 0))

  // A bar is the nearest eighth of the peak, and only zero is a dot.
  marks = "·▁▂▃▄▅▆▇█".char_list()
  expect words[1].char_list() == List.filled_by(72, column => {
    bid = bids.get(column * 20) else 0
    marks[if bid == 0 { 0 } else { max((16 * bid + peak) / (2 * peak), 1) }]
  })
}

// Each hour has one ad or none. An ad is likelier to be near 100% than a drawn Fraction would be.
test "each hour's relevance stands apart in its own column" (hours: [(Fraction?, Bool); 24]) {
  var rehearsed = rehearsal_with(100), expected = List<Text>()
  for at, (relevance, is_high) in hours {
    drawn = relevance.map(each => if is_high { 10_000 - each.units % 200 } else { each.units })
    edit shown = rehearsed.trials[0].day.hours[at].shown
    shown = drawn.map(units => Tally { ads: 1, relevance_units: units }) else Tally {}
    percent = shown.average_relevance().map(average => (average * 100.0).to_fixed(0)) else "-"
    expected.push(if (drawn else 0) >= 9950 { "**" } else { percent })
  }

  written = report.text(rehearsed)
  lines = written.lines()
  row = lines.find_where(line => line.starts_with("  relevance, %")) else panic("it has a row")
  expect lines[row].words().list()[2..].join(" ") == expected.join(" ")
  expect lines[row].ends_with(expected.map(cell => cell.pad_end(3)).join(""))
  expect lines[row + 1] == if expected.has("**") { "  ** is 100%." } else { "" }
}

test "an hour shows as ** from where it rounds to 100%" {
  (units, cell, next_line) = each((9949, "99", ""), (9950, "**", "** is 100%."))
  var rehearsed = rehearsal_with(100)
  rehearsed.trials[0].day.hours[0].shown = Tally { ads: 1, relevance_units: units }
  rows = report_rows(rehearsed)
  row = rows.find("relevance, % {cell}{" -".repeat(23)}") else panic("no row has {cell}")
  expect rows[row + 1] == next_line
}

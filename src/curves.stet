// Draws a day as rows of small bars, all on one time axis.
import unicode
import ./day { CampaignDay, Day }
import ./tally { Tally }
import ./units { hours_per_day, minutes_per_hour }
import ./world { World }

const columns_per_hour = 3
const minutes_per_column = minutes_per_hour / columns_per_hour
const hours_per_label = 3
const bars = ["▁", "▂", "▃", "▄", "▅", "▆", "▇", "█"]

// 100 would fill its hour's columns, and run into the next.
const full_relevance = "**"

pub fn draw(day: Day, world: World) -> Text {
  var rows: List<List<Text>> = [["Spent each hour", axis(), "Peak"]]
  for at, campaign in day.campaigns {
    spent = campaign.billing.account.spent_by_period[..hours_per_day]
    rows.push(hourly_row(world.campaigns[at].name, spent.map(each => Int(each))))
  }

  rows.push(["Bid"])
  for at, campaign in day.campaigns { rows.push(bid_row(world.campaigns[at].name, campaign)) }

  rows.push(["Ads each hour"])
  rows.push(hourly_row("shown", day.hours.map(hour => hour.shown.ads)))
  rows.push(hourly_row("pushed aside", day.hours.map(hour => hour.shown.pushed_aside)))

  cells = day.hours.map(hour => relevance_cell(hour.shown))
  rows.push(["  relevance, %", cells.map(cell => cell.pad_end(columns_per_hour)).join("")])
  key = if cells.has(full_relevance) { "  {full_relevance} is 100%.\n" } else { "" }
  unicode.format_table(rows, [:left, :left, :right]) + key
}

fn axis() -> Text {
  var labels = ""
  for hour in 0..hours_per_day by hours_per_label {
    labels.add("{hour.zero_pad(2)}:00".pad_end(hours_per_label * columns_per_hour))
  }

  labels
}

// Each column has the bid at its start, or 0 once the money has run out. The peak may fall between
// two columns.
fn bid_row(label: Str, campaign: CampaignDay) -> List<Text> {
  sampled = List.filled_by(hours_per_day * columns_per_hour, column => {
    Int(campaign.bids.get(column * minutes_per_column) else 0)
  })

  curve_row(label, sampled, campaign.bids.max() else 0, 1)
}

fn hourly_row(label: Str, counts: [Int]) -> List<Text> {
  peak = counts.max() else panic("a curve covers the whole day")
  curve_row(label, counts, peak, columns_per_hour)
}

fn curve_row(label: Str, values: [Int], peak: Int, width: Size) -> List<Text> {
  ["  {label}", sparkline(values, peak, width), peak.with_commas()]
}

// These are numbers, because the differences that matter are smaller than a bar's step.
fn relevance_cell(shown: Tally) -> Text {
  percent = shown.average_relevance().map(average => (average * 100.0).to_fixed(0)) else "-"
  if percent == "100" { full_relevance } else { percent }
}

// The scale starts at zero. Only zero itself is a dot, so a little never looks like nothing.
fn sparkline(values: [Int], peak: Int, width: Size) -> Text {
  var line = ""
  for value in values {
    mark = if value == 0 { "·" } else { bar(F64(value) / F64(peak)) }
    line.add(mark.repeat(width))
  }

  line
}

fn bar(share: F64) -> Str {
  bars[(share * F64(bars.size)).round().to_int_clamped(1, bars.size) - 1]
}

expect sparkline([0, 1, 40, 80], 80, 2) == "··▁▁▄▄██"
expect sparkline([0, 0], 0, 1) == "··"

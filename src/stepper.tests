import ./controller { Step }
import ./rehearsal
import ./scenario
import ./testing/pacers { bids_after, quarter_steps }
import ./testing/reports { report_rows }
import ./testing/sources { Source, campaign, stepper }

test "a step goes up when behind and down when ahead, however far" {
  expect bids_after(quarter_steps, [100, 99, 0, 5000]) == [50, 62, 78, 62]
}

test "corrections of less than a unit add up" {
  expect bids_after(:step(Step { size: 0.008 }), [0, 0, 0]) == [50, 50, 51]
}

// One campaign under a step controller, with a relevance of 0.8 to one visitor a minute.
data SteppedDay {
  opening_bid: Int,
  max_bid: Int,
  size: Text,
  every_minutes: Int,
  budget: Int,
  reserve: Int,
  delay: Int = 10,
  click_rate: Int = 1,
}

// Checks the bid in each of the first intervals, and the campaign's row in the report.
fn SteppedDay.expect_report(self, bids: [Int], row: Str) {
  source = Source {
    reserve: @reserve,
    click_rate: @click_rate.text(),
    delays: (@delay, @delay),
    campaigns: [campaign("shoes", @budget, @opening_bid, @max_bid, `"runners": 0.8`)],
    controllers: [stepper("stepper", @size, @every_minutes)],
  }

  rehearsed = rehearsal.rehearse(scenario.parse(source.text()), 1)
  by_minute = rehearsed.trials[0].day.campaigns[0].bids
  expect List.filled_by(bids.size, at => Int(by_minute[at * @every_minutes])) == bids
  expect report_rows(rehearsed).has(row)
}

test "a step that lands on a whole bid offers all of it" {
  SteppedDay {
    opening_bid: 100,
    max_bid: 500,
    size: "0.15",
    every_minutes: 720,
    budget: 100_000,
    reserve: 92,
  }.expect_report([100, 115], "shoes 100,000 68,885 0 - 720 599 0.800 0")
}

test "a step up and a step down cancel" {
  SteppedDay {
    opening_bid: 45,
    max_bid: 150,
    size: "0.3",
    every_minutes: 240,
    budget: 20_000,
    reserve: 36,
    delay: 200,
  }.expect_report([45, 58, 45, 34], "shoes 20,000 20,000 5,200 12:56 720 560 0.800 0")
}

test "a bid that steps down from its maximum gets back to it" {
  SteppedDay {
    opening_bid: 195,
    max_bid: 200,
    size: "0.05",
    every_minutes: 240,
    budget: 120_000,
    reserve: 160,
    delay: 0,
  }.expect_report([195, 200, 190, 200, 190, 200], "shoes 120,000 118,400 0 - 720 592 0.800 0")
}

test "four steps up and four down cancel" {
  SteppedDay {
    opening_bid: 30,
    max_bid: 500,
    size: "0.4",
    every_minutes: 60,
    budget: 9600,
    reserve: 24,
    delay: 240,
  }.expect_report(
    [30, 42, 58, 82, 115, 82, 58, 42, 30, 21, 15, 12],
    "shoes 9,600 9,600 2,970 11:03 540 419 0.800 0",
  )
}

test "a step to just under a whole bid rounds down" {
  SteppedDay {
    opening_bid: 999_999,
    max_bid: 2_000_000,
    size: "0.000001",
    every_minutes: 720,
    budget: 1_000_000_000,
    reserve: 800_000,
  }.expect_report([999_999, 999_999], "shoes 1,000,000,000 0 0 - 0 0 - 0")
}

test "a step keeps every digit of a large bid" {
  SteppedDay {
    opening_bid: 100_000_000_000_000_010,
    max_bid: 1_000_000_000_000_000_000,
    size: "0.1",
    every_minutes: 720,
    budget: 1000,
    reserve: 10,
    click_rate: 0,
  }.expect_report(
    [100_000_000_000_000_010, 110_000_000_000_000_011],
    "shoes 1,000 0 0 - 1,440 0 0.800 0",
  )
}

const weekday: [u8] = embed "../examples/weekday.json"

test "with steps of 0.02, the example's shoes is back at its opening bid at 00:40" {
  var given = scenario.parse(weekday.replace(`"fixed"`, `"step", "size": 0.02`))
  given.controllers.truncate(1)
  expect rehearsal.rehearse(given, 1).trials[0].day.campaigns[0].bids[40] == 40
}

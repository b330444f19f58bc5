import json
import server/scenarios
import ./controller { Controller, Proportional }
import ./rehearsal { rehearse }
import ./scenario { Scenario }
import ./testing/command { printed, refused, run }
import ./testing/reports { rows }
import ./testing/samples
import ./testing/sources {
  Source, all_day, busy_evening, campaign, hasty, market, outage, race_day, with_outage,
}

const names: List<Text> = ["runners", "cooks", "readers"]

fn forecast(per_hour: Size) -> World {
  samples.world(names.map(name => samples.audience(name, per_hour, spread: 0.1)), [
    samples.campaign("shoes", 9000, "runners", 0.8),
  ])
}

fn counts(take changes: List<Change>, per_hour: Size) -> List<List<Size>> {
  real = Surprise { name: "odd", changes }.applied_to(forecast(per_hour))
  real.audiences.map(audience => audience.hourly_visitors)
}

test "a change takes a percent of the forecast in its hours, rounded down" {
  real = counts(
    [
      Change { to_hour: 2, percent: 0 },
      Change { audience: "cooks", from_hour: 2, to_hour: 3, percent: 50 },
      Change { audience: "runners", from_hour: 22, percent: 1000 },
    ],
    121,
  )
  expect real[0] == [0, 0] + List.filled(20, 121) + [1210, 1210]
  expect real[1] == [0, 0, 60] + List.filled(21, 121)
  expect real[2] == [0, 0] + List.filled(22, 121)
}

test "a count may reach the most that a forecast holds, but not pass it" {
  most = Size.largest()
  expect counts([Change { percent: 1000 }], most / 10)[0][0] == most / 10 * 10
  expect counts([Change { percent: 200 }], most / 2)[0][0] == most
  expect counts(
    [Change { audience: "cooks", from_hour: 5, percent: each(101, 1000) }],
    most,
  ) fails TooManyVisitors { audience: "cooks", hour: 5 }
}

type Place = Int where 0 <= it < 3
type Start = Int where 0 <= it < 24
type Length = Int where 1 <= it <= 6
data Drawn { place: Place?, start: Start, length: Length, percent: Percent }

test "overlaps and counts agree with marking each audience's hours" (
  drawn: List<Drawn>,
  per_hour: u16,
) {
  var marks = List.filled(3, List.filled(24, List<Int>())), changes = List<Change>()
  for Drawn { place, start, length, percent } in drawn.first_items(6) {
    to_hour = min(start + length, 24)
    changes.push(Change {
      audience: place.map(at => names[at]),
      from_hour: start,
      to_hour,
      percent,
    })

    for at in 0..3 {
      if place is some(only) and only != at { continue }
      for hour in start..to_hour { marks[at][hour].push(percent) }
    }
  }

  clash = List.filled_by(24, hour => marks.any(row => row[hour].size > 1)).find(true)
  expect Surprise { name: "odd", changes }.overlap() == clash
  if clash is none {
    expect counts(changes, per_hour) == marks.map(
      row => row.map(percents => Size(Int(per_hour) * (percents.first() else 100) / 100))
    )
  }
}

// One of the audiences is small enough to skip minutes.
fn two_audiences(take controllers: List<Controller>) -> Scenario {
  var loans = samples.campaign("loans", 9000, "runners", 0.6)
  loans.relevance["cooks"] = 0.5
  var world = samples.world(
    [samples.audience("runners", 100, spread: 0.2), samples.audience("cooks", 25, spread: 0.3)],
    [samples.campaign("shoes", 12_000, "runners", 0.8), loans],
  )
  world.clicks.max_delay_minutes = 90
  samples.scenario(world, controllers)
}

test "no controller foresees a surprise" (
  hour: Start,
  percent: Percent,
  is_for_everyone: Bool,
  seed: Int,
) {
  set_time_limit(120s)
  eager = Controller { name: "eager", rule: :proportional(Proportional { gain: 0.2 }) }
  scenario = two_audiences([samples.stepper(0.1), eager])
  audience: Name? = if is_for_everyone { none } else { "cooks" }
  odd = Surprise { name: "odd", changes: [Change { audience, from_hour: hour, percent }] }
  as_forecast = rehearse(scenario, seed).trials
  for at, trial in rehearse(scenario, seed, odd).trials {
    expected = as_forecast[at].day
    expect trial.day.hours[..hour] == expected.hours[..hour]
    for place, campaign in trial.day.campaigns {
      twin = expected.campaigns[place]

      // The hour's first bid is set before any of its visitors come.
      expect campaign.bids.first_items(hour * 60 + 1) == twin.bids.first_items(hour * 60 + 1)
      expect campaign.billing.account.spent_by_period[..hour]
        == twin.billing.account.spent_by_period[..hour]
    }
  }
}

test "a surprise is a scenario with its counts, but for the traffic plans" {
  stepper = samples.stepper(0.1)
  scenario = two_audiences([Controller { ..stepper, name: "even", plan: :even }, stepper])
  rush = Surprise { name: "rush", changes: [Change { from_hour: 12, percent: 250 }] }
  var foreseen = copy scenario
  for at, count in [250, 62] {
    for hour in 12..24 {
      foreseen.forecast.value.audiences[at].hourly_visitors[hour] = count
    }
  }

  seed = each(1..4)
  (surprised, known) = (rehearse(scenario, seed, rush).trials, rehearse(foreseen, seed).trials)
  expect surprised[0].day.campaigns == known[0].day.campaigns
  expect surprised[0].day.hours == known[0].day.hours
  expect surprised[0].findings == known[0].findings and not known[0].findings.chases.is_empty()
  expect surprised[1].day.campaigns[0].bids[..720] != known[1].day.campaigns[0].bids[..720]
}

test "--surprise gives the usual report for the real day" with scenarios {
  source = Source { ..market, controllers: [hasty], surprises: [busy_evening, race_day] }
  lines = rows(printed(source, `--surprise "race day" --seed 2`))
  expect lines[0]
    == "Seed 2. Visitors: 33,550, the same for each controller. Relevance floor: 0.3. "
      + "Surprise: race day."
  expect lines[4] == "hasty 349,904 98.6% 7,081 3 0.755 0.788 75.1% 20.8% 4"
  expect lines.last_items(4) == [
    "pans and loans: 00:40-17:30",
    "Top two in 6,219 auctions. Of their 10,249 ads, 25.9% pushed a better one aside.",
    "With loans held steady, pans bids 28.3% differently, and swings by 22.4% instead of 22.8%.",
    "With pans held steady, loans bids 22.4% differently, and swings by 16.3% instead of 19.3%.",
  ]
}

test "--json names the surprise, and counts the visitors who came" with scenarios {
  text = printed(with_outage, "--surprise outage --json")
  expect text.starts_with(`{"seed":1,"surprise":"outage","controllers":[{"name":"paced",`)
  expect text.contains(`"spent_by_hour":[560,560,480,440,560,520,0,0,0,700,1080,1100,1100,`)

  report = json.parse(text)
  hours = report.at("controllers").item(0).at("hours")
  expect List.filled_by(24, hour => hours.item(hour).at("visitors").int())
    == List.filled(6, 121) + [0, 0, 0, 60] + List.filled(14, 121)
}

test "surprises change neither report unless one is asked for" with scenarios {
  options = each("", "--json")
  expect printed(with_outage, options) == printed(Source { ..with_outage, surprises: [] }, options)
}

test "an unknown surprise is refused, and so is a bad one that isn't asked for" with scenarios {
  name = each("blizzard", "forecast")
  expect run(with_outage, "--surprise {name}") == refused("no surprise is named \"{name}\"")

  overlapping = Source {
    ..with_outage,
    surprises: [outage.replace(`"to_hour": 9`, `"to_hour": 10`)],
  }

  expect run(overlapping)
    == refused(`"surprises[0]": two changes in "outage" cover the same audience in hour 9`)
}

// Its visitors come from 07:00 to 21:00, and each hour has 3 more than the last.
fn growing(name: Str, first: Int, spread: Str) -> Text {
  hourly = List.filled_by(24, hour => if 7 <= hour < 21 { first + 3 * (hour - 7) } else { 0 })
  sources.audience(name, hourly, spread)
}

test "a surprise can swell one audience of a pool, and leave the evening empty" with scenarios {
  source = Source {
    ..market,
    audiences: [
      growing("clerks", 67, "0.15"),
      growing("typists", 13, "0"),
      sources.audience("owls", all_day(7), "0.2"),
      growing("readers", 41, "0.05"),
      growing("tasters", 94, "0.2"),
    ],
    campaigns: [
      campaign(
        "desks",
        9000,
        40,
        150,
        `"clerks": 0.9, "typists": 0.6, "readers": 0.45, "tasters": 0.6`,
      ),
      campaign(
        "mugs",
        7000,
        40,
        150,
        `"clerks": 0.5, "typists": 0.8, "readers": 0.7, "tasters": 0.35`,
      ),
      campaign("pillows", 900, 40, 150, `"owls": 0.7`),
    ],
    controllers: [sources.stepper("paced", "0.05")],
    surprises: [
      `{"name": "early close", "changes": [{"from_hour": 17, "percent": 0},`
        + `{"audience": "clerks", "to_hour": 17, "percent": 180}]}`,
    ],
  }

  lines = rows(printed(source, `--surprise "early close"`))
  expect lines[0].starts_with("Seed 1. Visitors: 3,449, ")
  expect lines[4] == "paced 14,255 84.3% 0 0 0.773 - - 8.8% 0"
  expect lines[13..16] == [
    "desks 9,000 8,272 0 - 1,069 482 0.848 0",
    "mugs 7,000 5,369 0 - 900 306 0.693 183",
    "pillows 900 614 0 - 119 41 0.712 0",
  ]

  expect lines.last_items(3) == ["desks: 13:30-16:50 (5 turns)", "Chasing one another", "nobody"]
}

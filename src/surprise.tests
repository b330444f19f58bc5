import ./testing/samples

const names: List<Text> = ["runners", "cooks", "readers"]

fn forecast(per_hour: Size) -> World {
  samples.world(names.map(name => samples.audience(name, per_hour, spread: 0.1)), [
    samples.campaign("shoes", 9000, "runners", 0.8),
  ])
}

fn counts(take changes: List<Change>, per_hour: Size) -> List<List<Size>> {
  real = Surprise { name: "odd", changes }.applied_to(forecast(per_hour))
  real.audiences.map(audience => audience.hourly_visitors)
}

test "a change takes a percent of the forecast in its hours, rounded down" {
  real = counts(
    [
      Change { to_hour: 2, percent: 0 },
      Change { audience: "cooks", from_hour: 2, to_hour: 3, percent: 50 },
      Change { audience: "runners", from_hour: 22, percent: 1000 },
    ],
    121,
  )
  expect real[0] == [0, 0] + List.filled(20, 121) + [1210, 1210]
  expect real[1] == [0, 0, 60] + List.filled(21, 121)
  expect real[2] == [0, 0] + List.filled(22, 121)
}

test "a count may reach the most that a forecast holds, but not pass it" {
  most = Size.largest()
  expect counts([Change { percent: 1000 }], most / 10)[0][0] == most / 10 * 10
  expect counts([Change { percent: 200 }], most / 2)[0][0] == most
  expect counts(
    [Change { audience: "cooks", from_hour: 5, percent: each(101, 1000) }],
    most,
  ) fails TooManyVisitors { audience: "cooks", hour: 5 }
}

type Place = Int where 0 <= it < 3
type Start = Int where 0 <= it < 24
type Length = Int where 1 <= it <= 6
data Drawn { place: Place?, start: Start, length: Length, percent: Percent }

test "overlaps and counts agree with marking each audience's hours" (
  drawn: List<Drawn>,
  per_hour: u16,
) {
  var marks = List.filled(3, List.filled(24, List<Int>())), changes = List<Change>()
  for Drawn { place, start, length, percent } in drawn.first_items(6) {
    to_hour = min(start + length, 24)
    changes.push(Change {
      audience: place.map(at => names[at]),
      from_hour: start,
      to_hour,
      percent,
    })

    for at in 0..3 {
      if place is some(only) and only != at { continue }
      for hour in start..to_hour { marks[at][hour].push(percent) }
    }
  }

  clash = List.filled_by(24, hour => marks.any(row => row[hour].size > 1)).find(true)
  expect Surprise { name: "odd", changes }.overlap() == clash
  if clash is none {
    expect counts(changes, per_hour) == marks.map(
      row => row.map(percents => Size(Int(per_hour) * (percents.first() else 100) / 100))
    )
  }
}

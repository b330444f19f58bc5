// An hour in which two campaigns won this many auctions, and met in some of them.
fn hour_of(first_wins: Int, second_wins: Int, meetings: Int) -> Hour {
  var hour = Hour {}
  hour.wins[0] = Tally { ads: first_wins }
  hour.wins[1] = Tally { ads: second_wins }
  hour.meetings[(0, 1)] = meetings
  hour
}

test "rivals have to meet in a tenth of each one's wins" {
  expect meetings_of_rivals(0, 1, [hour_of(60, 40, 9), hour_of(40, 60, 1)]) == 10
  expect meetings_of_rivals(0, 1, [hour_of(101, 100, 10)]) is none
  expect meetings_of_rivals(0, 1, [hour_of(100, 101, 10)]) is none
  expect meetings_of_rivals(0, 1, [hour_of(0, 0, 0)]) is none
}

fn rivalries_of(first_turns: [Size], second_turns: [Size]) -> List<Rivalry> {
  played = Day { campaigns: [], hours: List.filled_by(24, hour => hour_of(hour, 2 * hour, hour)) }
  oscillations: List<List<Oscillation>> = [
    [Oscillation { turns: first_turns }],
    [Oscillation { turns: second_turns }],
  ]
  rivalries_between(0, 1, oscillations, played)
}

test "oscillations have to overlap by two turns each, and whole hours are counted" {
  expect rivalries_of([0, 50, 130, 180], [119, 150, 200, 250]) == [
    Rivalry { first: 0, second: 1, start: 119, end: 180, meetings: 6, shown: Tally { ads: 18 } },
  ]
  expect rivalries_of([0, 50, 118, 180], [119, 150, 200, 250]) == []
  expect rivalries_of([0, 50, 130, 180], [119, 181, 200, 250]) == []
}

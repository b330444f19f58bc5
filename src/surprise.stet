// A day on which the visitors don't come as forecast.
import json { Json }
import ./units { hours_per_day }
import ./world { Audience, Name, World }

// What the day without a surprise is called.
pub const forecast_name = "forecast"

pub data Surprise { name: Name, changes: List<Change> }

pub Surprise is Json

pub data Change {
  audience: Name? = none,  // none covers every audience
  from_hour: HourMark = 0,
  to_hour: HourMark = hours_per_day,
  percent: Percent,
} where from_hour < to_hour, "from_hour isn't below to_hour"

// The start of an hour, or the end of the day.
pub type HourMark = Int where 0 <= it <= hours_per_day
pub type Percent = Int where 0 <= it <= 1000

fn Change.covers_hour(self, hour: Int) -> Bool { @from_hour <= hour < @to_hour }

// An hour in which two changes cover the same audience, if there is one.
pub fn Surprise.overlap(self) -> Int? {
  for hour in 0..hours_per_day {
    covered = @changes.filter(change => change.covers_hour(hour)).map(change => change.audience)
    has_everyone = covered.any(audience => audience is none)
    if Set.of(covered).size < covered.size or (has_everyone and covered.size > 1) { return hour }
  }

  none
}

// A count that's more than `hourly_visitors` can hold.
pub data TooManyVisitors { audience: Name, hour: Int }

// The world in which the visitors really come.
pub fn Surprise.applied_to(self, forecast: World) -> World {
  claim if succeeds { @turns(forecast, result) }

  by_audience = @changes.group_by(change => change.audience)
  for_everyone = by_audience.get(none) else []
  audiences = forecast.audiences.map(audience => {
    changes = (by_audience.get(audience.name) else []) + for_everyone
    prove every change in changes { @changes.has(change) and change.is_for(audience.name) }
    prove every change in @changes {
      if change.is_for(audience.name) { changes.has(change) }
    }

    came = changed(audience, changes)
    prove every hour in 0..hours_per_day {
      @gives(audience.name, hour, audience.hourly_visitors[hour], came.hourly_visitors[hour])
    }

    came
  })

  World { ..forecast, audiences }
}

fn changed(audience: Audience, changes: [Change]) -> Audience {
  claim if succeeds {
    result.name == audience.name
      and result.relevance_spread == audience.relevance_spread
      and every hour in 0..hours_per_day {
        expected = audience.hourly_visitors[hour]
        result.hourly_visitors[hour]
          == if changes.first_where(each => each.covers_hour(hour)) is some(change) {
            expected * change.percent / 100
          } else {
            expected
          }
      }
  }

  hourly_visitors = List.filled_by(hours_per_day, hour => {
    expected = audience.hourly_visitors[hour]
    change = changes.first_where(each => each.covers_hour(hour)) else return expected
    Size.of(i128(expected) * change.percent / 100)
      else fail TooManyVisitors { audience: audience.name, hour }
  })

  Audience { ..audience, hourly_visitors }
}

// Whether the real world is the forecast with this surprise's counts, and no other difference.
pub spec fn Surprise.turns(self, forecast: World, real: World) -> Bool {
  identical(real, World { ..forecast, audiences: real.audiences })
    and real.audiences.size == forecast.audiences.size
    and every at, audience in forecast.audiences {
      came = real.audiences[at]
      came.name == audience.name
        and came.relevance_spread == audience.relevance_spread
        and every hour in 0..hours_per_day {
          @gives(audience.name, hour, audience.hourly_visitors[hour], came.hourly_visitors[hour])
        }
    }
}

// A covered count is its change's percent of the forecast, rounded down. Any other is the forecast.
spec fn Surprise.gives(self, audience: Name, hour: Int, expected: Int, count: Int) -> Bool {
  (count == expected and every change in @changes { not change.covers(audience, hour) })
    or any change in @changes {
      change.covers(audience, hour) and count == expected * change.percent / 100
    }
}

spec fn Change.covers(self, audience: Name, hour: Int) -> Bool {
  @is_for(audience) and @from_hour <= hour and hour < @to_hour
}

spec fn Change.is_for(self, audience: Name) -> Bool { @audience is none or @audience == audience }

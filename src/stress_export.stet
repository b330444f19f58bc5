// The stress test as JSON. It's written a day at a time, since all of it may be large.
import json { Json }
import ./export { number }
import ./goals { Goal }
import ./stress { Series, StressTest }

data DayReport {
  surprise: Text?,
  seed: Int,
  out_early: Int,
  spent: json.RawJson,
  evening_relevance: F64?,
  chasing_pairs: Int,
  missed: List<Goal>,
}

DayReport is Json { writes_null = true }

// The stress test has to have kept its days.
pub fn write<E>(tested: StressTest, add: fn([u8]) fails E) {
  var out = json.Encoder.new()
  out.open_object()
  put(edit out, "budget", number(tested.budget))
  put(edit out, "best", tested.best())
  out.add_name("controllers")
  out.open_list()
  for standing in tested.standings {
    out.open_object()
    put(edit out, "name", standing.controller)
    put(edit out, "days_passed", standing.passed())
    put(edit out, "average_relevance", standing.shown().average_relevance())
    out.add_name("days")
    out.open_list()
    for series in standing.series {
      for at in 0..tested.seeds.count {
        add_encoded(edit out, day_report(at, series, tested))
        add(out.take_written())
      }
    }

    out.close_list()
    out.close_object()
  }

  out.close_list()
  out.close_object()
  add(out.finish() + "\n")
}

fn day_report(at: Size, series: Series, tested: StressTest) -> DayReport {
  day = series.days[at]
  DayReport {
    surprise: series.surprise,
    seed: tested.seeds.first + at,
    out_early: day.out_early,
    spent: number(day.spent),
    evening_relevance: day.evening.average_relevance(),
    chasing_pairs: day.chasing_pairs,
    missed: tested.goals.missed(day, tested.budget),
  }
}

fn put<T: Json>(edit out: json.Encoder, name: Str, value: T) {
  out.add_name(name)
  add_encoded(edit out, value)
}

fn add_encoded<T: Json>(edit out: json.Encoder, value: T) {
  out.add_value(value, (each, edit text) => text.add(json.encode(each)))
}

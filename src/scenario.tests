import server/scenarios
import ./testing/command { refused, run }
import ./testing/sources { Source, tiny }

const weekday: [u8] = embed "../examples/weekday.json"

// Why the example is refused once `before` is replaced.
fn refusal(before: Str, after: Str) -> Text {
  _ = parse(weekday.replace(before, after)) catch e { return e.message }
  "accepted"
}

test "the example is read, with its defaults" {
  scenario = parse(weekday)
  expect scenario.forecast.value.auction.relevance_floor == 0.3
  expect scenario.forecast.value.campaigns[3].relevance.get("cooks") == 0.4
  expect scenario.controllers[0]
    == Controller { name: "unpaced", rule: :fixed, every_minutes: 10, plan: :traffic }
}

test "money has to be whole, and not negative" {
  expect refusal("240000", "2.5") == `"campaigns[0].budget": must be a whole number`
  expect refusal("240000", "-1") == `"campaigns[0].budget": must be at least 0`
}

test "other values have to be in range" {
  expect refusal("0.85", "1.5").ends_with("must be 0 to 1")
  expect refusal("3000, 2000, ", "").ends_with("must have 24 numbers, one for each hour")
  expect refusal("900,", "9000,") == `"campaigns[4]": opening_bid is above max_bid`
  expect refusal(": 30}", ": 3}") == `"clicks": min_delay_minutes is above max_delay_minutes`
  expect refusal(`"gain": `, `"gain": -`) == `"controllers[1].rule.gain": must be at least 0`
}

test "a boost is from 0 to 1, with up to four places" {
  expect parse(weekday).forecast.value.campaigns.all(campaign => campaign.boost == 0)
  expect refusal(`"loans",`, "\"loans\", \"boost\": {each("0", "0.0001", "1")},") == "accepted"
  for (value, reason) in [
    ("-0.1", "must be 0 to 1"),
    ("1.0001", "must be 0 to 1"),
    ("0.12345", "must have at most 4 digits after the point"),
  ] {
    expect refusal(`"loans",`, "\"loans\", \"boost\": {value},")
      == "\"campaigns[3].boost\": {reason}"
  }
}

test "a misspelled setting isn't skipped" {
  expect refusal("relevance_spread", "spread").ends_with("Did you mean relevance_spread?")
}

test "names have to be printable, unique and known" {
  expect refusal("shoes", each(" ", `a\u001b`))
    == `"campaigns[0].name": can't be blank or have control characters`
  expect refusal("shoes", "pans") == `"campaigns": two are named "pans"`
  expect refusal("eager", "gentle") == `"controllers": two are named "gentle"`
  expect refusal(`"cooks",`, `"runners",`) == `"audiences": two are named "runners"`
  expect refusal(`"cooks",`, `"chefs",`) == `"campaigns[2].relevance": no audience is named "cooks"`
}

test "there has to be a controller to try" {
  (start, _) = weekday.cut_bytes(`"controllers"`)
  expect parse(concat([start, `"controllers": []}`])) fails Invalid {
    message: `"controllers": can't be empty`,
  }
}

test "an empty list is refused, and only the first mistake is told" with scenarios {
  twins = [tiny.campaigns[0], tiny.campaigns[0]]
  expect run(Source { ..tiny, audiences: [], campaigns: [] })
    == refused(`"audiences": can't be empty`)
  expect run(Source { ..tiny, campaigns: [], controllers: [] })
    == refused(`"campaigns": can't be empty`)
  expect run(Source { ..tiny, campaigns: twins, controllers: [] })
    == refused(`"campaigns": two are named "shoes"`)
}

test "a campaign's own controller has to be listed" {
  expect refusal(`"loans",`, `"loans", "controller": "eager",`) == "accepted"
  expect refusal(`"loans",`, `"loans", "controller": "wild",`)
    == `"campaigns[3].controller": no controller is named "wild"`
}

// The example, with these fields after its controllers, and no others.
fn with_fields(fields: Str) -> List<u8> {
  (start, _) = weekday.cut_bytes(`"controllers"`)
  concat([start, `"controllers": [{"name": "unpaced", "rule": {"type": "fixed"}}], `, fields, "}"])
}

fn refusal_of(fields: Str) -> Text {
  _ = parse(with_fields(fields)) catch e { return e.message }
  "accepted"
}

fn heatwave(changes: Str) -> Text {
  `"surprises": [{"name": "heatwave", "changes": [` + changes + "]}]"
}

test "a change covers every audience all day by default" {
  expect parse(with_fields(heatwave(`{"percent": 80}`))).surprises[0].changes
    == [surprise.Change { audience: none, from_hour: 0, to_hour: 24, percent: 80 }]
  expect parse(with_fields(`"surprises": []`)).surprises.is_empty()
}

test "a surprise needs a name of its own, some changes and known audiences" {
  expect refusal_of(heatwave(`{"percent": 80}`).replace("heatwave", "forecast"))
    == `"surprises[0]": can't be named "forecast"`
  one = `{"name": "rain", "changes": [{"percent": 80}]}`
  expect refusal_of("\"surprises\": [{one}, {one}]") == `"surprises": two are named "rain"`
  expect refusal_of(heatwave("")) == `"surprises[0]": "heatwave" has no changes`
  expect refusal_of(heatwave(`{"audience": "chefs", "percent": 80}`))
    == `"surprises[0].changes[0].audience": no audience is named "chefs"`
}

test "a change's numbers have to be whole and in range" {
  change = `"surprises[0].changes[0]`
  expect refusal_of(heatwave("\{\"percent\": {each(0, 1000)}}")) == "accepted"
  expect refusal_of(heatwave("\{\"percent\": {each(-1, 1001)}}"))
    == change + `.percent": must be 0 to 1000`
  expect refusal_of(heatwave(`{"percent": 1.5}`)) == change + `.percent": must be a whole number`
  expect refusal_of(heatwave(`{"from_hour": -1, "percent": 1}`))
    == change + `.from_hour": must be 0 to 24`
  expect refusal_of(heatwave(`{"to_hour": 25, "percent": 1}`))
    == change + `.to_hour": must be 0 to 24`
  hours = each(`"from_hour": 24`, `"to_hour": 0`, `"from_hour": 9, "to_hour": 8`)
  expect refusal_of(heatwave("\{{hours}, \"percent\": 1}"))
    == change + `": from_hour isn't below to_hour`
}

test "two changes may touch, but not cover the same audience in the same hour" {
  afternoon = `{"from_hour": 12, "to_hour": 18, "percent": 80}, `
  expect refusal_of(
    heatwave(afternoon + `{"audience": "runners", "from_hour": 17, "percent": 120}`)
  ) == `"surprises[0]": two changes in "heatwave" cover the same audience in hour 17`
  expect refusal_of(
    heatwave(afternoon + `{"audience": "runners", "from_hour": 18, "percent": 120}`)
  ) == "accepted"
}

test "a surprise can't give a count that a forecast couldn't have" {
  source = with_fields(heatwave(`{"percent": 101}`)).replace("15000", "{Size.largest()}")
  expect parse(source) fails Invalid {
    message: `"surprises[0]": "heatwave" gives "runners" too many visitors in hour 19`,
  }
}

test "each goal has a default" {
  defaults = Goals {
    max_out_early: 0,
    min_budget_used: 0.9,
    min_evening_relevance: 0,
    max_chasing_pairs: 0,
  }

  expect parse(with_fields(each(`"surprises": []`, `"goals": {}`))).goals == defaults
  expect parse(with_fields(`"goals": {"min_evening_relevance": 0.7651}`)).goals
    == Goals { ..defaults, min_evening_relevance: 0.7651 }
}

test "goals have to be known and in range" {
  maximum = each("max_out_early", "max_chasing_pairs")
  minimum = each("min_budget_used", "min_evening_relevance")
  for (goal, value, reason) in [
    (maximum, "-1", "must be at least 0"),
    (maximum, "0.5", "must be a whole number"),
    (minimum, "-0.1", "must be 0 to 1"),
    (minimum, "1.0001", "must be 0 to 1"),
    (minimum, "0.12345", "must have at most 4 digits after the point"),
  ] {
    expect refusal_of("\"goals\": \{\"{goal}\": {value}}") == "\"goals.{goal}\": {reason}"
  }

  expect refusal_of(`"goals": {"max_out_erly": 1}`).ends_with("Did you mean max_out_early?")
}

test "an interval of -1 is told its real minimum" {
  expect refusal(`"unpaced",`, `"unpaced", "every_minutes": -1,`)
    == `"controllers[0].every_minutes": must be at least 1`
}

test "a boost of 1e-05 is told that it has too many places" {
  expect refusal(`"loans",`, `"loans", "boost": 1e-05,`)
    == `"campaigns[3].boost": must have at most 4 digits after the point`
}

// Why the example is refused with this value. `field` is some of its text, and what replaces that,
// with # for the value.
fn refusal_with(field: (Str, Str), value: Str) -> Text {
  refusal(field.0, field.1.replace("#", value))
}

test "a whole number that's too small is told the least that's accepted" (below: u32) {
  (field, least) = each(
    ((`"unpaced",`, `"unpaced", "every_minutes": #,`), 1),
    ((`"reserve_price": 10`, `"reserve_price": #`), 1),
    ((`"opening_bid": 45`, `"opening_bid": #`), 1),
    ((`"budget": 240000`, `"budget": #`), 0),
    ((`"min_delay_minutes": 10`, `"min_delay_minutes": #`), 0),
    ((`15000`, `#`), 0),
    ((`"max_out_early": 1`, `"max_out_early": #`), 0),
  )
  expect refusal_with(field, "{least}") == "accepted"
  expect refusal_with(field, "{least - 1 - Int(below)}").contains(": must be at least {least}")
}

type Places = Int where 1 <= it <= 30

// The fraction `digits` ÷ 10^`places`, with its point moved left by `shift`, and an exponent that
// moves it back.
fn with_exponent(digits: Str, places: Int, shift: Int, letter: Str) -> Text {
  padded = digits.pad_start(shift + 1, '0')
  point = padded.size - shift
  mantissa = if shift == 0 { padded } else { "{padded[..point]}.{padded[point..]}" }
  "{mantissa}{letter}{if shift > places { "+" } else { "" }}{shift - places}"
}

test "a fraction gets the same answer, however it's written" (
  number: u16,
  places: Places,
  shift: Places?,
  is_capital: Bool,
) {
  field = each(
    (`"loans",`, `"loans", "boost": #,`),
    (`"relevance_floor": 0.3`, `"relevance_floor": #`),
    (`"rate": 0.1`, `"rate": #`),
    (`"relevance_spread": 0.15`, `"relevance_spread": #`),
    (`"runners": 0.85`, `"runners": #`),
    (`"min_budget_used": 0.95`, `"min_budget_used": #`),
    (`"gain": 0.03`, `"gain": #`),
    (`"gain": 0.03`, `"gain": 0.03, "damping": #`),
    (`{"type": "fixed"}`, `{"size": #, "type": "step"}`),
  )
  digits = "{number}".first_bytes(places).to_int() else panic("it has digits")
  written = with_exponent("{digits}", places, shift else 0, if is_capital { "E" } else { "e" })
  expect refusal_with(field, written) == refusal_with(field, "0.{digits.zero_pad(places)}")
}

test "the ends of what can be written are told what's wrong with them" {
  boost = (`"loans",`, `"loans", "boost": #,`)
  for value in ["1e-400", "1e-99999999999999999999", `"1e-05"`, "99999e-5"] {
    expect refusal_with(boost, value).ends_with(": must have at most 4 digits after the point")
  }

  for value in ["-1e-05", "-1e-400", "100001e-5", "1e30"] {
    expect refusal_with(boost, value).ends_with(": is out of range")
  }

  // A gain may be above 1.
  gain = (`"gain": 0.03`, `"gain": #`)
  expect refusal_with(gain, "10000001e-7").ends_with(": must have at most 6 digits after the point")
  expect refusal_with(gain, "1e30").ends_with(": is out of range")

  interval = (`"unpaced",`, `"unpaced", "every_minutes": #,`)
  expect refusal_with(interval, "1e-05").ends_with(": can't have an exponent")
  expect refusal_with(interval, "{Size.largest()}") == "accepted"
  expect refusal_with(interval, "{Size.largest() + 1}").ends_with(": is too large")
}

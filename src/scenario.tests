const weekday: [u8] = embed "../examples/weekday.json"

// Why the example is refused once `before` is replaced.
fn refusal(before: Str, after: Str) -> Text {
  _ = parse(weekday.replace(before, after)) catch e { return e.message }
  "accepted"
}

test "the example is read, with its defaults" {
  scenario = parse(weekday)
  expect scenario.world.auction.relevance_floor == 0.3
  expect scenario.world.campaigns[3].relevance.get("cooks") == 0.4
  expect scenario.controllers[0]
    == Controller { name: "unpaced", rule: :fixed, every_minutes: 10, plan: :traffic }
}

test "money has to be whole, and not negative" {
  expect refusal("240000", "2.5") == `"campaigns[0].budget": must be a whole number`
  expect refusal("240000", "-1") == `"campaigns[0].budget": must be at least 0`
}

test "other values have to be in range" {
  expect refusal("0.85", "1.5").ends_with("must be 0 to 1")
  expect refusal("3000, 2000, ", "").ends_with("must have 24 numbers, one for each hour")
  expect refusal("900,", "9000,") == `"campaigns[4]": opening_bid is above max_bid`
  expect refusal(": 30}", ": 3}") == `"clicks": min_delay_minutes is above max_delay_minutes`
  expect refusal(`"gain": `, `"gain": -`) == `"controllers[1].rule.gain": must be at least 0`
}

test "a misspelled setting isn't skipped" {
  expect refusal("relevance_spread", "spread").ends_with("Did you mean relevance_spread?")
}

test "names have to be printable, unique and known" {
  expect refusal("shoes", each(" ", `a\u001b`))
    == `"campaigns[0].name": can't be blank or have control characters`
  expect refusal("shoes", "pans") == `"campaigns": two are named "pans"`
  expect refusal("eager", "gentle") == `"controllers": two are named "gentle"`
  expect refusal(`"cooks",`, `"runners",`) == `"audiences": two are named "runners"`
  expect refusal(`"cooks",`, `"chefs",`) == `"campaigns[2].relevance": no audience is named "cooks"`
}

test "there has to be a controller to try" {
  (start, _) = weekday.cut_bytes(`"controllers"`)
  expect parse(concat([start, `"controllers": []}`])) fails Invalid {
    message: `"controllers": can't be empty`,
  }
}

test "a campaign's own controller has to be listed" {
  expect refusal(`"loans",`, `"loans", "controller": "eager",`) == "accepted"
  expect refusal(`"loans",`, `"loans", "controller": "wild",`)
    == `"campaigns[3].controller": no controller is named "wild"`
}

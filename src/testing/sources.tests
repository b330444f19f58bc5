// Writes scenarios as JSON, for the tests that begin with a file. A fraction is given as it's to be
// written, and a field that's none is left out.

// By default there's one visitor a minute, whose clicks are charged at once.
pub data Source {
  campaigns: List<Text>,
  controllers: List<Text> = [unpaced],
  audiences: List<Text> = [audience("runners", all_day(60))],
  reserve: Int = 10,
  click_rate: Text = "1",
  delays: (Int, Int) = (0, 0),
  surprises: List<Text>? = none,
  goals: Text? = none,  // the members, without their braces
}

pub fn Source.text(self) -> Text {
  surprises = optional("surprises", @surprises.map(each => list(each)))
  goals = optional("goals", @goals.map(members => "\{{members}}"))
  """
    \{
      "auction": \{"relevance_floor": 0.3, "reserve_price": {@reserve}},
      "clicks":
        \{"rate": {@click_rate}, "min_delay_minutes": {@delays.0}, "max_delay_minutes": {@delays.1}},
      "audiences": {list(@audiences)},
      "campaigns": {list(@campaigns)},
      "controllers": {list(@controllers)}{surprises}{goals}
    }
    """
}

fn list(items: [Text]) -> Text { "[{items.join(", ")}]" }

fn optional(field: Str, value: Text?) -> Text {
  value.map(given => ", \"{field}\": {given}") else ""
}

pub fn all_day(per_hour: Int) -> List<Int> { List.filled(24, per_hour) }

pub fn audience(name: Str, hourly: [Int], spread: Str? = none) -> Text {
  """
    \{"name": "{name}", "hourly_visitors": {hourly}{optional("relevance_spread", spread)}}
    """
}

// `relevance` is the members, without their braces.
pub fn campaign(
  name: Str,
  budget: Int,
  opening_bid: Int,
  max_bid: Int,
  relevance: Str,
  boost: Str? = none,
) -> Text {
  """
    \{"name": "{name}", "budget": {budget}, "opening_bid": {opening_bid}, "max_bid": {max_bid},
      "relevance": \{{relevance}}{optional("boost", boost)}}
    """
}

pub const unpaced = `{"name": "unpaced", "rule": {"type": "fixed"}}`

pub fn stepper(name: Str, size: Str, every_minutes: Int? = none) -> Text {
  interval = optional("every_minutes", every_minutes?.text())
  """
    \{"name": "{name}", "rule": \{"type": "step", "size": {size}}{interval}}
    """
}

pub const hasty = stepper("hasty", "0.12")
pub const paced = stepper("paced", "0.1", every_minutes: 30)

pub const busy_evening = `{"name": "busy evening", "changes": [{"from_hour": 18, "percent": 150}]}`
pub const race_day = `
  {"name": "race day", "changes": [
    {"audience": "runners", "from_hour": 9, "to_hour": 12, "percent": 250},
    {"audience": "runners", "from_hour": 12, "to_hour": 14, "percent": 0},
    {"audience": "cooks", "percent": 75}]}
  `
pub const outage = `
  {"name": "outage", "changes": [
    {"from_hour": 6, "to_hour": 9, "percent": 0},
    {"audience": "runners", "from_hour": 9, "to_hour": 10, "percent": 50}]}
  `

// Shoes gets a click a minute, at a price of 10 that's charged 20 minutes later.
pub const tiny = Source {
  delays: (20, 20),
  audiences: [audience("runners", all_day(60), spread: "0")],
  campaigns: [
    campaign("shoes", 4995, 20, 50, `"runners": 1`),
    campaign("spam", 5005, 900, 900, `"runners": 0.2`),
  ],
  controllers: [
    `{"name": "unpaced", "rule": {"type": "fixed"}, "every_minutes": 10, "plan": "even"}`,
  ],
}

// One campaign, with 121 visitors an hour.
pub fn lone(budget: Int) -> Source {
  Source {
    audiences: [audience("runners", all_day(121))],
    campaigns: [campaign("shoes", budget, 20, 60, `"runners": 0.5`)],
  }
}

pub const with_outage = Source { ..lone(20_000), controllers: [paced], surprises: [outage] }

const runners_by_hour = [
  300, 200, 200, 200, 300, 500, 800, 1000, 1000, 900, 900, 1000,
  1100, 1000, 900, 900, 1000, 1200, 1400, 1500, 1400, 1200, 800, 500,
]

pub const cooks_by_hour = [
  200, 100, 100, 100, 100, 200, 400, 500, 500, 600, 700, 900,
  900, 700, 700, 800, 1100, 1400, 1400, 1200, 900, 700, 500, 300,
]

// Four campaigns on two audiences. The cooks' counts are odd, so that a surprise has to round them.
pub const market = Source {
  click_rate: "0.5",
  delays: (10, 30),
  audiences: [
    audience("runners", runners_by_hour, spread: "0.15"),
    audience("cooks", cooks_by_hour.map(count => count + 1), spread: "0.15"),
  ],
  campaigns: [
    campaign("shoes", 120_000, 40, 150, `"runners": 0.8`),
    campaign("watches", 90_000, 45, 150, `"runners": 0.7`),
    campaign("pans", 100_000, 40, 150, `"cooks": 0.8`),
    campaign("loans", 45_000, 60, 250, `"runners": 0.4, "cooks": 0.4`),
  ],
}

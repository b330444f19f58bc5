// Reads a scenario, and checks what its types can't: that it has something to play, that its names
// are unique and all known, and that each surprise gives one day.
import format
import json { Json }
import ./controller { Controller }
import ./decoding
import ./goals { Goals }
import ./surprise { Surprise, forecast_name }
import ./world { Campaign, World }

// In the file, the forecast's own fields stand beside the other three.
pub data Scenario {
  forecast: format.Flat<World>,
  controllers: List<Controller>,
  surprises: List<Surprise> = [],
  goals: Goals = Goals {},
}

Scenario is Json

// The controller that paces this campaign while `candidate` is being tried.
pub fn Scenario.controller_for(self, campaign: Campaign, candidate: Controller) -> Controller {
  name = campaign.controller else return candidate
  @controllers.first_where(each => each.name == name) else panic("parse checks the name")
}

// The world in which the visitors really come. With no surprise, it's the forecast.
pub fn Scenario.real_world(self, on: Surprise?) -> World {
  claim @is_real_world(on, result)

  given = on else return @forecast.value
  given.applied_to(@forecast.value) catch _ { panic("parse checks the counts") }
}

pub spec fn Scenario.is_real_world(self, on: Surprise?, real: World) -> Bool {
  if on is some(given) {
    given.turns(@forecast.value, real)
  } else {
    identical(real, @forecast.value)
  }
}

pub fn Scenario.budget(self) -> i128 { @forecast.value.budget() }

pub data Invalid { message: Text }

pub fn parse(source: [u8]) -> Scenario {
  scenario = json.decode_strict<Scenario>(source) catch e {
    fail Invalid { message: decoding.explain(e, source) }
  }

  check(scenario)
  scenario
}

fn check(scenario: Scenario) {
  forecast = scenario.forecast.value

  check_not_empty("audiences", forecast.audiences)
  audiences = unique_names("audiences", forecast.audiences.map(each => each.name))

  check_not_empty("campaigns", forecast.campaigns)
  _ = unique_names("campaigns", forecast.campaigns.map(each => each.name))

  check_not_empty("controllers", scenario.controllers)
  controllers = unique_names("controllers", scenario.controllers.map(each => each.name))

  for at, each in forecast.campaigns {
    check_campaign("campaigns[{at}]", each, audiences, controllers)
  }

  _ = unique_names("surprises", scenario.surprises.map(each => each.name))
  for at, each in scenario.surprises {
    check_surprise("surprises[{at}]", each, forecast, audiences)
  }
}

fn check_campaign(path: Str, campaign: Campaign, audiences: Set<Text>, controllers: Set<Text>) {
  for name, _ in campaign.relevance {
    if not audiences.has(name) {
      fail invalid("{path}.relevance", "no audience is named {json.quote(name)}")
    }
  }

  if campaign.controller is some(name) and not controllers.has(name) {
    fail invalid("{path}.controller", "no controller is named {json.quote(name)}")
  }
}

fn check_surprise(path: Str, given: Surprise, forecast: World, audiences: Set<Text>) {
  name = json.quote(given.name)
  if given.name == forecast_name { fail invalid(path, "can't be named {name}") }
  if given.changes.is_empty() { fail invalid(path, "{name} has no changes") }
  for at, change in given.changes {
    if change.audience is some(audience) and not audiences.has(audience) {
      fail invalid("{path}.changes[{at}].audience", "no audience is named {json.quote(audience)}")
    }
  }

  if given.overlap() is some(hour) {
    fail invalid(path, "two changes in {name} cover the same audience in hour {hour}")
  }

  _ = given.applied_to(forecast) catch e {
    fail invalid(path, "{name} gives {json.quote(e.audience)} too many visitors in hour {e.hour}")
  }
}

fn check_not_empty<T>(path: Str, items: [T]) {
  if items.is_empty() { fail invalid(path, "can't be empty") }
}

fn unique_names(path: Str, names: [Text]) -> Set<Text> {
  var seen = Set<Text>()
  for name in names {
    if seen.has(name) { fail invalid(path, "two are named {json.quote(name)}") }
    seen.add(name)
  }

  seen
}

fn invalid(path: Str, reason: Str) -> Invalid { Invalid { message: "\"{path}\": {reason}" } }

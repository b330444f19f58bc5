// Reads a scenario, and checks what its types can't: that its names are unique and all known, and
// that each surprise gives one day.
import format
import json { Json }
import ./controller { Controller }
import ./decoding
import ./goals { Goals }
import ./surprise { Surprise, forecast_name }
import ./world { Campaign, World }

// `world` has the forecast's visitors.
pub data Scenario {
  world: World,
  controllers: List<Controller>,
  surprises: List<Surprise> = [],
  goals: Goals = Goals {},
}

// The controller that paces this campaign while `candidate` is being tried.
pub fn Scenario.controller_for(self, campaign: Campaign, candidate: Controller) -> Controller {
  name = campaign.controller else return candidate
  @controllers.first_where(each => each.name == name) else panic("parse checks the name")
}

// The world in which the visitors really come. With no surprise, it's the forecast.
pub fn Scenario.real_world(self, on: Surprise?) -> World {
  claim @is_real_world(on, result)

  given = on else return @world
  given.applied_to(@world) catch _ { panic("parse checks the counts") }
}

pub spec fn Scenario.is_real_world(self, on: Surprise?, real: World) -> Bool {
  if on is some(given) { given.turns(@world, real) } else { identical(real, @world) }
}

pub data Invalid { message: Text }

data ScenarioFile {
  world: format.Flat<World>,
  controllers: List<Controller>,
  surprises: List<Surprise> = [],
  goals: Goals = Goals {},
}

ScenarioFile is Json

pub fn parse(source: [u8]) -> Scenario {
  file = json.decode_strict<ScenarioFile>(source) catch e {
    fail Invalid { message: decoding.explain(e, source) }
  }

  world = file.world.value

  audiences = unique_names("audiences", world.audiences.map(audience => audience.name))
  _ = unique_names("campaigns", world.campaigns.map(campaign => campaign.name))
  controllers = unique_names("controllers", file.controllers.map(controller => controller.name))
  for at, campaign in world.campaigns {
    for name, _ in campaign.relevance {
      if not audiences.has(name) {
        fail invalid("campaigns[{at}].relevance", "no audience is named {json.quote(name)}")
      }
    }

    if campaign.controller is some(name) and not controllers.has(name) {
      fail invalid("campaigns[{at}].controller", "no controller is named {json.quote(name)}")
    }
  }

  if not file.surprises.is_empty() {
    _ = unique_names("surprises", file.surprises.map(each => each.name))
  }

  for at, each in file.surprises { check_surprise("surprises[{at}]", each, world, audiences) }

  Scenario { world, controllers: file.controllers, surprises: file.surprises, goals: file.goals }
}

fn check_surprise(path: Str, given: Surprise, forecast: World, audiences: Set<Text>) {
  name = json.quote(given.name)
  if given.name == forecast_name { fail invalid(path, "can't be named {name}") }
  if given.changes.is_empty() { fail invalid(path, "{name} has no changes") }
  for at, change in given.changes {
    if change.audience is some(audience) and not audiences.has(audience) {
      fail invalid("{path}.changes[{at}].audience", "no audience is named {json.quote(audience)}")
    }
  }

  if given.overlap() is some(hour) {
    fail invalid(path, "two changes in {name} cover the same audience in hour {hour}")
  }

  _ = given.applied_to(forecast) catch e {
    fail invalid(path, "{name} gives {json.quote(e.audience)} too many visitors in hour {e.hour}")
  }
}

fn unique_names(path: Str, names: [Text]) -> Set<Text> {
  if names.is_empty() { fail invalid(path, "can't be empty") }

  var seen = Set<Text>()
  for name in names {
    if seen.has(name) { fail invalid(path, "two are named {json.quote(name)}") }
    seen.add(name)
  }

  seen
}

fn invalid(path: Str, reason: Str) -> Invalid { Invalid { message: "\"{path}\": {reason}" } }

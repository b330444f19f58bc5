// Reads a scenario, and checks what its types can't: that its names are unique and all known.
import format
import json { Json }
import ./pacing { Controller }
import ./world { Campaign, World }

pub data Scenario { world: World, controllers: List<Controller> }

// The controller that paces this campaign while `candidate` is being tried.
pub fn Scenario.controller_for(self, campaign: Campaign, candidate: Controller) -> Controller {
  name = campaign.controller else return candidate
  @controllers.first_where(each => each.name == name) else panic("parse checks the name")
}

pub data Invalid { message: Text }

data ScenarioFile { world: format.Flat<World>, controllers: List<Controller> }

ScenarioFile is Json

pub fn parse(source: [u8]) -> Scenario {
  file = json.decode_strict<ScenarioFile>(source) catch e { fail Invalid { message: "{e}" } }
  world = file.world.value

  audiences = unique_names("audiences", world.audiences.map(audience => audience.name))
  _ = unique_names("campaigns", world.campaigns.map(campaign => campaign.name))
  controllers = unique_names("controllers", file.controllers.map(controller => controller.name))
  for at, campaign in world.campaigns {
    for name, _ in campaign.relevance {
      if not audiences.has(name) {
        fail invalid("campaigns[{at}].relevance", "no audience is named {json.quote(name)}")
      }
    }

    if campaign.controller is some(name) and not controllers.has(name) {
      fail invalid("campaigns[{at}].controller", "no controller is named {json.quote(name)}")
    }
  }

  Scenario { world, controllers: file.controllers }
}

fn unique_names(path: Str, names: [Text]) -> Set<Text> {
  if names.is_empty() { fail invalid(path, "can't be empty") }

  var seen = Set<Text>()
  for name in names {
    if seen.has(name) { fail invalid(path, "two are named {json.quote(name)}") }
    seen.add(name)
  }

  seen
}

fn invalid(path: Str, reason: Str) -> Invalid { Invalid { message: "\"{path}\": {reason}" } }

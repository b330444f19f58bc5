// Finds a campaign's audiences by their names. A look at every audience for every campaign would
// take time that grows with the square of the scenario.
import ./world { Audience, Campaign, Name, World }

pub type Directory { world: read World, by_name: Map<Name, List<Audience>> }

pub fn Directory.new(world: World) -> Directory {
  claim result.is_of(world)

  Directory { world, by_name: world.audiences.group_by(audience => audience.name) }
}

// The world with just the audiences that this campaign bids on, and no campaigns.
pub fn Directory.narrowed_to(self, campaign: Campaign) -> World {
  claim every world: World {
    if @is_of(world) {
      result.auction == world.auction and every audience: Audience {
        result.audiences.has(audience)
          == (world.audiences.has(audience) and campaign.relevance.has(audience.name))
      }
    }
  }

  var audiences = List<Audience>()
  for name, _ in campaign.relevance {
    invariant if @is_of(@world) {
      every audience: Audience {
        audiences.has(audience)
          == (@world.audiences.has(audience)
            and campaign.relevance.has(audience.name)
            and not _rest.has(audience.name))
      }
    }

    audiences.extend(@by_name.get(name) else continue)
  }

  World { auction: @world.auction, clicks: @world.clicks, audiences, campaigns: [] }
}

pub spec fn Directory.is_of(self, world: World) -> Bool {
  identical(@world, world) and every name: Name, audience: Audience {
    (@by_name.get(name) is some(named) and named.has(audience))
      == (world.audiences.has(audience) and audience.name == name)
  }
}

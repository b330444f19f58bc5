// Matches each audience with the campaigns that bid on it.
import ./units { Fraction }
import ./world { Audience, Name, World }

// How relevant one campaign's ad is.
pub data Interest { campaign: Size, relevance: Fraction }

// An audience, and how relevant each ad that bids on it is to a typical visitor.
pub data Profile { audience: Audience, typical: List<Interest> }

// They're in the order of the world's audiences.
pub fn profiles_of(world: World) -> List<Profile> {
  interests = typical_interests(world)
  world.audiences.map(audience => Profile {
    audience,
    typical: interests.get(audience.name) else [],
  })
}

// Audiences with equal tastes suit each ad alike.
pub fn Profile.tastes(self) -> (List<Fraction>, Fraction) {
  (@typical.map(interest => interest.relevance), @audience.relevance_spread)
}

// For each audience's name, the campaigns that bid on it, in their order.
fn typical_interests(world: World) -> Map<Name, List<Interest>> {
  claim every name: Name { lists_interests(result, world.campaigns.size, world, name) }

  var interests = Map<Name, List<Interest>>()
  for at, campaign in world.campaigns {
    invariant every name: Name { lists_interests(interests, at, world, name) }

    for audience, relevance in campaign.relevance {
      invariant every name: Name {
        lists_interests(interests, if _rest.has(name) { at } else { at + 1 }, world, name)
      }

      interests.get_or_insert(audience, []).push(Interest { campaign: at, relevance })
    }
  }

  interests
}

spec fn lists_interests(
  interests: Map<Name, List<Interest>>,
  end: Int,
  world: World,
  audience: Name,
) -> Bool {
  (interests.get(audience) else []) == interests_before(end, world, audience)
}

// The interests of the campaigns that are listed before `end`.
pub spec fn interests_before(end: Int, world: World, audience: Name) -> [Interest] {
  decreases end

  claim every interest in result {
    world.campaigns.get(interest.campaign) is some(campaign)
      and campaign.relevance.get(audience) == interest.relevance
  }

  if not (0 < end <= world.campaigns.size) { return [] }
  earlier = interests_before(end - 1, world, audience)
  relevance = world.campaigns[end - 1].relevance.get(audience) else return earlier
  earlier + [Interest { campaign: end - 1, relevance }]
}

// Finds a campaign's audiences by their names. A look at every audience for every campaign would
// take time that grows with the square of the scenario.
import ./world { Audience, Campaign, Name }

pub type Directory { by_name: Map<Name, List<Audience>> }

pub fn Directory.new(audiences: [Audience]) -> Directory {
  claim result.is_of(audiences)

  Directory { by_name: audiences.group_by(audience => audience.name) }
}

// The audiences that this campaign bids on.
pub fn Directory.audiences_of(self, campaign: Campaign) -> List<Audience> {
  claim every listed: [Audience] {
    if @is_of(listed) {
      every audience: Audience {
        result.has(audience) == (listed.has(audience) and campaign.relevance.has(audience.name))
      }
    }
  }

  var audiences = List<Audience>()
  for name, _ in campaign.relevance {
    invariant every listed: [Audience] {
      if @is_of(listed) {
        every audience: Audience {
          audiences.has(audience)
            == (listed.has(audience)
              and campaign.relevance.has(audience.name)
              and not _rest.has(audience.name))
        }
      }
    }

    audiences.extend(@by_name.get(name) else continue)
  }

  audiences
}

pub spec fn Directory.is_of(self, audiences: [Audience]) -> Bool {
  every name: Name, audience: Audience {
    (@by_name.get(name) is some(named) and named.has(audience))
      == (audiences.has(audience) and audience.name == name)
  }
}

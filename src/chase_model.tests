// Checks the chases of generated campaigns on two islands, where it's known who can't affect whom,
// and compares their numbers with a slow model's.
import random { Rng }
import ./chase { Findings }
import ./controller { Controller, Proportional, Rule, Step }
import ./day { Bidder, Day }
import ./oscillation { Oscillation }
import ./testing/samples
import ./units { Fraction, Gain, Money }
import ./world { Campaign, World }

const island_names: List<Text> = ["runners", "cooks"]

fn island_of(campaign: Int) -> Str { island_names[campaign % island_names.size] }

data Islands { world: World, bidders: List<Bidder>, seed: Int }

// Everyone also bids on an audience that never comes, and on the other island, below the floor. So
// all have audiences in common, but nobody can affect the other island.
fn Islands.new(seed: Int) -> Islands {
  var rng = random.new(seed)
  audiences = island_names.map(name => samples.audience(name, rng.between(60, 180), spread: 0.2))
  campaigns = List.filled_by(rng.between(3, 6), at => any_campaign(at, edit rng))
  var world =
    samples.world(audiences + [samples.audience("nobody", 0)], campaigns, delay: rng.below(30))
  world.clicks.max_delay_minutes += rng.below(30)

  Islands { world, bidders: world.campaigns.map(each => any_bidder(each, world, edit rng)), seed }
}

fn any_campaign(at: Int, edit rng: Rng) -> Campaign {
  relevance = Fraction.units(rng.between(5000, 10_000))
  var campaign = samples.campaign("ad", rng.between(5000, 40_000), island_of(at), relevance)
  campaign.relevance[island_of(at + 1)] = 0.0999
  campaign.relevance["nobody"] = 1
  campaign
}

fn any_bidder(campaign: Campaign, world: World, edit rng: Rng) -> Bidder {
  every_minutes = rng.between(5, 30)
  gain = Gain.units(rng.between(50_000, 400_000))
  rule: Rule = match rng.below(5) {
    0 => return :scripted(List.filled_by(1440, now => Money(20 + now / every_minutes % 2 * 30)))
    1 | 2 => :step(Step { size: gain })
    else => :proportional(Proportional { gain })
  }

  :paced(samples.pacer(Controller { name: "tried", rule, every_minutes }, campaign, world))
}

fn Islands.findings(self) -> Findings {
  chase.investigate(@world, @seed, @bidders, day.play(@world, @seed, @bidders))
}

// Takes one campaign out altogether, which owes nothing to how chases are found.
fn Islands.affects(self, one: Size, other: Size) -> Bool {
  var without = copy @bidders
  without[one] = :scripted(List.filled(1440, 0))
  day.play(@world, @seed, without).campaigns[other].bids
    != day.play(@world, @seed, @bidders).campaigns[other].bids
}

test "campaigns that don't affect each other are never said to chase" (seed: Int) {
  set_time_limit(120s)
  islands = Islands(seed)
  for (first, second) in islands.findings().pairs() {
    expect first < second and island_of(first) == island_of(second)
    expect islands.bidders[first] is :paced(_) and islands.bidders[second] is :paced(_)
    expect islands.affects(first, second) and islands.affects(second, first)
  }
}

test "the islands often have real chases, and swings on both" {
  set_time_limit(120s)
  found = List.filled_by(20, seed => Islands(seed).findings())
  expect found.count(each => not each.chases.is_empty()) >= 10
  expect found.count(each => each.oscillations[..2].all(swings => not swings.is_empty())) >= 10
}

// The bids of the minutes in which a campaign still had money.
fn offered(played: Day, at: Size) -> List<Int> {
  campaign = played.campaigns[at]
  List.filled_by(campaign.ran_out_at else 1440, now => Int(campaign.bids[now]))
}

// During an oscillation, it's the average of the bids from a cycle earlier to a cycle later.
fn trend(bids: [Int], oscillations: [Oscillation]) -> List<Int> {
  List.filled_by(bids.size, now => {
    each = oscillations.first_where(each => each.start() <= now <= each.end()) else return bids[now]
    cycle = 2 * (each.end() - each.start()) / (each.turns.size - 1)
    around = bids.first_items(now + cycle)[max(now - cycle, 0)..]
    around.sum() / around.size
  })
}

fn share_apart(one: [Int], other: [Int], minutes: [Int]) -> F64 {
  apart = minutes.sum(now => (one[now] - other[now]).abs())
  if apart == 0 {
    0.0
  } else {
    F64(2 * apart) / F64(minutes.sum(now => one[now] + other[now]))
  }
}

type Role = chaser | steadied_rival

// Returns who ran out first, for each replay that ended before its chase was over.
fn Islands.expect_modeled_numbers(self) -> List<Role> {
  played = day.play(@world, @seed, @bidders)
  Findings { oscillations, chases } = @findings()
  var first_out = List<Role>()
  for found in chases {
    for (one, rival) in [
      (found.first, found.second.campaign),
      (found.second, found.first.campaign),
    ] {
      steady = trend(offered(played, rival), oscillations[rival])
      var changed = copy @bidders
      changed[rival] =
        :scripted(List.filled_by(1440, now => Money(steady[min(now, steady.size - 1)])))
      actual = offered(played, one.campaign)
      replay = day.play(@world, @seed, changed)
      rival_minutes = offered(replay, rival).size
      replayed = offered(replay, one.campaign).first_items(rival_minutes)
      minutes =
        List.filled_by(replayed.size, now => now).filter(now => found.start <= now < found.end)
      if replayed.size < found.end {
        first_out.push(if replayed.size == rival_minutes { :steadied_rival } else { :chaser })
      }

      own = oscillations[one.campaign]
      expect one.response == share_apart(actual, replayed, minutes) and one.response >= 0.05
      expect one.swing == share_apart(actual, trend(actual, own), minutes)
      expect one.swing_if_rival_steady == share_apart(replayed, trend(replayed, own), minutes)
    }
  }

  first_out
}

test "a chase's numbers come from just the minutes in which both were bidding" (seed: Int) {
  set_time_limit(120s)
  _ = Islands(seed).expect_modeled_numbers()
}

test "on the islands, either of a pair often runs out first in the replay" {
  set_time_limit(120s)
  first_out =
    List.filled_by(40, seed => seed).flat_map(seed => Islands(seed).expect_modeled_numbers())
  for role in Role.all { expect first_out.count(each => each == role) >= 5 }
}

// Finds the campaigns whose controllers chase one another.
//
// Two bids can swing in step with no link between them, as when one controller overshoots in two
// separate markets. So this doesn't compare curves. It takes each rivalry, and asks what either
// campaign would have bid had the other been held steady. The replays that answer this are shared
// between markets, as replay.stet describes.
import ./day { Bidder, Day }
import ./oscillation { Oscillation }
import ./replay { Original, Pairing, Replays }
import ./rivalry { Rivalry, find_rivalries, have_met }
import ./tally { Tally }
import ./units { Minute, Money, minutes_per_hour }
import ./world { World }

// Steadying one's bid has to move the other's by this share, on average. That's about how far the
// smallest oscillation takes a bid from its trend.
const min_response = 0.05

pub data Findings {
  oscillations: List<List<Oscillation>>,  // for each campaign
  chases: List<Chase>,
}

// A pair may have several chases in a day.
pub fn Findings.pairs(self) -> List<(Size, Size)> {
  Set.of(@chases.map(each => (each.first.campaign, each.second.campaign))).keys()
}

// `meetings` and `shown`, which is the pair's own ads, cover the whole hours that the chase
// touches.
pub data Chase {
  first: Chaser,
  second: Chaser,
  start: Minute,
  end: Minute,
  meetings: Int,
  shown: Tally,
}

// Each of these distances is a share of the bid, averaged over the minutes of the chase before
// either of the pair has run out in the replay.
pub data Chaser {
  campaign: Size,
  response: F64,  // between its bids with the rival swinging and with the rival steady
  swing: F64,     // between its bids and their trend
  swing_if_rival_steady: F64,
}

pub fn investigate(world: World, seed: Int, bidders: [Bidder], played: Day) -> Findings {
  // A replay of some other day would differ everywhere, and that would pass for a response.
  proved require identical(played, day.play(world, seed, bidders))

  // Two campaigns are only said to chase if steadying either changes the other's bids meanwhile,
  // while both still have money.
  claim every each in result.chases {
    original = Original { world, seed, bidders, played, oscillations: result.oscillations }
    (first, second) = (each.first.campaign, each.second.campaign)
    original.sways(Pairing { campaign: first, steady_rival: second }, each.start, each.end)
      and original.sways(Pairing { campaign: second, steady_rival: first }, each.start, each.end)
  }

  claim every each in result.chases {
    have_met(each.first.campaign, each.second.campaign, played.hours)
  }

  oscillations = List.filled_by(bidders.size, at => {
    oscillation.find(played.campaigns[at].bids, max_gap(bidders[at], world))
  })

  rivalries = find_rivalries(oscillations, played)
  original = Original { world, seed, bidders, played, oscillations }
  replays = original.replay_all(rivalries.flat_map(each => pairings(each)))
  chases = rivalries.filter_map(each => chase_in(each, replays, oscillations, played))
  Findings { oscillations, chases }
}

// A controller that hears of its results later swings more slowly.
fn max_gap(bidder: Bidder, world: World) -> Int {
  interval = if bidder is :paced(pacer) { pacer.controller.every_minutes } else { 0 }
  2 * minutes_per_hour + 3 * (world.clicks.max_delay_minutes + interval)
}

// Each of the two is watched in turn, with the other held steady.
fn pairings(rivalry: Rivalry) -> [Pairing; 2] {
  [
    Pairing { campaign: rivalry.first, steady_rival: rivalry.second },
    Pairing { campaign: rivalry.second, steady_rival: rivalry.first },
  ]
}

// A rivalry is a chase if each of the two answers the other.
fn chase_in(
  rivalry: Rivalry,
  replays: Replays,
  oscillations: [List<Oscillation>],
  played: Day,
) -> Chase? {
  Rivalry { first, second, start, end, meetings, shown } = rivalry
  [of_first, of_second] = pairings(rivalry)
  Chase {
    first: try chaser(first, oscillations[first], replays.bids(of_first), rivalry, played),
    second: try chaser(second, oscillations[second], replays.bids(of_second), rivalry, played),
    start,
    end,
    meetings,
    shown,
  }
}

// Returns none if the campaign bids much the same when its rival is steady, or if either has run
// out in the replay before the rivalry begins. `replayed` is its bids with the rival steady.
fn chaser(
  campaign: Size,
  oscillations: [Oscillation],
  replayed: [Money],
  rivalry: Rivalry,
  played: Day,
) -> Chaser? {
  claim if result is some(found) {
    found.campaign == campaign
      and replay.differ_between(
        rivalry.start,
        rivalry.end,
        played.campaigns[campaign].bids,
        replayed,
      )
  }

  actual = played.campaigns[campaign].bids
  start = rivalry.start
  end = min(rivalry.end, replayed.size)
  if end <= start { return none }

  response = distance(actual[start..end], replayed[start..end])
  if response < min_response { return none }

  Chaser {
    campaign,
    response,
    swing: swing(actual, oscillations, start, end),
    swing_if_rival_steady: swing(replayed, oscillations, start, end),
  }
}

fn swing(bids: [Money], oscillations: [Oscillation], start: Size, end: Size) -> F64 {
  distance(bids[start..end], oscillation.steadied(bids, oscillations)[start..end])
}

// How far apart two curves are, as a share of their average height.
fn distance(one: [Money], other: [Money]) -> F64 {
  claim if one == other { result == 0.0 }

  var apart = 0.0, height = 0.0
  for at, bid in one {
    invariant if one == other { apart == 0.0 }

    apart += F64((other[at] - bid).abs())
    height += (F64(bid) + F64(other[at])) / 2.0
  }

  if apart == 0.0 { 0.0 } else { apart / height }
}

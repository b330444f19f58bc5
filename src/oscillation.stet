// Finds the stretches in which a bid swings up and down. A bid curve has one bid for each minute.
import ./units { Money }

// A swing's high has to be this far above its low. Smaller moves are ordinary corrections.
const min_swing_percent = 20

// Two highs and two lows.
const min_turns = 4

// `turns` are the minutes in which the bid reached a high or a low.
pub data Oscillation { turns: List<Size> } where turns.size >= min_turns

pub fn Oscillation.start(self) -> Size { @turns[0] }
pub fn Oscillation.end(self) -> Size { @turns[@turns.size - 1] }

fn is_swing(low: Money, high: Money) -> Bool {
  high > low and i128(high - low) * 100 >= i128(low) * min_swing_percent
}

// The highs and lows that have a swing on both sides.
pub fn turns(bids: [Money]) -> List<Size> {
  // A bid that never falls has no turns.
  claim if bids.is_sorted() { result.is_empty() }

  var found = List<Size>(), heading = Heading.unknown
  var low: Size = 0, high: Size = 0
  for now, bid in bids {
    if bid < bids[low] { low = now }
    if bid > bids[high] { high = now }

    if heading is not :up and is_swing(bids[low], bid) {
      if heading is :down { found.push(low) }
      heading = :up
      high = now
    } else if heading is not :down and is_swing(bid, bids[high]) {
      if heading is :up { found.push(high) }
      heading = :down
      low = now
    }
  }

  found
}

type Heading = unknown | up | down

// An oscillation ends once more than `max_gap` minutes pass without a turn.
pub fn find(bids: [Money], max_gap: Int) -> List<Oscillation> {
  var runs = List<List<Size>>(), previous: Size? = none
  for turn in turns(bids) {
    if not (previous is some(last) and turn - last <= max_gap) { runs.push([]) }
    runs[runs.size - 1].push(turn)
    previous = turn
  }

  runs.filter(run => run.size >= min_turns).map(run => Oscillation { turns: run })
}

// Takes out the swings and keeps the trend. During an oscillation, each bid becomes the average
// from one cycle before it to one cycle after. A replay's bids may end before an oscillation does.
pub fn steadied(bids: [Money], oscillations: [Oscillation]) -> List<Money> {
  claim result.size == bids.size
  claim every most: Money {
    if is_within(bids, most) { is_within(result, most) }
  }

  var steady = copy bids
  for each in oscillations {
    cycle = 2 * (each.end() - each.start()) / (each.turns.size - 1)
    for now in each.start()..min(each.end() + 1, bids.size) {
      around = bids[max(now - cycle, 0)..min(now + cycle, bids.size)]
      steady[now] = Int(around.sum(bid => i128(bid)) / around.size)
    }
  }

  steady
}

spec fn is_within(bids: [Money], most: Money) -> Bool {
  every bid in bids { bid <= most }
}

// Decides how much each poll counts in one day's average.
import ./polls { Poll }
import ./readings { Reading }
import ./shares { Bid, Limit, Presence, fully_present }

// In days. No two dates are further apart than the largest.
pub type Window = Int where 1 <= it <= 4_000_000

// A pollster is available on a day if it has a poll within `window` days of it. A poll's weight
// falls smoothly with its distance, and is gone at twice the window.
pub data Averaging { window: Window, limit: Limit }

pub fn Averaging.reach(self) -> Int { 2 * @window }

// The line's corners are rounded by blending each day with those up to this far from it.
pub fn Averaging.rounding(self) -> Int { @window / 4 }

// Two weeks, or up to three months if that's how long it usually takes for polls to come on four
// more days.
pub fn usual_window(polls: [Poll]) -> Window {
  days = Set.of(polls.map(poll => poll.day())).keys().sorted()
  steps = min(days.size - 1, 4)
  waits = List.filled_by(days.size - steps, i => days[i + steps] - days[i]).sorted()
  waits[waits.size / 2].clamp(14, 90)
}

// `reading` is a position in the list of readings.
pub data Weight { reading: Size, share: F64 }

// The triweight kernel.
fn Averaging.closeness(self, distance: Int) -> F64 {
  (1 - (F64(distance) / F64(@reach())).powi(2)).powi(3)
}

// A pollster stays fully present a little past its window. So if enough are available on a day, the
// limit also holds on every day that's blended with it.
fn Averaging.presence(self, distance: Int) -> Presence {
  require 0 <= distance < @reach()
  claim if distance <= @window + @rounding() { result == fully_present }

  fades_after = @window + @rounding()
  if distance <= fades_after { return fully_present }
  left = F64(@reach() - distance) / F64(@reach() - fades_after)
  (left * left * (3 - 2 * left) * F64(fully_present)).to_int_clamped(1, fully_present)
}

// Returns shares that add up to 1, in order of their readings' days. There are none if no pollster
// is available.
pub fn Averaging.weights_on(self, day: Int, readings: [Reading]) -> List<Weight> {
  first = readings.partition_point(reading => reading.day <= day - @reach())
  end = readings.partition_point(reading => reading.day < day + @reach())
  if not readings[first..end].any(reading => (reading.day - day).abs() <= @window) { return [] }

  var weights = List<Weight>(), bids = Map<Size, Bid>()
  for at in first..end {
    reading = readings[at]
    distance = (reading.day - day).abs()
    weight = reading.worth() * @closeness(distance)
    weights.push(Weight { reading: at, share: weight })

    edit bid = bids.get_or_insert(reading.pollster, Bid { weight: 0, presence: 1 })
    bid.weight += weight
    bid.presence = max(bid.presence, @presence(distance))
  }

  // Each pollster's polls are scaled together, so that they add up to its share.
  granted = shares.share_out(bids.values(), @limit)
  var scales = Map<Size, F64>()
  for i, entry in bids.entry_list() {
    scales[entry.key] = F64(granted[i]) / F64(shares.whole) / entry.value.weight
  }

  for edit weight in weights {
    weight.share *= scales.get(readings[weight.reading].pollster) else panic("it made a bid")
  }

  weights
}

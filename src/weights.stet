// Decides how much each poll counts in one day's average.
import ./readings { Reading, is_in_day_order }
import ./shares { Bid, Limit, Presence, all_parts, fully_present, is_fair }

// In days. No two dates are further apart than the largest.
pub type Window = Int where 1 <= it <= 4_000_000

// A pollster is available on a day if it has a poll within `window` days of it. A poll's weight
// falls smoothly with its distance, and is gone at twice the window.
pub data Averaging { window: Window, limit: Limit }

pub fn Averaging.reach(self) -> Int { 2 * @window }

// The line's corners are rounded by blending each day with those up to this far from it.
pub fn Averaging.rounding(self) -> Int { @window / 4 }

// `reading` is a position in the list of readings, and it has this many `parts` of `all_parts`.
pub data Weight { reading: Size, parts: Int }

pub fn Weight.share(self) -> F64 { F64(@parts) / F64(all_parts) }

// The triweight kernel.
fn Averaging.closeness(self, distance: Int) -> F64 {
  (1 - (F64(distance) / F64(@reach())).powi(2)).powi(3)
}

// A pollster stays fully present a little past its window. So if enough are available on a day, the
// limit also holds on every day that's blended with it.
fn Averaging.presence(self, distance: Int) -> Presence {
  require 0 <= distance < @reach()
  claim if distance <= @window + @rounding() { result == fully_present }

  fades_after = @window + @rounding()
  if distance <= fades_after { return fully_present }
  left = F64(@reach() - distance) / F64(@reach() - fades_after)
  (left * left * (3 - 2 * left) * F64(fully_present)).to_int_clamped(1, fully_present)
}

fn Averaging.weight_before_limit(self, day: Int, reading: Reading) -> F64 {
  reading.worth() * @closeness((reading.day - day).abs())
}

// The pollsters that have a poll within `distance` of the day, each listed once.
pub spec fn available(readings: [Reading], day: Int, distance: Int) -> [Size] {
  claim result.all_distinct(pollster => pollster)
  claim every pollster in result {
    any reading in readings {
      reading.pollster == pollster and (reading.day - day).abs() <= distance
    }
  }

  claim every reading in readings {
    if (reading.day - day).abs() <= distance { result.has(reading.pollster) }
  }

  last = readings.last() else return []
  earlier = available(readings[..readings.size - 1], day, distance)
  is_new = (last.day - day).abs() <= distance and not earlier.has(last.pollster)
  if is_new { earlier + [last.pollster] } else { earlier }
}

// The parts that all of one pollster's polls have between them.
pub spec fn parts_of(pollster: Size, weights: [Weight], readings: [Reading]) -> Int {
  weights.sum(weight => if readings.get(weight.reading)?.pollster == pollster {
    weight.parts
  } else {
    0
  })
}

// The position of the first reading that's on this day or later.
fn first_from(day: Int, readings: [Reading]) -> Size {
  proved require is_in_day_order(readings)
  claim result <= readings.size
  claim every at, reading in readings { (at >= result) == (reading.day >= day) }

  readings.partition_point(reading => reading.day < day)
}

// Returns weights that add up to `all_parts`, in order of their readings' days. There are none if
// no pollster is available.
pub fn Averaging.weights_on(self, day: Int, readings: [Reading]) -> List<Weight> {
  proved require is_in_day_order(readings)
  claim result.is_empty() == available(readings, day, @window).is_empty()
  claim result.is_empty() or result.sum(weight => weight.parts) == all_parts
  claim every weight in result { weight.reading < readings.size and weight.parts >= 0 }

  // No pollster is over the limit, or else over an equal part if too few are available. Those just
  // outside the window count too, so that the limit survives the rounding of corners.
  spec others = available(readings, day, @window + @rounding()).size
  claim every pollster: Size {
    is_fair(parts_of(pollster, result, readings), @limit, others)
  }

  (first, end) = (first_from(day - @reach() + 1, readings), first_from(day + @reach(), readings))

  if not readings[first..end].any(reading => (reading.day - day).abs() <= @window) { return [] }

  bidders = @bidders(day, readings, first, end)
  proof available_pollsters_are_present(available(readings, day, @window + @rounding()), bidders)
  @divide(open_purses(bidders, @limit), day, readings, first, end)
}

// `last` is the position of the pollster's last reading that counts on this day.
data Bidder { bid: Bid, last: Size }

fn Averaging.bidders(
  self,
  day: Int,
  readings: [Reading],
  first: Size,
  end: Size,
) -> Map<Size, Bidder> {
  require first <= end <= readings.size
  claim every at in first..end {
    result.get(readings[at].pollster) is some(bidder)
      and ((readings[at].day - day).abs() > @window + @rounding()
        or bidder.bid.presence == fully_present)
  }

  claim every pollster, bidder in result {
    first <= bidder.last < end and readings[bidder.last].pollster == pollster
  }

  var bidders = Map<Size, Bidder>()
  for at in first..end {
    reading = readings[at]
    edit bidder = bidders.get_or_insert(reading.pollster, Bidder {
      bid: Bid { weight: 0, presence: 1 },
      last: at,
    })

    bidder.bid.weight += @weight_before_limit(day, reading)
    bidder.bid.presence = max(bidder.bid.presence, @presence((reading.day - day).abs()))
    bidder.last = at
  }

  bidders
}

spec fn present(bidders: Map<Size, Bidder>) -> Int {
  bidders.values().count(bidder => bidder.bid.presence == fully_present)
}

proof fn available_pollsters_are_present(pollsters: [Size], bidders: Map<Size, Bidder>) {
  require pollsters.all_distinct(pollster => pollster)
  require every pollster in pollsters {
    bidders.get(pollster) is some(bidder) and bidder.bid.presence == fully_present
  }

  claim pollsters.size <= present(bidders)

  entries = bidders.entry_list().filter(entry => entry.value.bid.presence == fully_present)
  pigeonhole(pollsters, pollster => pollster, entries.map(entry => entry.key))
}

// A pollster's share, as it's paid out to its polls. Each unit of a poll's weight earns `rate`
// parts, and the reading at `last` takes all that's `left`.
data Purse { left: Int, rate: F64, last: Size }

fn open_purses(bidders: Map<Size, Bidder>, limit: Limit) -> Map<Size, Purse> {
  require not bidders.is_empty()
  claim result.values().sum(purse => purse.left) == all_parts
  claim every pollster, purse in result {
    bidders.get(pollster)?.last == purse.last
      and purse.left >= 0
      and is_fair(purse.left, limit, present(bidders))
  }

  granted = shares.share_out(bidders.values().map(bidder => bidder.bid), limit)
  entries = bidders.entry_list()
  var purses = Map<Size, Purse>()
  for i, entry in entries {
    invariant purses.values().sum(purse => purse.left) == granted[..i].sum()
    invariant every j in i..entries.size { not purses.has(entries[j].key) }

    Bidder { bid, last } = entry.value
    purses[entry.key] = Purse { left: granted[i], rate: F64(granted[i]) / bid.weight, last }
  }

  purses
}

fn Averaging.divide(
  self,
  take purses: Map<Size, Purse>,
  day: Int,
  readings: [Reading],
  first: Size,
  end: Size,
) -> List<Weight> {
  require first <= end <= readings.size
  proved require every pollster, purse in purses {
    purse.left >= 0 and first <= purse.last < end and readings[purse.last].pollster == pollster
  }

  claim result.size == end - first
  claim every weight in result { weight.reading < readings.size and weight.parts >= 0 }
  claim result.sum(weight => weight.parts) == (old purses).values().sum(purse => purse.left)
  claim every pollster: Size {
    parts_of(pollster, result, readings) == ((old purses).get(pollster)?.left else 0)
  }

  var weights = List<Weight>()
  for at in first..end {
    invariant weights.sum(weight => weight.parts) + purses.values().sum(purse => purse.left)
      == (old purses).values().sum(purse => purse.left)
    invariant every pollster: Size {
      parts_of(pollster, weights, readings) + (purses.get(pollster)?.left else 0)
        == ((old purses).get(pollster)?.left else 0)
    }

    invariant every pollster, purse in purses {
      purse.left >= 0
        and purse.last < end
        and readings[purse.last].pollster == pollster
        and (at <= purse.last or purse.left == 0)
    }

    edit purse = purses.get(readings[at].pollster) else panic("it made a bid")
    earned =
      (purse.rate * @weight_before_limit(day, readings[at]) + 0.5).to_int_clamped(0, purse.left)
    parts = if at == purse.last { purse.left } else { earned }
    purse.left -= parts
    weights.push(Weight { reading: at, parts })
  }

  weights
}

// Estimates the houses' leans for one party, together with its trend.
//
// A poll is the trend plus its house's lean plus noise, and the trend is the running average of the
// polls less their leans. So a poll's distance from the plain running average is its own lean, less
// the average's blend of leans. Least squares solves that for every lean at once (Speckman, 1988).
//
// Variances here are for a party whose one interview has a variance of 1.
import math
import ./matrix { Matrix, Term }
import ./readings { Reading, is_in_day_order }
import ./shares { Bid, Limit, fully_present }
import ./weights { Averaging, Weight }
import ./windows { Smoothing }

// Before its polls are seen, a house's lean is expected to be the size of this sample's error. That
// keeps one odd poll from being taken for a habit.
pub const prior_interviews = 1000.0

// A house that was never in the field near another's polls can't be compared, and has 0 `points`.
pub data Lean { points: F64, variance: F64, is_compared: Bool }

// `covariance` includes the doubt about the baseline, as all of the houses may lean one way.
pub data Leans { by_house: List<Lean>, covariance: Matrix }

// A reading's figure, less its house's lean.
pub fn Leans.corrected(self, reading: Reading) -> F64 {
  reading.percent - @by_house[reading.house].points
}

// Adds up a day's weights for each house.
pub fn house_shares(blend: [Weight], found: [Reading]) -> List<Term> {
  var totals = Map<Size, F64>()
  for weight in blend {
    totals.get_or_insert(found[weight.reading].house, 0) += weight.share()
  }

  totals.map((at, value) => Term { at, value })
}

// The normal equations, which say that `information` times the leans is `evidence`.
data Equations { information: Matrix, evidence: List<F64> }

fn Equations.add_day(edit self, today: [Reading], blend: [Weight], found: [Reading]) {
  average = blend.sum(weight => weight.share() * found[weight.reading].percent)
  mix = house_shares(blend, found)

  // Each poll adds the outer product of its house less the mix. The mix's own square is the same
  // for all of them, so it's added once.
  for reading in today {
    worth = reading.worth()
    distance = reading.percent - average
    @information.add(reading.house, reading.house, worth)
    @evidence[reading.house] += worth * distance
    for term in mix {
      @information.add(reading.house, term.at, -worth * term.value)
      @information.add(term.at, reading.house, -worth * term.value)
      @evidence[term.at] -= worth * distance * term.value
    }
  }

  total = today.sum(reading => reading.worth())
  for a in mix {
    for b in mix { @information.add(a.at, b.at, total * a.value * b.value) }
  }
}

// How well a house's lean is known, from 0 to 1. Next to nothing counts as nothing.
fn Equations.certainty(self, house: Size) -> F64 {
  certainty = 1 - prior_interviews / @information.get(house, house)
  if certainty < 1e-6 { 0 } else { certainty }
}

// Polls show only how houses differ, so something has to be called zero. This returns each house's
// part in that baseline. Well-measured pollsters have about the same say however often they
// publish, and the limit applies here too.
fn baseline(certainties: [F64], found: [Reading], limit: Limit) -> List<F64> {
  var houses_of = Map<Size, Set<Size>>()
  for reading in found {
    if certainties[reading.house] > 0 {
      houses_of.get_or_insert(reading.pollster, Set()).add(reading.house)
    }
  }

  var parts = List.filled(certainties.size, 0.0)
  if houses_of.is_empty() { return parts }

  pollsters = houses_of.map((_, houses) => houses.keys())
  bids = pollsters.map(houses => {
    weight = houses.map(house => certainties[house]).max() else panic("it has a house")
    Bid { weight, presence: fully_present }
  })

  for i, share in shares.share_out(bids, limit) {
    total = pollsters[i].sum(house => certainties[house])
    for house in pollsters[i] {
      parts[house] = F64(share) / F64(shares.all_parts) * certainties[house] / total
    }
  }

  parts
}

pub fn fit(found: [Reading], house_count: Size, smoothing: Smoothing) -> Leans {
  proved require is_in_day_order(found)

  var equations = Equations {
    information: Matrix.diagonal(house_count, prior_interviews),
    evidence: List.filled(house_count, 0.0),
  }

  // The comparisons go without the limit. It can lend one poll the weight of many, and that poll's
  // noise would then show up in all of its neighbors' distances and pass for evidence of a lean.
  for today in found.chunks_by(reading => reading.day) {
    unlimited = Averaging { ..smoothing.on(today[0].day), limit: 100 }
    equations.add_day(today, unlimited.weights_on(today[0].day, found), found)
  }

  certainties = List.filled_by(house_count, house => equations.certainty(house))
  covariance = equations.information.inverse()
  solved = covariance.times(equations.evidence)

  parts = baseline(certainties, found, smoothing.limit)
  zero = math.dot(parts, solved)
  with_zero = covariance.times(parts)
  zero_variance = math.dot(parts, with_zero)

  by_house = List.filled_by(house_count, house => {
    is_compared = certainties[house] > 0
    Lean {
      points: if is_compared { solved[house] - zero } else { 0 },
      variance: covariance.get(house, house) - 2 * with_zero[house] + zero_variance,
      is_compared,
    }
  })

  Leans { by_house, covariance }
}

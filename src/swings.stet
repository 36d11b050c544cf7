// Works out how far an average has been left behind by a swing in opinion.
import math
import ./leans { Leans }
import ./margins { standard_errors }
import ./readings { Reading }
import ./weights { Weight }

// A swing is looked for among the polls within each of these many days. A sudden one shows best in
// a few polls, and a slow one in many.
const radii: List<F64> = [14, 28, 56, 112]

// Fits a straight line to the polls within `radius` days, of which the nearest count most. Returns
// each poll's part in that line's height on the day, or none if no poll is that near. `offsets` has
// the days from that day to each poll.
fn straight_line(blend: [Weight], offsets: [F64], radius: F64) -> List<F64>? {
  nearness =
    List.filled_by(blend.size, i => blend[i].share() * max(1 - (offsets[i] / radius).powi(2), 0))
  total = nearness.sum()
  if total == 0 { return none }

  middle = math.dot(nearness, offsets) / total
  squares = offsets.map(offset => (offset - middle).powi(2))

  // Polls that are close together say little about a slope. So they're taken to spread over at
  // least a day, and the slope is followed for no more than twice their spread.
  spread = max((math.dot(nearness, squares) / total).sqrt(), 1)
  tilt = (-middle / spread).clamp(-2, 2)
  List.filled_by(blend.size, i => nearness[i] / total * (1 + tilt * (offsets[i] - middle) / spread))
}

// This is 1 if the polls are all on one side of the day, as at the end of the line, and 0 if they
// balance. An average of polls that balance doesn't lag.
fn lopsidedness(blend: [Weight], offsets: [F64]) -> F64 {
  shares = blend.map(weight => weight.share())
  distance = math.dot(shares, offsets.map(offset => offset.abs()))
  if distance == 0 { 0 } else { math.dot(shares, offsets).abs() / distance }
}

// Returns the points between a day's average and where its nearest polls are heading. Only what
// chance can't explain counts, so it's usually 0. `variance` is that of one interview.
pub fn lag(day: Int, blend: [Weight], found: [Reading], fitted: Leans, variance: F64) -> F64 {
  offsets = blend.map(weight => F64(found[weight.reading].day - day))
  var largest_square = 0.0
  for radius in radii {
    line = straight_line(blend, offsets, radius) else continue
    var difference = 0.0, chance = 0.0
    for i, weight in blend {
      reading = found[weight.reading]
      extra_weight = line[i] - weight.share()
      difference += extra_weight * fitted.corrected(reading)
      chance += extra_weight.powi(2) * variance / reading.worth()
    }

    largest_square = max(largest_square, difference.powi(2) - standard_errors.powi(2) * chance)
  }

  lopsidedness(blend, offsets) * largest_square.sqrt()
}

// Works out how far off an estimate may be, for one party. Variances are in points squared.
import ./leans { Lean, Leans, house_shares, prior_interviews }
import ./readings { Reading }
import ./shares
import ./swings
import ./weights { Weight }
import ./windows { Smoothing }

// This many standard errors hold the truth 95 times in 100.
pub const standard_errors = 1.96

// Opinion is taken to wander each day by at least the error of this sample, which is 0.2 points
// for a party on 40%.
const drift_interviews = 60_000.0

// The variance of one interview. A party on 0% isn't known to have no support at all.
fn interview_variance(percent: F64) -> F64 {
  share = percent.clamp(0.5, 99.5)
  share * (100 - share)
}

// A small sample can land near either end of the scale by chance, where an interview's variance is
// low. So it's taken to be at least as far from the ends as it can't rule out, as in Wilson's
// interval.
fn cautious_variance(percent: F64, interviews: F64) -> F64 {
  unseen = standard_errors.powi(2)
  nearest = 100 * unseen / (interviews + 2 * unseen)
  max(interview_variance(percent), interview_variance(nearest))
}

// How many times larger each source of error has proved in these polls than it's assumed to be.
// None is less than 1, since polls that agree too well are no more accurate for it.
// `usual_variance` is that of one interview, at the party's usual level.
pub data Noise { scatter: F64, leans: F64, drift: F64, usual_variance: F64 }

// `averages` has the corrected average on each day that has one. Changes are measured over that
// day's reach, which is long enough that the smoothing doesn't hide them.
pub fn Noise.measure(
  found: [Reading],
  fitted: Leans,
  averages: Map<Int, F64>,
  smoothing: Smoothing,
) -> Noise {
  var squares = 0.0, polls = 0.0
  for reading in found {
    average = averages.get(reading.day) else panic("a poll's own day has an average")
    miss = fitted.corrected(reading) - average
    squares += miss * miss * reading.worth() / interview_variance(average)
    polls += 1 / reading.reuse
  }

  usual = interview_variance(found.sum(reading => reading.percent) / F64(found.size))
  var lean_squares = 0.0, houses = 0
  for lean in fitted.by_house {
    if not lean.is_compared { continue }
    lean_squares += lean.points * lean.points * prior_interviews / usual
    houses += 1
  }

  var changes = 0.0, pairs = 0
  for day, average in averages {
    span = smoothing.on(day).reach()
    later = averages.get(day + span) else continue
    variance = interview_variance((average + later) / 2)
    changes += (later - average).powi(2) / F64(span) * drift_interviews / variance
    pairs += 1
  }

  // The polls were compared with their own average, and the leans too, which uses up one of each.
  Noise {
    scatter: max(squares / max(polls - 1, 1), 1),
    leans: max(lean_squares / F64(max(houses - 1, 1)), 1),
    drift: max(changes / F64(max(pairs, 1)), 1),
    usual_variance: usual,
  }
}

pub fn Noise.lean_margin(self, lean: Lean) -> F64 {
  standard_errors * (@usual_variance * @scatter * lean.variance).sqrt()
}

// A day's change in opinion is missed by the polls on the far side of it from `day`. So this adds
// up, for each day, the square of the weight that lies beyond it.
fn days_of_drift(day: Int, blend: [Weight], found: [Reading]) -> F64 {
  var total = 0.0, passed = 0.0, from = min(found[blend[0].reading].day, day)
  for weight in blend {
    to = found[weight.reading].day
    split = day.clamp(from, to)
    total += F64(split - from) * passed.powi(2) + F64(to - split) * (1 - passed).powi(2)
    passed += weight.share()
    from = to
  }

  total + F64(max(day - from, 0))
}

// The margin of a day's average, which is `percent` and was made with the weights in `blend`.
pub fn Noise.margin(
  self,
  day: Int,
  percent: F64,
  blend: [Weight],
  found: [Reading],
  fitted: Leans,
) -> F64 {
  interviews = 1 / blend.sum(weight => weight.share().powi(2) / found[weight.reading].worth())
  sampling = @scatter / interviews
  leaning = max(@scatter, @leans) * fitted.covariance.quadratic(house_shares(blend, found))
  drifting = @drift * days_of_drift(day, blend, found) / drift_interviews
  variance = cautious_variance(percent, interviews)
  standard_errors * (variance * (sampling + leaning + drifting)).sqrt()
    + swings.lag(day, blend, found, fitted, @scatter * variance)
}

test "drift adds up over the days between the polls and the estimate" {
  found = [0, 10].map(day => {
    Reading { day, house: 0, pollster: 0, percent: 40, interviews: 1, reuse: 1 }
  })

  halves = [
    Weight { reading: 0, parts: shares.all_parts / 2 },
    Weight { reading: 1, parts: shares.all_parts / 2 },
  ]
  expect [-3, 0, 4, 10, 12].map(day => days_of_drift(day, halves, found))
    == [5.5, 2.5, 2.5, 2.5, 4.5]
  expect days_of_drift(0, [Weight { reading: 0, parts: shares.all_parts }], found) == 0
}

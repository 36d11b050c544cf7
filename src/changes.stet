// What has changed since an earlier date. It goes by the figures as they're printed, so a reader
// can check it.
import time { Date }
import ./standings { Points, Precision, Standing, nearest_whole, standing_of }
import ./trend { Estimates }

// Both the chart and the table go by `is_move`.
pub data Change { points: Points, uncertainty: Points, is_move: Bool }

spec fn exceeds(tenths: Int, limit: Points) -> Bool {
  tenths > limit.units or tenths < -limit.units
}

spec fn square(points: Points) -> Int { points.units * points.units }

spec fn is_root_rounded_up(root: Int, of: Int) -> Bool {
  root >= 0 and root * root >= of and (root == 0 or (root - 1) * (root - 1) < of)
}

spec fn is_nearest_whole_root(root: Int, of: Int) -> Bool {
  root >= 0
    and root % 10 == 0
    and of < (root + 5) * (root + 5)
    and (root == 0 or (root - 5) * (root - 5) <= of)
}

// The root of the sum of the margins' squares, rounded up to a tenth or to the nearest whole
// number.
fn uncertainty_of(earlier: Standing, now: Standing, precision: Precision) -> Points {
  claim match precision {
    :tenths => is_root_rounded_up(result.units, square(earlier.margin) + square(now.margin))
    :whole => is_nearest_whole_root(result.units, square(earlier.margin) + square(now.margin))
  }

  squares = earlier.margin.units * earlier.margin.units + now.margin.units * now.margin.units
  root = squares.isqrt()
  match precision {
    :tenths => Points.units(if root * root < squares { root + 1 } else { root })
    :whole => nearest_whole(Points.units(root))
  }
}

// Whole numbers can widen a change and narrow its uncertainty, so a move has to hold in tenths too.
fn Change.between(earlier: Standing, now: Standing, precision: Precision) -> Change {
  claim result.points == now.printed(precision).percent - earlier.printed(precision).percent
  claim result.uncertainty
    == uncertainty_of(earlier.printed(precision), now.printed(precision), precision)
  claim result.is_move
    == (exceeds(result.points.units, result.uncertainty)
      and exceeds(now.percent.units - earlier.percent.units, uncertainty_of(earlier, now, :tenths)))

  (before, after) = (earlier.printed(precision), now.printed(precision))
  points = after.percent - before.percent
  uncertainty = uncertainty_of(before, after, precision)
  moved_in_tenths = (now.percent - earlier.percent).abs() > uncertainty_of(earlier, now, :tenths)
  Change { points, uncertainty, is_move: points.abs() > uncertainty and moved_in_tenths }
}

// Rounding never makes a move. Nor does a change that either day's margin could explain by itself,
// while in tenths, one that's more than the two margins together is never missed.
pub proof fn a_move_is_more_than_noise(earlier: Standing, now: Standing, precision: Precision) {
  spec gap = (now.percent.units - earlier.percent.units).abs()
  claim if Change.between(earlier, now, precision).is_move {
    gap * gap > square(earlier.margin) + square(now.margin)
      and gap > earlier.margin.units
      and gap > now.margin.units
  } else {
    precision is :whole or gap <= earlier.margin.units + now.margin.units
  }

  limit = uncertainty_of(earlier, now, :tenths).units
  prove limit >= earlier.margin.units and limit >= now.margin.units
}

// `by_party` goes by today's list of parties.
pub data Changes { since: Date, by_party: List<Change?> }

// The estimates as they stood on a date.
pub data Baseline { date: Date, estimates: Estimates }

// A party that wasn't yet polled is missing from the baseline, so they're matched by name.
pub fn Changes.new(baseline: Baseline, now: Estimates, precision: Precision) -> Changes {
  claim result.since == baseline.date and result.by_party.size == now.parties.size
  claim every party, name in now.parties {
    result.by_party[party]
      == if baseline.estimates.parties.find(name) is some(was) {
        change_of(baseline.estimates, was, now, party, precision)
      } else {
        none
      }
  }

  by_party = List.filled_by(now.parties.size, party => {
    was = try baseline.estimates.parties.find(now.parties[party])
    change_of(baseline.estimates, was, now, party, precision)
  })

  Changes { since: baseline.date, by_party }
}

// A party has a change only if it has a recent poll in both. `was` is its position in `earlier`.
fn change_of(
  earlier: Estimates,
  was: Size,
  now: Estimates,
  party: Size,
  precision: Precision,
) -> Change? {
  claim (result is not none) == (earlier.is_in_race(was) and now.is_in_race(party))
  claim if result is some(change) {
    change == Change.between(standing_of(earlier, was), standing_of(now, party), precision)
  }

  if not earlier.is_in_race(was) or not now.is_in_race(party) { return none }
  Change.between(standing_of(earlier, was), standing_of(now, party), precision)
}

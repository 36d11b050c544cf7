// What has changed since an earlier date. It goes by the figures as they're printed, so a reader
// can check it.
import time { Date }
import ./drawing { long_date }
import ./latest
import ./lead { Points, Standing }
import ./trend { Estimates }

pub data Change { points: Points, uncertainty: Points }

spec fn square(points: Points) -> Int { points.units * points.units }

spec fn is_root_rounded_up(root: Int, of: Int) -> Bool {
  root >= 0 and root * root >= of and (root == 0 or (root - 1) * (root - 1) < of)
}

// The uncertainty is the root of the sum of the margins' squares, rounded up.
fn Change.between(earlier: Standing, now: Standing) -> Change {
  claim result.points == now.percent - earlier.percent
  claim is_root_rounded_up(result.uncertainty.units, square(earlier.margin) + square(now.margin))

  squares = earlier.margin.units * earlier.margin.units + now.margin.units * now.margin.units
  root = squares.isqrt()
  Change {
    points: now.percent - earlier.percent,
    uncertainty: Points.units(if root * root < squares { root + 1 } else { root }),
  }
}

// Both the chart and the table ask this.
pub fn Change.is_move(self) -> Bool {
  claim result == (@points > @uncertainty or @points < -@uncertainty)

  @points.abs() > @uncertainty
}

// Rounding never makes a move. Nor does a change that either day's margin could explain by itself,
// while one that's more than the two margins together is never missed.
pub proof fn a_move_is_more_than_noise(earlier: Standing, now: Standing) {
  spec gap = (now.percent.units - earlier.percent.units).abs()
  claim if Change.between(earlier, now).is_move() {
    gap * gap > square(earlier.margin) + square(now.margin)
      and gap > earlier.margin.units
      and gap > now.margin.units
  } else {
    gap <= earlier.margin.units + now.margin.units
  }
}

// `by_party` goes by today's list of parties.
pub data Changes { since: Date, by_party: List<Change?> }

// A party that wasn't yet polled is missing from `earlier_parties`, so they're matched by name.
pub fn Changes.new(
  since: Date,
  earlier: Estimates,
  earlier_parties: [Text],
  now: Estimates,
  parties: [Text],
) -> Changes {
  claim result.since == since and result.by_party.size == parties.size
  claim every party, name in parties {
    result.by_party[party]
      == if earlier_parties.find(name) is some(was) {
        change_of(earlier, was, now, party)
      } else {
        none
      }
  }

  by_party = List.filled_by(parties.size, party => {
    was = try earlier_parties.find(parties[party])
    change_of(earlier, was, now, party)
  })

  Changes { since, by_party }
}

// A party has a change only if it has a recent poll in both. `was` is its position in `earlier`.
fn change_of(earlier: Estimates, was: Size, now: Estimates, party: Size) -> Change? {
  claim (result is not none) == (latest.is_current(earlier, was) and latest.is_current(now, party))
  claim if result is some(change) {
    change == Change.between(latest.standing_of(earlier, was), latest.standing_of(now, party))
  }

  if not latest.is_current(earlier, was) or not latest.is_current(now, party) { return none }
  Change.between(latest.standing_of(earlier, was), latest.standing_of(now, party))
}

// The headline's last sentence, which lists the parties that moved, in the order of the labels.
pub fn Changes.summary(self, now: Estimates, parties: [Text]) -> Text {
  var moves = List<Text>()
  for standing in latest.standings(now) {
    if @by_party[standing.party] is some(change) and change.is_move() {
      direction = if change.points > 0 { "up" } else { "down" }
      moves.push("{parties[standing.party]} {direction} {change.points.abs()}")
    }
  }

  if moves.is_empty() { return "No clear change since {long_date(@since)}." }
  "Since {long_date(@since)}: {moves.join(", ")}."
}

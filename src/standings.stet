// The latest figures, as they're printed and in the order of the labels.
import ./trend { Estimates }

// Percentage points, to one place.
pub type Points = Decimal(1)

// How the latest figures are printed.
pub table Precision | places: Size {
  tenths            | 1
  whole             | 0
}

// The points have to be rounded to this precision already.
pub fn Precision.text(self, points: Points) -> Text {
  match self {
    :tenths => points.text()
    :whole => points.text().without_trailing_zeros()
  }
}

pub data Standing { party: Size, percent: Points, margin: Points }
  where 0 <= percent <= 100 and margin >= 0

// The margin is rounded up, so that rounding never makes an estimate look surer than it is.
pub fn Standing.rounded(party: Size, percent: F64, margin: F64) -> Standing {
  Standing {
    party,
    percent: Points.from_float(percent, :half_up) else panic("a percentage is finite"),
    margin: Points.from_float(margin, :up) else panic("a margin is finite"),
  }
}

// A half goes up.
spec fn is_nearest_whole(whole: Points, to: Points) -> Bool {
  whole.units % 10 == 0 and whole.units - 5 <= to.units < whole.units + 5
}

pub fn nearest_whole(points: Points) -> Points {
  claim if points >= 0 { is_nearest_whole(result, points) }

  Points.units(10 * points.to_int(:half_up))
}

// A whole margin is at least 1, since no poll is exact.
pub fn Standing.printed(self, precision: Precision) -> Standing {
  claim match precision {
    :tenths => result == self
    :whole => result.party == @party
      and is_nearest_whole(result.percent, @percent)
      and if @margin < 1 { result.margin == 1 } else { is_nearest_whole(result.margin, @margin) }
  }

  if precision is :tenths { return self }
  Standing {
    party: @party,
    percent: nearest_whole(@percent),
    margin: max(nearest_whole(@margin), 1),
  }
}

pub spec fn has_highest_first(standings: [Standing]) -> Bool {
  every j in 0..standings.size {
    every i in 0..j { standings[i].percent >= standings[j].percent }
  }
}

pub fn standing_of(estimates: Estimates, party: Size) -> Standing {
  point = estimates.last_point(party)
  Standing.rounded(party, point.percent, point.margin)
}

// Every party's last figure, with the highest first. Those that are level once they're rounded go
// by their exact figures.
pub fn of_all(estimates: Estimates) -> List<Standing> {
  claim has_highest_first(result) and result.size == estimates.trends.size
  claim every party in 0..estimates.trends.size { result.has(standing_of(estimates, party)) }
  claim every standing in result { standing == standing_of(estimates, standing.party) }

  List
    .filled_by(estimates.trends.size, party => standing_of(estimates, party))
    .sorted_by(standing => -estimates.last_point(standing.party).percent)
    .sorted_by(standing => -standing.percent)
}

pub fn in_race(estimates: Estimates) -> List<Standing> {
  claim has_highest_first(result)
  claim every standing in result {
    estimates.is_in_race(standing.party) and standing == standing_of(estimates, standing.party)
  }

  // No rival is overlooked.
  claim every party in 0..estimates.trends.size {
    if estimates.is_in_race(party) { result.has(standing_of(estimates, party)) }
  }

  of_all(estimates).filter(standing => estimates.is_in_race(standing.party))
}

// The standings of the parties whose lines reach a plot that starts on `first_day`.
pub fn shown(estimates: Estimates, first_day: Int) -> List<Standing> {
  claim has_highest_first(result)

  // No figure is changed, and no party with a recent poll is hidden if the latest poll is shown.
  claim every standing in result { standing == standing_of(estimates, standing.party) }
  claim every party in 0..estimates.trends.size {
    if estimates.is_in_race(party) and first_day <= estimates.last_day {
      result.has(standing_of(estimates, party))
    }
  }

  of_all(estimates).filter(standing => estimates.last_point(standing.party).day >= first_day)
}

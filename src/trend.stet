// Estimates each party's support, day by day.
import ./archive { Archive }
import ./leans
import ./margins { Noise }
import ./readings { House, Reading, is_in_day_order }
import ./weights { Averaging }

// `margin` is for 95% confidence.
pub data Point { day: Int, percent: F64, margin: F64 }

pub fn Point.low(self) -> F64 { max(@percent - @margin, 0) }
pub fn Point.high(self) -> F64 { min(@percent + @margin, 100) }

// A house's usual lean, with its margin.
pub data Habit { points: F64, margin: F64 }

// `habit` is none if the house couldn't be compared with another. `latest_share` is its part of the
// weight in the trend's last point.
pub data HouseReport { habit: Habit?, latest_share: F64 }

// There's a point for each day on which a pollster was available, in order, and a report for each
// house.
pub data Trend { points: List<Point>, houses: List<HouseReport> }

// There's a trend for each party. `last_day` is the day of the latest poll.
pub data Estimates { averaging: Averaging, last_day: Int, houses: List<House>, trends: List<Trend> }

pub fn estimate(published: Archive, averaging: Averaging) -> Estimates {
  houses = readings.houses(published.polls)
  last_day = published.polls.map(poll => poll.day()).max() else panic("there's a poll")
  trends = List.filled_by(published.parties.size, party => {
    follow(readings.of_party(published.polls, party, houses), houses.size, averaging, last_day)
  })

  Estimates { averaging, last_day, houses, trends }
}

fn follow(found: [Reading], house_count: Size, averaging: Averaging, last_day: Int) -> Trend {
  proved require is_in_day_order(found)

  fitted = leans.fit(found, house_count, averaging)
  corrected = found.map(reading => reading.percent - fitted.by_house[reading.house].points)

  // The line of a party that's no longer being polled stops at its last poll.
  last_polled = found[found.size - 1].day
  end = if last_day - last_polled <= averaging.window { last_day } else { last_polled }

  var averages = Map<Int, F64>()
  for day in found[0].day..=end {
    blend = averaging.weights_on(day, found)
    if blend.is_empty() { continue }

    // Taking a lean from a figure near either end of the scale can push it past that end.
    averages[day] = blend.sum(weight => weight.share() * corrected[weight.reading]).clamp(0, 100)
  }

  noise = Noise.measure(found, fitted, averages, lag: averaging.reach())
  points = averages.map((day, percent) => {
    margin = noise.margin(day, percent, averaging.weights_on(day, found), found, fitted)
    Point { day, percent, margin }
  })

  var houses = fitted.by_house.map(lean => {
    habit = Habit { points: lean.points, margin: noise.lean_margin(lean) }
    HouseReport { habit: if lean.is_compared { habit } else { none }, latest_share: 0 }
  })

  for term in leans.house_shares(averaging.weights_on(end, found), found) {
    houses[term.at].latest_share = term.value
  }

  Trend { points: round_corners(points, averaging.rounding()), houses }
}

// The line turns a corner wherever a pollster reaches the limit or leaves it. This blends each
// point with its neighbors, up to `radius` days away. It takes as many from each side, so a point
// at the end of a stretch, such as the latest, stays as it is.
fn round_corners(points: [Point], radius: Int) -> List<Point> {
  List.filled_by(points.size, at => {
    day = points[at].day
    var span = min(radius, min(at, points.size - 1 - at))
    while points[at - span].day != day - span or points[at + span].day != day + span { span -= 1 }

    var blended = Point { day, percent: 0, margin: 0 }
    for near in points[at - span..at + span + 1] {
      share = F64(span + 1 - (near.day - day).abs()) / F64((span + 1) * (span + 1))
      blended.percent += share * near.percent
      blended.margin += share * near.margin
    }

    blended
  })
}

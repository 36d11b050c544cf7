// Estimates each party's support, day by day.
import ./archive { Archive }
import ./leans
import ./margins { Noise }
import ./polls { Poll }
import ./readings { House, Reading, is_in_day_order }
import ./shares { all_parts }
import ./status { Status, is_dropped_by_three }
import ./weights { Weight, available, parts_of }
import ./windows { Smoothing }

// `margin` is for 95% confidence.
pub data Point { day: Int, percent: F64, margin: F64 }

pub fn Point.low(self) -> F64 { max(@percent - @margin, 0) }
pub fn Point.high(self) -> F64 { min(@percent + @margin, 100) }

// A house's usual lean, with its margin.
pub data Habit { points: F64, margin: F64 }

// `habit` is none if the house couldn't be compared with another. `latest_share` is its part of the
// weight in the trend's last point.
pub data HouseReport { habit: Habit?, latest_share: F64 }

// There's a point for each day on which a pollster was available, in order, and a report for each
// house. The line reaches the latest day only if the party is in the race.
pub data Trend { points: List<Point>, houses: List<HouseReport>, status: Status }

pub fn Trend.points_from(self, day: Int) -> [Point] {
  @points[@points.partition_point(point => point.day < day)..]
}

// There's a name and a trend for each party. `last_day` is the day of the latest poll, and
// `recent_polls` are those within that day's window.
pub type Estimates {
  pub readonly smoothing: Smoothing,
  pub readonly last_day: Int,
  pub readonly recent_polls: List<Poll>,
  pub readonly houses: List<House>,
  pub readonly parties: List<Text>,
  pub readonly trends: List<Trend>,
}
  // The line of a party that's in the race reaches the latest day.
  claim every trend in @trends {
    if trend.status is :in_race { trend.points.last()?.day == @last_day }
  }

pub fn Estimates.is_in_race(self, party: Size) -> Bool { @trends[party].status is :in_race }

pub fn Estimates.last_point(self, party: Size) -> Point {
  @trends[party].points.last() else panic("every party has a poll")
}

pub fn estimate(published: Archive, smoothing: Smoothing) -> Estimates {
  claim result.parties == published.parties and result.trends.size == published.parties.size
  claim published.polls.map(poll => poll.day()).max() == result.last_day
  claim result.recent_polls == published.polls.filter(
    poll => result.last_day - poll.day() <= smoothing.on(result.last_day).window
  )
  claim every party, trend in result.trends {
    trend.status == Status.of(party, published.polls, result.recent_polls)
  }

  claim every party, trend in result.trends {
    if is_dropped_by_three(party, published.polls) {
      every point in trend.points { point.day < result.last_day }
    }
  }

  houses = readings.houses(published.polls)
  last_day = published.polls.map(poll => poll.day()).max() else panic("there's a poll")
  window = smoothing.on(last_day).window
  recent_polls = published.polls.filter(poll => last_day - poll.day() <= window)
  trends = List.filled_by(published.parties.size, party => {
    found = readings.of_party(published.polls, party, houses)
    status = Status.of(party, published.polls, recent_polls)

    // The line of a party that's left out stops at its last poll.
    end = if status is :in_race { last_day } else { found[found.size - 1].day }
    follow(found, houses.size, smoothing, end, status)
  })

  Estimates { smoothing, last_day, recent_polls, houses, parties: published.parties, trends }
}

// Some reading is on this day, or within its window before it.
spec fn is_polled_up_to(day: Int, found: [Reading], smoothing: Smoothing) -> Bool {
  found.any(reading => 0 <= day - reading.day <= smoothing.on(day).window)
}

// The line stops on the day `end`.
fn follow(
  found: [Reading],
  house_count: Size,
  smoothing: Smoothing,
  end: Int,
  status: Status,
) -> Trend {
  proved require is_in_day_order(found)
  claim result.status == status and every point in result.points { point.day <= end }
  claim if is_polled_up_to(end, found, smoothing) { result.points.last()?.day == end }

  fitted = leans.fit(found, house_count, smoothing)
  corrected = found.map(reading => fitted.corrected(reading))
  averages = daily_averages(corrected, found, smoothing, end)
  noise = Noise.measure(found, fitted, averages, smoothing)
  points = averages.map((day, percent) => {
    margin = noise.margin(day, percent, smoothing.on(day).weights_on(day, found), found, fitted)
    Point { day, percent, margin }
  })

  var houses = fitted.by_house.map(lean => {
    habit = Habit { points: lean.points, margin: noise.lean_margin(lean) }
    HouseReport { habit: if lean.is_compared { habit } else { none }, latest_share: 0 }
  })

  for term in leans.house_shares(smoothing.on(end).weights_on(end, found), found) {
    houses[term.at].latest_share = term.value
  }

  Trend { points: round_corners(points, smoothing), houses, status }
}

// Averages `figures`, which has one for each reading, on each day up to `end` that has weights.
fn daily_averages(
  figures: [F64],
  found: [Reading],
  smoothing: Smoothing,
  end: Int,
) -> Map<Int, F64> {
  proved require is_in_day_order(found)
  claim every day, _ in result { day <= end }
  claim if is_polled_up_to(end, found, smoothing) { result.keys().last() == end }

  var averages = Map<Int, F64>()
  for day in found[0].day..=end {
    blend = smoothing.on(day).weights_on(day, found)
    if blend.is_empty() { continue }

    // Taking a lean from a figure near either end of the scale can push it past that end.
    averages[day] = blend.sum(weight => weight.share() * figures[weight.reading]).clamp(0, 100)
  }

  averages
}

// `at` is a position in the list of points.
data Neighbor { at: Size, nearness: Int }

// Returns the points that one is blended with, itself among them. It takes as many from each side,
// so a point at the end of a stretch, such as the latest, stays as it is.
fn neighbors(points: [Point], at: Size, smoothing: Smoothing) -> List<Neighbor> {
  require at < points.size
  claim not result.is_empty()
  claim every near in result {
    near.nearness > 0
      and near.at < points.size
      and smoothing.can_blend(points[at].day, points[near.at].day)
  }

  day = points[at].day
  radius = smoothing.on(day).rounding()
  var span = 0
  for step in 1..min(radius, min(at, points.size - 1 - at)) + 1 {
    if points[at - step].day != day - step or points[at + step].day != day + step { break }
    if not smoothing.can_blend(day, day - step) or not smoothing.can_blend(day, day + step) {
      break
    }

    span = step
  }

  List.filled_by(2 * span + 1, i => Neighbor {
    at: at - span + i,
    nearness: span + 1 - (i - span).abs(),
  })
}

// The line turns a corner wherever a pollster reaches the limit or leaves it. This blends each
// point with its neighbors.
fn round_corners(points: [Point], smoothing: Smoothing) -> List<Point> {
  claim result.size == points.size and every at, point in result { point.day == points[at].day }

  List.filled_by(points.size, at => {
    around = neighbors(points, at, smoothing)
    total = around.sum(near => near.nearness)

    var blended = Point { day: points[at].day, percent: 0, margin: 0 }
    for near in around {
      share = F64(near.nearness) / F64(total)
      blended.percent += share * points[near.at].percent
      blended.margin += share * points[near.at].margin
    }

    blended
  })
}

// If enough pollsters are available on a point's day, none has more than the limit of the weight in
// that point once its corners are rounded. `blends` has each point's weights before the rounding.
pub proof fn the_rounded_line_keeps_the_limit(
  smoothing: Smoothing,
  found: [Reading],
  points: [Point],
  blends: [List<Weight>],
  at: Size,
  pollster: Size,
) {
  require is_in_day_order(found) and at < points.size and blends.size == points.size
  require every i, point in points {
    blends[i] == smoothing.on(point.day).weights_on(point.day, found)
  }

  spec on_hand = available(found, points[at].day, smoothing.on(points[at].day).window)

  require on_hand.size * smoothing.limit >= 100

  spec around = neighbors(points, at, smoothing)
  claim around.sum(near => near.nearness * parts_of(pollster, blends[near.at], found)) * 100
    <= around.sum(near => near.nearness) * all_parts * smoothing.limit

  most = all_parts / 100 * smoothing.limit

  // Whoever is available on this day still counts on each neighbor's, so each of those keeps the
  // limit, and then so does any blend of them.
  prove every near in around { parts_of(pollster, blends[near.at], found) <= most } by {
    day = points[near.at].day
    others = available(found, day, smoothing.on(day).window + smoothing.on(day).rounding())
    pigeonhole(on_hand, each => each, others)
  }

  sum_le(
    around,
    near => near.nearness * parts_of(pollster, blends[near.at], found),
    near => most * near.nearness,
  )
}

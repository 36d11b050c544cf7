import ./archive
import ./helpers/samples { Entries, date, file_of, header, row, row_with, weekly }
import ./weights { Window }

fn estimates_for(rows: [Text], limit: Int = 40) -> Estimates {
  estimate(archive.read(header + rows.join("")), Smoothing.fixed(14, limit))
}

fn red(rows: [Text], limit: Int = 40) -> List<Point> { estimates_for(rows, limit).trends[0].points }

test "polls that agree give a flat line at their figure" {
  points = red(weekly("a", 10, _ => 42) + weekly("b", 5, _ => 42))
  expect points.size == 64 and points.all(point => point.percent.is_near(42, 1e-9))
}

test "the line follows a steady rise" {
  points = red(weekly("a", 30, day => 30 + F64(day) / 20))
  for day in 28..175 { expect points[day].percent.is_near(30 + F64(day) / 20, 0.01) }
}

test "there's no line through a long gap" {
  days = red([row("a", 0, 40), row("a", 100, 50)]).map(point => point.day - date(0).day_number())
  expect days == List.filled_by(15, day => day) + List.filled_by(15, day => 86 + day)
}

test "the line of a party that's no longer polled stops at its last poll" {
  found = estimates_for([row("a", 0, 40), row_with("a", 15, "40,,")])
  expect found.trends.map(trend => trend.points.size) == [16, 1]
}

test "the line doesn't jump when a pollster that the limit relied on drops out" {
  points = red(weekly("a", 20, _ => 40) + weekly("b", 20, _ => 40) + [row("c", 60, 46)])
  for day in 1..points.size {
    expect points[day].percent.is_near(points[day - 1].percent, 0.25)
  }
}

test "the line holds still when a pollster with a lean starts and stops" {
  tracker = List.filled_by(100, day => row("c", 100 + day, 46, sample: 3000, length: 3))
  points = red(weekly("a", 43, _ => 40) + weekly("b", 43, _ => 40) + tracker)

  // Uncorrected, the line would rise by 40% of the 6 points.
  for point in points { expect point.percent.is_near(points[0].percent, 0.15) }
}

test "a flood of polls moves the line by no more than the limit's share of their lean" {
  limit = each(25, 40)
  weeks = each(1, 3, 30)
  others = ["b", "c", "d"].flat_map(name => weekly(name, weeks, _ => 40))
  flood = List.filled_by(7 * weeks, day => row("a", day, 50, sample: 20_000))
  for point in red(others + flood, limit) { expect point.percent <= 40 + F64(limit) / 10 + 0.01 }
}

test "republishing the same interviews hardly narrows the band" {
  apart = List.filled_by(20, i => row("a", 5 * i, 40, length: 5))
  rolling = List.filled_by(96, day => row("a", day, 40, length: 5))
  expect red(rolling)[50].margin.is_near(red(apart)[50].margin, 0.02)
}

test "the band widens at the ends, and when polls scatter or pollsters disagree" {
  calm = red(weekly("a", 20, _ => 40) + weekly("b", 20, _ => 40))
  expect calm[133].margin > calm[70].margin

  scattered = red(weekly("a", 20, day => 35 + F64(day % 2) * 10) + weekly("b", 20, _ => 40))
  split = red(weekly("a", 20, _ => 45) + weekly("b", 20, _ => 35))
  expect scattered[70].margin > 1.5 * calm[70].margin and split[70].margin > 1.5 * calm[70].margin
}

test "corners are rounded, but not across a gap or at an end" {
  corner = [(0, 0.0), (1, 0.0), (2, 0.0), (3, 36.0), (4, 72.0), (9, 5.0)]
  points = corner.map(((day, percent)) => Point { day, percent, margin: 1 })
  expect round_corners(points, Smoothing.fixed(8, 40)).map(point => point.percent.round_to(9))
    == [0, 0, 16, 36, 72, 5]
}

// If one pollster's polls all said 100 and the others' said 0, the line would be at that pollster's
// weight, in percent.
fn weight_in_line(pollster: Str, published: Archive, smoothing: Smoothing) -> List<Point> {
  houses = readings.houses(published.polls)
  found = readings.of_party(published.polls, 0, houses)
  figures = found.map(reading => if houses[reading.house].pollster == pollster { 100.0 } else { 0 })
  averages = daily_averages(figures, found, smoothing, found[found.size - 1].day)
  round_corners(averages.map((day, percent) => Point { day, percent, margin: 0 }), smoothing)
}

type ShortWindow = Int where 1 <= it <= 40
type Windows = List<ShortWindow> where it.size > 0

test "no pollster is over the limit on any day of the rounded line" (
  entries: Entries,
  drawn: Windows,
) {
  published = archive.read(file_of(entries))

  // The drawn windows take turns from day to day, so one alone is a fixed window.
  windows = List.filled_by(100, day => Window(drawn[day % drawn.size]))
  for limit in [20, 25, 34, 40, 50] {
    smoothing = Smoothing { first_day: i32(date(0).day_number()), windows, limit }
    var totals = Map<Int, F64>()
    for pollster in published.pollster_names.keys() {
      for point in weight_in_line(pollster, published, smoothing) {
        today = point.day - date(0).day_number()
        window = windows[today]
        recent = entries.filter(entry => (entry.middle_day() - today).abs() <= window)
        count = Set.of(recent.map(entry => entry.pollster)).size
        expect point.percent <= max(F64(limit), 100 / F64(count)) + 2e-7
        totals.get_or_insert(point.day, 0) += point.percent
      }
    }

    expect totals.all((_, total) => total.is_near(100, 1e-9))
  }
}

test "the line is those same weights, applied to the polls less their leans" (entries: Entries) {
  published = archive.read(file_of(entries))
  smoothing = Smoothing.fixed(14, 40)
  Estimates { houses, trends, last_day, .. } = estimate(published, smoothing)

  found = readings.of_party(published.polls, 0, houses)
  figures =
    found.map(reading => reading.percent - (trends[0].houses[reading.house].habit?.points else 0))
  averages = daily_averages(figures, found, smoothing, last_day)
  expected =
    round_corners(averages.map((day, percent) => Point { day, percent, margin: 0 }), smoothing)
  expect trends[0].points.map(point => (point.day, point.percent))
    == expected.map(point => (point.day, point.percent))
}

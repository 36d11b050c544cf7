import ./archive
import ./samples { date, header, row, weekly }

fn estimates_for(rows: [Text], limit: Int = 40) -> Estimates {
  estimate(archive.read(header + rows.join("")), Averaging { window: 14, limit })
}

fn red(rows: [Text], limit: Int = 40) -> List<Point> { estimates_for(rows, limit).trends[0].points }

test "polls that agree give a flat line at their figure" {
  points = red(weekly("a", 10, _ => 42) + weekly("b", 5, _ => 42))
  expect points.size == 64 and points.all(point => point.percent.is_near(42, 1e-9))
}

test "the line follows a steady rise" {
  points = red(weekly("a", 30, day => 30 + F64(day) / 20))
  for day in 28..175 { expect points[day].percent.is_near(30 + F64(day) / 20, 0.01) }
}

test "there's no line through a long gap" {
  days = red([row("a", 0, 40), row("a", 100, 50)]).map(point => point.day - date(0).day_number())
  expect days == List.filled_by(15, day => day) + List.filled_by(15, day => 86 + day)
}

test "the line of a party that's no longer polled stops at its last poll" {
  found = estimates_for([row("a", 0, 40), "a,{date(15)},{date(15)},1000,,40,,\n"])
  expect found.trends.map(trend => trend.points.size) == [16, 1]
}

test "the line doesn't jump when a pollster that the limit relied on drops out" {
  points = red(weekly("a", 20, _ => 40) + weekly("b", 20, _ => 40) + [row("c", 60, 46)])
  for day in 1..points.size {
    expect points[day].percent.is_near(points[day - 1].percent, 0.25)
  }
}

test "the line holds still when a pollster with a lean starts and stops" {
  tracker = List.filled_by(100, day => row("c", 100 + day, 46, sample: 3000, length: 3))
  points = red(weekly("a", 43, _ => 40) + weekly("b", 43, _ => 40) + tracker)

  // Uncorrected, the line would rise by 40% of the 6 points.
  for point in points { expect point.percent.is_near(points[0].percent, 0.15) }
}

test "a flood of polls moves the line by no more than the limit's share of their lean" {
  limit = each(25, 40)
  weeks = each(1, 3, 30)
  others = ["b", "c", "d"].flat_map(name => weekly(name, weeks, _ => 40))
  flood = List.filled_by(7 * weeks, day => row("a", day, 50, sample: 20_000))
  for point in red(others + flood, limit) { expect point.percent <= 40 + F64(limit) / 10 + 0.01 }
}

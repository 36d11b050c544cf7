// Draws the trends and their bands.
import markup
import ./axes { Plot }
import ./colors { Color }
import ./drawing { px }
import ./trend { Point, Trend }

// Splits the points where days are missing, and leaves out those that are too close to see.
fn stretches(points: [Point], plot: Plot) -> List<List<Point>> {
  var found = List<List<Point>>()
  for i, point in points {
    if i == 0 or points[i - 1].day + 1 < point.day {
      found.push([point])
      continue
    }

    edit stretch = found[found.size - 1]
    is_last = i + 1 == points.size or point.day + 1 < points[i + 1].day
    if is_last or plot.x(point.day) - plot.x(stretch[stretch.size - 1].day) >= 1 {
      stretch.push(point)
    }
  }

  found
}

fn corner(plot: Plot, day: Int, percent: F64) -> Text { "{px(plot.x(day))},{px(plot.y(percent))}" }

pub fn band(trend: Trend, color: Color, plot: Plot) -> Html {
  var parts = List<Html>()
  for stretch in stretches(trend.points_from(plot.first_day), plot) {
    upper = stretch.map(point => corner(plot, point.day, point.high()))
    lower = stretch.reversed().map(point => corner(plot, point.day, point.low()))
    points = (upper + lower).join(" ")

    // A lone day's band has no width but its outline.
    outline = if stretch.size > 1 { 1.0 } else { plot.fit_width(stretch[0].day, 14) }
    parts.push("""
      <polygon class='band' fill='{color}' stroke='{color}' stroke-width='{outline}'
        points='{points}'/>\n
      """)
  }

  Html.join(parts)
}

// The height of the bridge on this day, if the day is in a gap in the line.
pub fn bridge_height(trend: Trend, day: Int) -> F64? {
  before = try trend.points.last_where(point => point.day <= day)
  after = try trend.points.first_where(point => point.day >= day)
  if before.day == after.day { return none }

  along = F64(day - before.day) / F64(after.day - before.day)
  before.percent + along * (after.percent - before.percent)
}

// A dotted stroke bridges each gap, so that the eye can follow the party across it.
pub fn line(trend: Trend, color: Color, plot: Plot) -> Html {
  var parts = List<Html>()
  var previous_end =
    bridge_height(trend, plot.first_day).map(percent => corner(plot, plot.first_day, percent))
  for stretch in stretches(trend.points_from(plot.first_day), plot) {
    corners = stretch.map(point => corner(plot, point.day, point.percent))
    if previous_end is some(from) {
      parts.push("<polyline class='gap' stroke='{color}' points='{from} {corners[0]}'/>\n")
    }

    // A lone day is given twice, since a line needs two ends to be drawn at all.
    points = if corners is [only] { "{only} {only}" } else { corners.join(" ") }
    parts.push("<polyline class='trend' stroke='{color}' points='{points}'/>\n")
    previous_end = corners.last()
  }

  Html.join(parts)
}

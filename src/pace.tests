// Checks the charts that are drawn without --window, as the pace of polling changes.
import time { Date }
import ./archive
import ./chart { Chart }
import ./latest
import ./samples { header }
import ./trend { Point }
import ./viewer { texts }
import ./weights
import ./windows { Smoothing }

fn chart_of(rows: [Text]) -> Chart {
  published = archive.read(header + rows.join(""))
  smoothing = Smoothing.fixed(weights.usual_window(published.polls), 40)
  estimates = trend.estimate(published, smoothing)
  Chart { title: "Test", published, estimates, colors: ["#c00", "#00c"], events: [] }
}

fn Chart.footnote(self) -> Text { texts(@svg(), "note").join(" ") }

fn is_unbroken(points: [Point]) -> Bool {
  points[points.size - 1].day - points[0].day == points.size - 1
}

test "four quiet years don't make a campaign's latest figures stale" {
  var dates = List<Date>()
  for year in 2022..=2025 {
    for month in 1..=12 { dates.extend([1, 16].map(day => Date { year, month, day })) }
  }

  new_year = Date { year: 2026, month: 1, day: 1 }.day_number()
  dates.append(List.filled_by(42, day => Date.from_day_number(new_year + day)))
  names = ["Acme", "Best", "Civic", "Delta", "Echo", "Fox"]
  drawn = chart_of(List.filled_by(dates.size, i => {
    figures = if i < dates.size - 28 { "38,32" } else { "33,39" }
    "{names[i % 6]},{dates[i]},{dates[i]},1500,,{figures},\n"
  }))

  expect texts(drawn.svg(), "verdict")[0].starts_with("Blue leads Red")
  expect drawn.footnote().contains("within 14 days")

  october = Date { year: 2025, month: 10, day: 1 }.day_number()
  for party, (before, after) in [(38.0, 33.0), (32.0, 39.0)] {
    points = drawn.estimates.trends[party].points
    expect is_unbroken(points)
    expect points.all(point => point.day >= october or point.percent.is_near(before, 0.5))
    expect latest.last_point(drawn.estimates, party).percent.is_near(after, 0.5)
  }
}

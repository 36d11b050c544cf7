// Checks the charts that are drawn without --window, as the pace of polling changes.
import time { Date }
import ./archive
import ./chart { Chart }
import ./events { Event }
import ./helpers/samples { date, header, row, row_with }
import ./report { Report }
import ./timeline { Period, Timeline }
import ./trend { Point }
import ./helpers/viewer { texts }
import ./windows { Smoothing }

fn chart_of(rows: [Text], news: [Event] = []) -> Chart {
  published = archive.read(header + rows.join(""))
  estimates = trend.estimate(published, Smoothing.choose(none, published.polls, 40))
  Chart {
    title: "Test",
    published,
    report: Report { estimates },
    colors: ["#c00", "#00c", "#070"],
    timeline: Timeline(published.polls, estimates.smoothing, news, Period {}),
  }
}

fn Chart.footnote(self) -> Text { texts(@svg(), "note").join(" ") }

fn is_unbroken(points: [Point]) -> Bool {
  points[points.size - 1].day - points[0].day == points.size - 1
}

test "four quiet years don't make a campaign's latest figures stale" {
  var dates = List<Date>()
  for year in 2022..=2025 {
    for month in 1..=12 { dates.extend([1, 16].map(day => Date { year, month, day })) }
  }

  new_year = Date { year: 2026, month: 1, day: 1 }.day_number()
  dates.append(List.filled_by(42, day => Date.from_day_number(new_year + day)))
  names = ["Acme", "Best", "Civic", "Delta", "Echo", "Fox"]
  drawn = chart_of(List.filled_by(dates.size, i => {
    figures = if i < dates.size - 28 { "38,32" } else { "33,39" }
    "{names[i % 6]},{dates[i]},{dates[i]},1500,,{figures},\n"
  }))

  expect texts(drawn.svg(), "verdict")[0].starts_with("Blue leads Red")
  expect drawn.footnote().contains("within 14 days")

  october = Date { year: 2025, month: 10, day: 1 }.day_number()
  for party, (before, after) in [(38.0, 33.0), (32.0, 39.0)] {
    points = drawn.report.estimates.trends[party].points
    expect is_unbroken(points)
    expect points.all(point => point.day >= october or point.percent.is_near(before, 0.5))
    expect drawn.report.estimates.last_point(party).percent.is_near(after, 0.5)
  }
}

// The days from one poll to the next, in quiet times.
type Gap = Int where 1 <= it <= 180
type Gaps = List<Gap> where it.size <= 100
type CampaignDays = Int where 28 <= it <= 120

// Six pollsters take turns. `red` gives Red's figure for a day.
fn polls_on(days: [Int], red: fn(Int) -> F64) -> List<Text> {
  List.filled_by(days.size, i => row("p{i % 6}", days[i], red(days[i]), sample: 1500))
}

// The days of polls that come at these gaps, from day 0 on.
fn days_at(gaps: [Int]) -> List<Int> { List.filled_by(gaps.size + 1, i => gaps[..i].sum()) }

fn daily(days: Int) -> List<Int> { List.filled(days - 1, 1) }

test "whatever came before, four weeks of daily polls decide the latest figures" (
  quiet: Gaps,
  campaign: CampaignDays,
) {
  days = days_at(quiet.map(gap => Int(gap)) + daily(campaign))
  swing = days[days.size - 28]
  drawn = chart_of(polls_on(days, day => if day < swing { 43.0 } else { 37 }))
  expect drawn.footnote().contains("within 14 days")
  expect drawn.report.estimates.last_point(0).percent.is_near(37, 0.5)
}

test "a campaign doesn't break the line of the quiet times around it, however irregular" (
  before: Gaps,
  campaign: CampaignDays,
  after: Gaps,
) {
  days = days_at(before.map(gap => Int(gap)) + daily(campaign) + after.map(gap => Int(gap)))
  expect is_unbroken(chart_of(polls_on(days, _ => 40)).report.estimates.trends[0].points)
}

test "the window widens for polls that are far apart" {
  for (gap, window) in [(0, 14), (3, 14), (7, 28), (30, 90), (365, 90)] {
    drawn = chart_of(List.filled_by(5, i => row("a", i * gap, 40)))
    expect drawn.footnote().contains("within {window} days")
  }
}

type Pace = Int where 1 <= it <= 400
type Polls = Int where 5 <= it <= 40

test "polls at one pace have a window of four gaps, from 14 to 90 days" (gap: Pace, polls: Polls) {
  drawn = chart_of(polls_on(days_at(List.filled(polls - 1, Int(gap))), _ => 40))
  expected = (4 * gap).clamp(14, 90)
  expect drawn.footnote().contains("within {expected} days")
  for point in drawn.report.estimates.trends[0].points {
    expect expected
      <= drawn.report.estimates.smoothing.on(point.day).window
      <= min(expected + 2, 90)
  }
}

test "the window is 14 to 90 days, moves by at most one a day, and is 14 at a campaign's end" (
  before: List<Pace>,
  campaign: CampaignDays,
  after: List<Pace>,
) {
  until_end = before.map(gap => Int(gap)) + daily(campaign)
  days = days_at(until_end + after.map(gap => Int(gap)))
  polls = archive.read(header + polls_on(days, _ => 40).join("")).polls
  smoothing = Smoothing.choose(none, polls, 40)
  windows = List.filled_by(days[days.size - 1] + 1, day => {
    Int(smoothing.on(date(day).day_number()).window)
  })

  expect windows.all(window => 14 <= window <= 90) and windows[until_end.sum()] == 14
  for day in 1..windows.size { expect (windows[day] - windows[day - 1]).abs() <= 1 }
}

test "the line doesn't start to follow a campaign's swing early and then turn back" {
  days = days_at(List.filled(40, each(7, 15, 30)) + daily(90))
  swing = days[40] + each(14, 28, 45)
  points = chart_of(polls_on(days, day => if day < swing {
    43.0
  } else {
    37
  })).report.estimates.trends[0].points

  for i in 1..points.size { expect points[i].percent <= points[i - 1].percent + 0.02 }
}

// Monthly polls have a window of 90 days, and daily ones of 14.
test "an event goes by the window at its end of the chart" {
  news = [-91, -90, 927 + 14, 927 + 15].map(day => Event { date: date(day), label: "Vote" })
  drawn = chart_of(polls_on(days_at(List.filled(30, 30) + daily(28)), _ => 40), news)
  expect drawn.timeline.marked == news[1..3] and drawn.timeline.too_far == [news[0], news[3]]
}

test "whether a party has a recent poll goes by the latest window" {
  (gaps, window) =
    each((List.filled(30, 30) + daily(28), 14), (daily(28) + List.filled(30, 30), 90))
  age = window + each(0, 1)
  green = row_with("g", 927 - age, ",,10")
  drawn = chart_of(polls_on(days_at(gaps), _ => 40) + [green])
  expect drawn.report.estimates.is_in_race(2) == (age == window)
}

// Puts the page together, from top to bottom.
import markup
import time { Date }
import ./archive { Archive }
import ./axes { PercentAxis, Plot, date_axis_height }
import ./colors { Color }
import ./dots
import ./drawing { Section, long_date, page_margin, page_width, paragraph, px }
import ./events { Event }
import ./footnote
import ./headline
import ./labels { label_height }
import ./lines
import ./panel { Panel }
import ./polls { Poll }
import ./report { Report }
import ./trend

const style: Html = embed "style.html"
const plot_left = 64.0
const min_plot_height = 460.0

// The events are in order of their dates. `from` hides what's before it, and has to leave a poll.
pub data Chart {
  title: Text,
  published: Archive,
  report: Report,
  colors: List<Color>,
  events: List<Event>,
  from: Date? = none,
}

fn fieldwork(of_polls: [Poll]) -> (Date, Date) {
  first = of_polls.map(poll => poll.start).min() else panic("there's a poll")
  last = of_polls.map(poll => poll.end).max() else panic("there's a poll")
  (first, last)
}

// The plot stretches to take in an event that's within the window of the polls, but no further.
pub fn Chart.has_room_for(self, event: Event) -> Bool {
  (first, last) = fieldwork(@published.polls)
  earliest = first.day_number() - @report.estimates.smoothing.on(first.day_number()).window
  furthest = last.day_number() + @report.estimates.smoothing.on(last.day_number()).window
  earliest <= event.date.day_number() <= furthest
}

// The events that are too far from the polls to be marked, other than those that `from` hides.
pub fn Chart.unmarked_events(self) -> List<Event> {
  @events.filter(event => event.date >= (@from else event.date) and not @has_room_for(event))
}

// The plot's first and last days. Nothing that's before the first is shown.
fn Chart.span(self) -> (Int, Int) {
  (first, last) = fieldwork(@published.polls)
  dates = @events.filter(event => @has_room_for(event)).map(event => event.date)
  start = min(first, dates.first() else first)
  (max(start, @from else start).day_number(), max(last, dates.last() else last).day_number())
}

fn Chart.percent_axis(self, dotted: [Poll], first_day: Int) -> PercentAxis {
  var shown = dotted.flat_map(poll => poll.findings.map(finding => F64(finding.figure)))
  for trend in @report.estimates.trends {
    for point in trend.points_from(first_day) { shown.extend([point.low(), point.high()]) }
    if lines.bridge_height(trend, first_day) is some(percent) { shown.push(percent) }
  }

  least = shown.min() else panic("there's a figure")
  most = shown.max() else panic("there's a figure")

  // Half a point of padding keeps the dots off the edges.
  PercentAxis.covering(
    (least - 0.5).floor().to_int_clamped(0, 100),
    (most + 0.5).ceil().to_int_clamped(0, 100),
  )
}

fn Chart.sources(self, dotted: [Poll]) -> Text {
  (first, last) = fieldwork(dotted)
  count = dotted.size.with_noun("poll", "polls")
  pollsters = Set.of(dotted.map(poll => poll.pollster)).size.with_noun("pollster", "pollsters")
  shown = "{count} from {pollsters}, {long_date(first)} to {long_date(last)}."

  earlier = @published.polls.size - dotted.size
  if earlier == 0 { return shown }
  "{shown} {earlier.with_noun("earlier poll also counts", "earlier polls also count")}."
}

// The plot, with the events above it, the labels beside it and the dates below it.
fn Chart.plot(self, dotted: [Poll], first_day: Int, last_day: Int, top: F64) -> Section {
  shown = @events.filter(event => event.date.day_number() >= first_day and @has_room_for(event))
  end_labels = labels.for_parties(@report, first_day)
  var plot = Plot {
    left: plot_left,
    right: page_width - page_margin / 2 - labels.width(end_labels),
    top,
    bottom: top,
    first_day,
    last_day,
    percents: @percent_axis(dotted, first_day),
  }

  flags = events.arrange(shown, plot)
  plot.top = (top + events.height(flags)).round()
  plot.bottom = plot.top + max(min_plot_height, F64(end_labels.size * label_height))

  is_cut = @from?.day_number() == first_day
  var parts: List<Html> = [plot.grid(), events.draw(flags, plot)]
  for party, trend in @report.estimates.trends {
    parts.push(lines.band(trend, @colors[party], plot, is_cut))
  }

  parts.push(dots.draw(dotted, @published, @colors, plot))
  for party, trend in @report.estimates.trends {
    parts.push(lines.line(trend, @colors[party], plot))
  }

  parts.push(labels.draw(end_labels, @colors, plot))
  Section { svg: Html.join(parts), bottom: plot.bottom + date_axis_height }
}

pub fn Chart.svg(self) -> Text {
  (first_day, last_day) = @span()
  dotted = @published.polls.filter(poll => poll.day() >= first_day)

  title = paragraph(@title, :title, page_margin - 6)
  verdict = paragraph(headline.of(@report), :verdict, title.bottom)
  sources = paragraph(@sources(dotted), :note, verdict.bottom + 2)
  plot = @plot(dotted, first_day, last_day, sources.bottom + 20)
  leans = Panel {
    published: @published,
    estimates: @report.estimates,
    colors: @colors,
    first_day,
  }.draw(plot.bottom + 14)

  small_print = paragraph(footnote.of(@report), :note, leans.bottom + 20)

  parts: List<Html> = [title.svg, verdict.svg, sources.svg, plot.svg, leans.svg, small_print.svg]
  height = px((small_print.bottom + page_margin - 6).ceil())
  page: Html = """
    <svg xmlns="http://www.w3.org/2000/svg" class="poll-chart" role="img"
      width="{page_width}" height="{height}" viewBox="0 0 {page_width} {height}">
    <title>{@title}</title>
    {style}<rect width="100%" height="100%" fill="#fff"/>
    {parts}</svg>\n
    """
  page.xml()
}

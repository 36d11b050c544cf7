// Puts the page together, from top to bottom.
import markup
import ./archive { Archive }
import ./axes { PercentAxis, Plot, date_axis_height }
import ./colors { Color }
import ./dots
import ./drawing { Section, page_margin, page_width, paragraph, px }
import ./events
import ./footnote
import ./headline
import ./labels { label_height }
import ./lines
import ./panel { Panel }
import ./polls { Poll }
import ./report { Report }
import ./timeline { Timeline }

const style: Html = embed "style.html"
const plot_left = 64.0
const min_plot_height = 460.0

pub data Chart {
  title: Text,
  published: Archive,
  report: Report,
  colors: List<Color>,
  timeline: Timeline,
}

fn Chart.percent_axis(self, dotted: [Poll]) -> PercentAxis {
  first_day = @timeline.first_day
  var shown = dotted.flat_map(poll => poll.findings.map(finding => F64(finding.figure)))
  for trend in @report.estimates.trends {
    for point in trend.points_from(first_day) { shown.extend([point.low(), point.high()]) }
    if lines.bridge_height(trend, first_day) is some(percent) { shown.push(percent) }
  }

  least = shown.min() else panic("there's a figure")
  most = shown.max() else panic("there's a figure")

  // Half a point of padding keeps the dots off the edges.
  PercentAxis.covering(
    (least - 0.5).floor().to_int_clamped(0, 100),
    (most + 0.5).ceil().to_int_clamped(0, 100),
  )
}

// The plot, with the events above it, the labels beside it and the dates below it.
fn Chart.plot(self, dotted: [Poll], top: F64) -> Section {
  Timeline { first_day, last_day, is_cut, marked, .. } = @timeline
  end_labels = labels.for_parties(@report, first_day)
  var plot = Plot {
    left: plot_left,
    right: page_width - page_margin / 2 - labels.width(end_labels),
    top,
    bottom: top,
    first_day,
    last_day,
    is_cut,
    percents: @percent_axis(dotted),
  }

  flags = events.arrange(marked, plot)
  plot.top = (top + events.height(flags)).round()
  plot.bottom = plot.top + max(min_plot_height, F64(end_labels.size * label_height))

  var parts: List<Html> = [plot.grid(), events.draw(flags, plot)]
  for party, trend in @report.estimates.trends {
    parts.push(lines.band(trend, @colors[party], plot))
  }

  parts.push(dots.draw(dotted, @published, @colors, plot))
  for party, trend in @report.estimates.trends {
    parts.push(lines.line(trend, @colors[party], plot))
  }

  parts.push(labels.draw(end_labels, @colors, plot))
  Section { svg: Html.join(parts), bottom: plot.bottom + date_axis_height }
}

pub fn Chart.svg(self) -> Text {
  first_day = @timeline.first_day
  dotted = @published.polls.filter(poll => poll.day() >= first_day)

  title = paragraph(@title, :title, page_margin - 6)
  verdict = paragraph(headline.of(@report), :verdict, title.bottom)
  sources = paragraph(headline.sources(dotted, @published.polls), :note, verdict.bottom + 2)
  plot = @plot(dotted, sources.bottom + 20)
  panel = Panel { published: @published, estimates: @report.estimates, colors: @colors, first_day }
  leans = panel.draw(plot.bottom + 14)
  small_print = paragraph(footnote.of(@report), :note, leans.bottom + 20)

  parts: List<Html> = [title.svg, verdict.svg, sources.svg, plot.svg, leans.svg, small_print.svg]
  height = px((small_print.bottom + page_margin - 6).ceil())
  page: Html = """
    <svg xmlns="http://www.w3.org/2000/svg" class="poll-chart" role="img"
      width="{page_width}" height="{height}" viewBox="0 0 {page_width} {height}">
    <title>{@title}</title>
    {style}<rect width="100%" height="100%" fill="#fff"/>
    {parts}</svg>\n
    """
  page.xml()
}

// Draws a chart for the tests, and reads the finished SVG as a viewer would.
import time { Date }
import ../archive
import ../changes { Changes }
import ../chart { Chart }
import ../colors
import ../events { Event }
import ../report { Report }
import ../timeline { Period, Timeline }
import ../trend
import ../windows { Smoothing }

pub fn draw(
  polls: Str,
  news: [Event] = [],
  color_requests: [Text] = [],
  title: Str = "Test",
  changes: Changes? = none,
) -> Text {
  published = archive.read(polls)
  estimates = trend.estimate(published, Smoothing.fixed(14, 40))
  palette = colors.choose(published.parties, color_requests)
  report = Report { estimates, changes }
  timeline = Timeline(published.polls, estimates.smoothing, news.sorted(), Period {})
  Chart { title, published, report, colors: palette, timeline }.svg()
}

// Returns what's between each `start` and the `end` after it.
pub fn all_between(svg: Str, start: Str, end: Str) -> List<Text> {
  svg.split_text(start).list()[1..].map(rest => Text(rest.cut_text(end).0))
}

pub fn attribute(element: Str, name: Str) -> Text? {
  tag = element.replace("'", "\"")
  try all_between(tag, " {name}=\"", "\"").first()
}

pub fn number(element: Str, name: Str) -> F64 {
  attribute(element, name)?.to_float() else panic("it's a number")
}

// Returns the contents of each text element whose class starts with `class`.
pub fn texts(svg: Str, class: Str) -> List<Text> {
  all_between(svg, "<text class=\"{class}", "</text>").map(text => Text(text.cut('>').1 else ""))
}

// The headline may be set on several lines.
pub fn headline_in(svg: Str) -> Text { texts(svg, "verdict").join(" ") }

pub fn without_tags(label: Str) -> Text {
  label.split('<').map(piece => Text(piece.cut('>').1 else piece)).join("")
}

// Reads a height against the labels on the grid.
pub fn percent_at(svg: Str, y: F64) -> F64 {
  marks = all_between(svg, `<text class="percent"`, "%<").map(label => {
    (number(label, "y"), label.cut('>').1?.to_float() else panic("it's a number"))
  })

  ((low_y, low), (high_y, high)) = (marks[0], marks[marks.size - 1])
  low + (high - low) * (y - low_y) / (high_y - low_y)
}

// Reads the positions of a polyline's or a polygon's corners.
pub fn corners(shape: Str) -> List<(F64, F64)> {
  all_between(shape, "points='", "'")[0].words().map(corner => {
    [x, y] = corner.split(',').filter_map(it => it.to_float()) else panic("it has two numbers")
    (x, y)
  })
}

pub fn percents_along(svg: Str, shape: Str) -> List<F64> {
  corners(shape).map(((_, y)) => percent_at(svg, y))
}

const months: List<Text> = [
  "Jan", "Feb", "Mar", "Apr", "May", "Jun", "Jul", "Aug", "Sep", "Oct", "Nov", "Dec",
]

// A label is like "3 Jan", or "Jan" for the first of the month.
fn labeled_date(label: Str, year: Int) -> Date {
  words = label.words().list()
  month = months.find_where(name => name == words[words.size - 1]) else panic("it has a month")
  Date { year, month: month + 1, day: words[0].to_int() else 1 }
}

// Reads a position against the dates under the plot, which have to be in one year. It returns a day
// number, which is near a whole one if `x` is on a day.
pub fn day_at(svg: Str, x: F64) -> F64 {
  [year_label] = all_between(svg, "<text class='date year'", "<") else panic("there's one year")
  year = year_label.cut('>').1?.to_int() else panic("it's a number")
  marks = all_between(svg, `<text class="date"`, "<").map(label => {
    (number(label, "x"), F64(labeled_date(label.cut('>').1 else "", year).day_number()))
  })

  ((first_x, first), (last_x, last)) = (marks[0], marks[marks.size - 1])
  days_per_pixel = if marks.size == 1 { 1.0 } else { (last - first) / (last_x - first_x) }
  first + (x - first_x) * days_per_pixel
}

pub const party_colors: Map<Text, Text> =
  Map.of_pairs([("Red", "#c00"), ("Blue", "#00c"), ("Green", "#070")])

// Draws a file that has `samples.header`, in the colors that its parties are named for.
pub fn draw_in_color(polls: Str) -> Text {
  draw(
    polls,
    color_requests: archive.read(polls).parties.map(name => "{name}={party_colors[name]}"),
  )
}

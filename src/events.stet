// Reads news events, and marks them on the plot.
import markup
import time { Date }
import ./axes { Plot }
import ./direction { isolated }
import ./drawing { fit, long_date, page_margin, page_width, px, text_width }
import ./layout { Span }
import ./sheet

pub data Event { date: Date, label: Text }

pub Event is Ordered

// Returns each event once, with the earliest first.
pub fn read(text: Str) -> List<Event> {
  table = sheet.read(text)
  (date, label) = (table.column("date"), table.column("label"))

  var found = List<Event>()
  for row in table.rows {
    if row.cells[label].is_empty() { fail row.mistake("the label is missing") }
    found.push(Event { date: row.date(date), label: row.cells[label] })
  }

  found.sort()
  found.dedup()
  found
}

const font_size = 12.0
const lane_height = 19.0
const max_label_width = 440.0
const padding = 5.0

// An event's label, which flies from a pole at its date. It flies to the left if the page ends too
// soon on the right. Lane 0 is nearest to the plot.
pub data Flag { event: Event, text: Text, x: F64, width: F64, flies_left: Bool, lane: Size = 0 }

fn Flag.left(self) -> F64 {
  if @flies_left { @x - @width } else { @x }
}

fn Flag.span(self) -> Span {
  Span {
    left: (@left() - 2).floor().to_int() else panic("it's on the page"),
    right: (@left() + @width + 2).ceil().to_int() else panic("it's on the page"),
  }
}

// This uses only the plot's width, so its top can depend on the result.
pub fn arrange(events: [Event], plot: Plot) -> List<Flag> {
  var flags = events.map(event => {
    text = fit(isolated(event.label), font_size, max_label_width)
    (x, width) = (plot.x(event.date.day_number()), text_width(text, font_size) + padding)
    Flag { event, text, x, width, flies_left: x + width > page_width - page_margin / 2 }
  })

  // Each flag comes after those whose poles it would cover, so that it flies above them.
  flags.sort_by(flag => (flag.flies_left, if flag.flies_left { flag.x } else { -flag.x }))
  for i, lane in layout.stack(flags.map(flag => flag.span())) { flags[i].lane = lane }
  flags
}

// The room that the flags need above the plot.
pub fn height(flags: [Flag]) -> F64 {
  if flags.map(flag => flag.lane).max() is some(top) { F64(top + 1) * lane_height } else { 0 }
}

// All of the poles are drawn first, so that none strikes through a label.
pub fn draw(flags: [Flag], plot: Plot) -> Html {
  var poles = List<Html>(), labels = List<Html>()
  for flag in flags {
    (x, top) = (px(flag.x), px(plot.top - 4 - F64(flag.lane + 1) * lane_height))
    poles.push("<line class='pole' x1='{x}' y1='{top}' x2='{x}' y2='{px(plot.bottom)}'/>\n")

    (anchor, inset) = if flag.flies_left { ("end", -padding) } else { ("start", padding) }
    tip: Html = "<title>{long_date(flag.event.date)}: {isolated(flag.event.label)}</title>"
    labels.push("""
      <g class="event">{tip}
      <rect x="{px(flag.left())}" y="{top}" width="{px(flag.width)}" height="16" fill="#fff"/>
      <line x1="{x}" y1="{top}" x2="{x}" y2="{px(top + 16)}"/>
      <text x="{px(x + inset)}" y="{px(top + 12)}" font-size="{font_size}"
        text-anchor="{anchor}">{flag.text}</text></g>\n
      """)
  }

  "{poles}{labels}"
}

test "events are sorted, and a repeat is dropped" {
  found = read("Label,Date\nBudget,2027-03-01\nDebate,2027-01-05\nBudget,2027-03-01\n")
  expect found.map(event => "{event.date} {event.label}")
    == ["2027-01-05 Debate", "2027-03-01 Budget"]
}

expect read("date,label\n").is_empty()
expect read("date,label\n2027-01-01,\n") fails sheet.Mistake { line: 2, .. }

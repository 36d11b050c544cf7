// Labels the ends of the lines with the latest figures.
import markup
import time { Date }
import ./axes { Plot }
import ./changes { Change }
import ./colors { Color, ink }
import ./drawing { fit, long_date, px, signed, text_width }
import ./layout
import ./report { Report }
import ./standings { Precision }
import ./trend { Point }

pub const label_height = 20
const font_size = 14.0
const detail_size = 12.0
const max_name_width = 190.0
const connector_width = 20.0

// `detail` is the margin, or for a line that stops early, the date on which it does.
pub data Label {
  party: Size,
  end: Point,
  is_in_race: Bool,
  heading: Text,
  detail: Text,
  change: Change?,
  precision: Precision,
}

fn Label.change_text(self) -> Text {
  known = @change else return ""
  " ({signed(F64(known.points), @precision.places)})"
}

// Returns a label for each party whose line is on the plot, with the highest first.
pub fn for_parties(report: Report, first_day: Int) -> List<Label> {
  Report { estimates, precision, .. } = report
  standings.shown(estimates, first_day).map(standing => {
    end = estimates.last_point(standing.party)
    is_in_race = estimates.is_in_race(standing.party)
    printed = standing.printed(precision)
    name = fit(report.name_of(standing.party), font_size, max_name_width)
    Label {
      party: standing.party,
      end,
      is_in_race,
      heading: "{precision.text(printed.percent)}% {name}",
      detail: if is_in_race {
        "±{precision.text(printed.margin)}"
      } else {
        "on {long_date(Date.from_day_number(end.day))}"
      },
      change: report.change_of(standing.party),
      precision,
    }
  })
}

fn Label.width(self) -> F64 {
  text_width(@heading, font_size) + text_width(" {@detail}{@change_text()}", detail_size)
}

// The room that the labels need to the right of the plot.
pub fn width(labels: [Label]) -> F64 {
  widest = labels.map(label => label.width()).max() else panic("there's a party")
  connector_width + 4 + widest
}

fn pixel(y: F64) -> Int { y.round().to_int() else panic("it's on the page") }

// A move is bold and in the party's color, like the heading. Any other change is like the margin.
fn Label.draw_change(self) -> Html {
  known = @change else return ""
  (class, weight) = if known.is_move { ("moved", "bold") } else { ("detail", "normal") }
  "<tspan class='{class}' font-size='{detail_size}' font-weight='{weight}'>{@change_text()}</tspan>"
}

pub fn draw(labels: [Label], party_colors: [Color], plot: Plot) -> Html {
  wanted = labels.map(label => pixel(plot.y(label.end.percent)))
  half = label_height / 2
  rows = layout.spread(wanted, label_height, pixel(plot.top) + half, pixel(plot.bottom) - half)

  var parts = List<Html>()
  for i, label in labels {
    color = party_colors[label.party]
    if label.is_in_race {
      y = px(plot.y(label.end.percent))
      (start, elbow) = (px(plot.x(label.end.day)), px(plot.right + 4))
      finish = px(plot.right + connector_width)
      points = "{start},{y} {elbow},{y} {px(finish - 3)},{rows[i]} {finish},{rows[i]}"
      parts.push("<polyline class='connector' stroke='{color}' points='{points}'/>\n")
    }

    detail: Html = "<tspan class='detail' font-size='{detail_size}'> {label.detail}</tspan>"
    change = label.draw_change()
    parts.push("""
      <text class="latest" x="{px(plot.right + connector_width + 4)}" y="{rows[i]}" dy="5"
        font-size="{font_size}" fill="{ink(color)}">{label.heading}{detail}{change}</text>\n
      """)
  }

  Html.join(parts)
}

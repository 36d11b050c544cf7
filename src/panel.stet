// The table of how each pollster differs from the rest.
import markup
import ./archive { Archive }
import ./colors { Color, ink }
import ./direction { isolated }
import ./drawing { Section, fit, page_margin, page_width, paragraph, px, signed, text_width }
import ./readings { House }
import ./standings
import ./trend { Estimates, Habit }

const font_size = 13.0
const row_height = 24.0
const name_width = 200.0
const polls_right = 268.0
const weight_left = 286.0
const weight_bar_width = 56.0
const parties_left = 392.0
const max_columns = 5
const figure_width = 40.0

// `first_day` is the plot's.
pub data Panel {
  published: read Archive,
  estimates: read Estimates,
  colors: [Color],
  first_day: Int,
}

// A house is named by its method too if its pollster has several. It's the pollster's name that's
// shortened, so that its rows can still be told apart.
fn Panel.house_name(self, house: House, room: F64) -> Text {
  pollster = isolated(@published.pollster_name(house.pollster))
  if @estimates.houses.count(other => other.pollster == house.pollster) == 1 {
    return fit(pollster, font_size, room)
  }

  method = if house.method.is_empty() {
    "no method"
  } else {
    isolated(@published.method_name(house.method))
  }

  suffix = " ({fit(method, font_size, room / 2)})"
  "{fit(pollster, font_size, room - text_width(suffix, font_size))}{suffix}"
}

// The points from the middle of a cell to its edge. It's the same for all, so they can be compared.
fn Panel.scale(self) -> F64 {
  var scale = 1.0
  for trend in @estimates.trends {
    for house in trend.houses {
      if house.habit is some(habit) { scale = max(scale, habit.points.abs() + habit.margin) }
    }
  }

  scale
}

// A party's column, in which zero is at `middle` and a point is `unit` pixels wide.
data Column { party: Size, middle: F64, right: F64, unit: F64 }

fn Column.x(self, points: F64) -> F64 { px(@middle + points * @unit) }

fn Column.cell(self, habit: Habit?, color: Color, y: F64) -> Html {
  (right, baseline) = (px(@right), px(y + 4.5))
  Habit { points, margin } =
    habit else return "<text class='lean unclear' x='{right}' y='{baseline}'>–</text>\n"

  clarity = if points.abs() > margin { "clear" } else { "unclear" }
  """
    <rect class="{clarity}" x="{@x(min(points, 0))}" y="{px(y - 6)}"
      width="{px(points.abs() * @unit)}" height="12" fill="{color}"/>
    <line class="whisker" x1="{@x(points - margin)}" y1="{y}" x2="{@x(points + margin)}" y2="{y}"/>
    <text class="lean {clarity}" x="{right}" y="{baseline}">{signed(points)}</text>\n
    """
}

// `house` is a position in the list of houses, and `share` is its weight now.
data Row { house: Size, share: F64 }

// A house has a row if it has a dot or any weight now. Parties may be polled by different
// pollsters, so the weights shown are the top party's.
fn Panel.rows(self) -> List<Row> {
  top_party = standings.in_race(@estimates)[0].party
  var rows = List<Row>()
  for at, house in @estimates.houses {
    share = @estimates.trends[top_party].houses[at].latest_share
    has_dot = @published.polls.any(poll => house.published(poll) and poll.day() >= @first_day)
    if has_dot or share > 0 { rows.push(Row { house: at, share }) }
  }

  rows.sorted_by(row => @published.listing_key(@estimates.houses[row.house].pollster))
}

fn weight(share: F64, y: F64) -> Html {
  percent = if 0 < share < 0.005 { "<1" } else { (share * 100).to_fixed(0) }
  """
    <text class="weight" x="{weight_left + 32}" y="{px(y + 4.5)}">{percent}%</text>
    <rect class="weight" x="{weight_left + 38}" y="{px(y - 4)}"
      width="{px(share * weight_bar_width)}" height="8"/>\n
    """
}

fn Panel.table(self, rows: [Row], parties: [Size], cell_width: F64, top: F64) -> Section {
  bars_width = cell_width - figure_width - 14
  unit = bars_width / 2 / @scale()
  columns = List.filled_by(parties.size, i => {
    left = parties_left + F64(i) * cell_width + 8
    right = left + bars_width + figure_width
    Column { party: parties[i], middle: left + bars_width / 2, right, unit }
  })

  (heading_y, rows_top) = (px(top + 16), px(top + row_height))
  bottom = px(rows_top + F64(rows.size) * row_height)
  var parts: List<Html> = []
  parts.push("""
    <text class="heading" x="{page_margin}" y="{heading_y}">Pollster</text>
    <text class="heading count" x="{polls_right}" y="{heading_y}">Polls</text>
    <text class="heading" x="{weight_left}" y="{heading_y}">Weight now</text>\n
    """)

  for column in columns {
    name = fit(isolated(@published.parties[column.party]), font_size, cell_width - 10)
    (zero, edge) = (column.x(0), px(column.middle - bars_width / 2 - 8))

    // A name sits over its zero line, unless that would take it out of its column.
    x = px(max(zero - text_width(name, font_size) * 0.45, zero - bars_width / 2))
    parts.push("""
      <text class="party" x="{x}" y="{heading_y}" fill="{ink(@colors[column.party])}">{name}</text>
      <line class="grid" x1="{edge}" y1="{px(top)}" x2="{edge}" y2="{bottom}"/>
      <line class="axis" x1="{zero}" y1="{rows_top}" x2="{zero}" y2="{bottom}"/>\n
      """)
  }

  for at, row in rows {
    house = @estimates.houses[row.house]
    y = px(rows_top + (F64(at) + 0.5) * row_height)
    (rule, baseline) = (px(y - row_height / 2), px(y + 4.5))
    polls = @published.polls.count(poll => house.published(poll)).with_commas()
    room = min(name_width, polls_right - text_width(polls, font_size) - page_margin)
    parts.push("""
      <line class="grid" x1="{page_margin}" y1="{rule}" x2="{page_width - page_margin}" y2="{rule}"/>
      <text class="house" x="{page_margin}" y="{baseline}">{@house_name(house, room)}</text>
      <text class="count" x="{polls_right}" y="{baseline}">{polls}</text>\n
      """)
    parts.push(weight(row.share, y))
    for column in columns {
      habit = @estimates.trends[column.party].houses[row.house].habit
      parts.push(column.cell(habit, @colors[column.party], y))
    }
  }

  Section { svg: "<g font-size='{font_size}'>\n{parts}</g>\n", bottom }
}

// The parties are split evenly among as many tables as they need.
pub fn Panel.draw(self, top: F64) -> Section {
  heading = paragraph("How each pollster differs from the rest", :subtitle, top)
  key = paragraph(
    "Points by which each usually runs above or below the pollsters’ consensus, with a 95% range. "
      + "A pale bar could be chance, and a dash means that there’s nothing to compare.",
    :note,
    heading.bottom,
  )

  rows = @rows()
  ranked = standings.shown(@estimates, @first_day).map(standing => standing.party)
  per_table = ranked.size.ceil_div(ranked.size.ceil_div(max_columns))
  cell_width = (page_width - page_margin + 6 - parties_left) / F64(per_table)

  var parts: List<Html> = [heading.svg, key.svg], bottom = key.bottom
  for parties in ranked.chunks(per_table) {
    section = @table(rows, parties, cell_width, bottom + 10)
    parts.push(section.svg)
    bottom = section.bottom
  }

  Section { svg: Html.join(parts), bottom }
}

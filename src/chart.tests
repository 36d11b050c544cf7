// These tests read the finished SVG, as a viewer would.
import ./events { Event }
import ./sheet
import ./helpers/samples { Day, Entries, Entry, date, file_of, header, row, row_with, weekly }
import ./helpers/viewer {
  all_between, attribute, day_at, draw, draw_in_color, number, party_colors, percent_at,
  percents_along, texts,
}

data Dot { party: Text, color: Text, day: Int, figure: F64 }

// Reads a dot's party and figure from its tooltip, and expects it to be at that height.
fn read_dot(svg: Str, circle: Str) -> Dot {
  (party, some(digits)) = all_between(circle, "<title>", "%")[0].cut(' ') else panic("it has both")
  figure = digits.to_float() else panic("it's a number")
  expect percent_at(svg, number(circle, "cy")).is_near(figure, 0.003)

  day = day_at(svg, number(circle, "cx"))
  expect day.is_near(day.round(), 0.01)
  color = attribute(circle, "fill") else panic("it has a color")
  Dot { party, color, day: day.round().to_int() else panic("it's a day"), figure }
}

test "each published figure has one dot, at its height and date and in its party's color" (
  entries: Entries,
) {
  var expected = List<Dot>()
  for entry in Set.of(entries) {
    day = date(entry.middle_day()).day_number()
    for (party, share) in [("Red", some(entry.red)), ("Blue", entry.blue), ("Green", entry.green)] {
      figure = share else continue
      expected.push(Dot { party, color: party_colors[party], day, figure: F64(figure) })
    }
  }

  svg = draw_in_color(file_of(entries))
  drawn = all_between(svg, "<circle", "</circle>").map(circle => read_dot(svg, circle))
  expect drawn.size == expected.size
  for dot in expected {
    expect drawn.count(it => it == dot) == expected.count(it => it == dot)
  }
}

test "a party's dots, line, band, label and column all have its color" {
  svg = draw_in_color(header + row("a", 0, 30))
  for (party, color, figure) in [("Red", "#c00", 30.0), ("Blue", "#00c", 50.0)] {
    for (start, paint) in [("class='trend'", "stroke"), ("class='band'", "fill")] {
      shapes = all_between(svg, start, "/>").filter(shape => attribute(shape, paint) == color)
      expect shapes.size == 1 and (percents_along(svg, shapes[0]).sum() / 2).is_near(figure, 0.01)
    }

    for start in ["<circle", `<text class="latest"`, `<text class="party"`] {
      named = all_between(svg, start, "</").filter(element => element.contains(party))
      expect named.size == 1 and attribute(named[0], "fill") == color
    }
  }
}

test "repeating and reordering rows changes no byte" (entries: Entries, repeats: List<(u8, u8)>) {
  var again = entries.reversed()
  for (source, at) in repeats {
    again.insert(Int(at) % (again.size + 1), entries[Int(source) % entries.size])
  }

  expect draw(file_of(again)) == draw(file_of(entries))
}

test "entering every poll without its method too changes no byte" (entries: Entries) {
  rows = file_of(entries).trim_prefix(header)
  bare = rows.replace("phone", "").replace("online", "")
  expect draw(header + each(bare + rows, rows + bare)) == draw(header + rows)
}

test "entering every poll again, typed another way, changes no byte" (entries: Entries) {
  first = file_of(entries)
  again = first.lines()[1..].map(line => {
    var cells = line.upper_ascii().split(',').map(cell => Text(cell))
    cells[3] = "\"{(cells[3].to_int() else panic("it's the sample")).with_commas()}\""
    for edit cell in cells[5..] {
      cell.add(if cell.is_empty() { "-" } else { "0%" })
    }

    "  {cells.join(",")} \n"
  })

  expect draw(first + again.join("")) == draw(first)
}

test "a poll that's entered without its method too gets no second dots or row" {
  (bare, rest) = (row("Acme", 0, 45), row("Acme", 0, 45, method: "online") + row("Best", 0, 40))
  expect draw(header + bare + rest) == draw(header + rest)
}

test "a dot stands at the middle of its fieldwork" {
  svg = draw("pollster,start,end,sample,Red\nAcme,2027-01-01,2027-01-05,500,40\n")
  tick = all_between(svg, `<text class="date"`, "</text>").first_where(it => it.ends_with(">3 Jan"))
  expect number(all_between(svg, "<circle", ">")[0], "cx") == number(tick else "", "x")
}

test "names can't add markup" {
  svg = draw("pollster,start,end,sample,<b>\u{1}\n<script>,2027-01-01,2027-01-01,500,40\n")
  expect not svg.contains("<b>") and not svg.contains("<script>") and not svg.contains("\u{1}")
}

test "a line is drawn at its party's average, and a long gap is bridged" {
  svg = draw(header + row("a", 0, 44) + row("a", 100, 50))
  heights = all_between(svg, "class='trend'", "/>").map(line => percents_along(svg, line))
  expect heights.map(line => line[0].round_to(2)) == [44, 50, 36, 30]
  expect svg.count("class='gap'") == 2
}

test "a lone poll's band is its sampling error and a lean that nobody can check" {
  svg = draw(header + row("a", 0, 50, sample: 1250))
  margin = 1.96 * (50.0 * 50 * (1.0 / 1250 + 1.0 / 5000 + 1.0 / 1000)).sqrt()
  edges = percents_along(svg, all_between(svg, "class='band'", "/>")[0])
  expect edges[0].is_near(50 + margin, 0.01) and edges[1].is_near(50 - margin, 0.01)
}

fn latest_labels(svg: Str) -> List<Text> { all_between(svg, `<text class="latest"`, "</text>") }

test "the labels give the latest figures, level with their lines" {
  svg = draw(header + row("a", 0, 30))
  [blue, red] = latest_labels(svg) else panic("there are two parties")
  expect blue.contains(">50.0% Blue<") and blue.contains("±4.6<") and red.contains(">30.0% Red<")
  expect percent_at(svg, number(blue, "y")).is_near(50, 0.1)
  expect svg.contains(">Blue leads Red by 20.0 points (±8.9).<")
}

test "labels of tied parties stay apart and on the plot, however many there are" {
  count = each(2, 5, 23, 24, 60)
  figure = each(0, 1, 100)
  names = List.filled_by(count, party => ",P{party}").join("")
  figures = ",{figure}".repeat(count)
  svg = draw("pollster,start,end,sample{names}\na,2027-01-01,2027-01-01,900{figures}\n")

  rows = latest_labels(svg).map(label => number(label, "y"))
  grid = all_between(svg, `<text class="percent"`, ">").map(label => number(label, "y"))
  expect rows.size == count and grid[grid.size - 1] < rows[0] and rows[count - 1] < grid[0]
  for i in 1..count { expect rows[i] - rows[i - 1] >= 18 }
}

test "an event's pole stands at its date, even just after the last poll" {
  svg = draw(header + row("a", 0, 40) + row("a", 10, 40), [Event { date: date(20), label: "Vote" }])
  dots = all_between(svg, "<circle", ">").map(dot => number(dot, "cx"))
  pole = number(all_between(svg, `<g class="event">`, "</g>")[0], "x1")
  expect pole.is_near(dots[2] + (dots[2] - dots[0]), 0.02) and pole < 1000
}

test "events' labels are all there, on the page and apart" (news: List<(Day, u8)>) {
  listed =
    news.map(((day, length)) => Event { date: date(day), label: "W".repeat(Int(length) + 1) })

  svg = draw(header + row("a", 0, 40) + row("a", 89, 40), listed)
  boxes = all_between(svg, `<g class="event">`, "</g>").map(event => {
    (number(event, "x"), number(event, "y"), number(event, "width"))
  })

  expect boxes.size == news.size
  heading_bottom = number(all_between(svg, `<text class="note"`, ">")[0], "y")
  for i, (x, y, width) in boxes {
    expect 0 < x and x + width < 1000 and y > heading_bottom
    for (other_x, other_y, other_width) in boxes[..i] {
      expect (y - other_y).abs() >= 16 or x + width < other_x or other_x + other_width < x
    }
  }
}

test "the panel gives each pollster's polls, weight and leans" {
  daily = List.filled_by(700, day => row("Daily", day, 48))
  rows = daily + weekly("Acme", 100, _ => 42) + weekly("Best", 100, _ => 42)
  svg = draw(header + rows.join(""))
  expect texts(svg, "house") == ["Acme", "Best", "Daily"]
  expect texts(svg, "count") == ["100", "100", "700"]
  expect texts(svg, "weight") == ["30%", "30%", "40%"]
  expect texts(svg, "party") == ["Red", "Blue"]
  expect texts(svg, "lean clear") == ["−2.0", "+2.0", "−2.0", "+2.0", "+4.0", "−4.0"]
}

test "the panel names methods where it has to, and shows no lean that it couldn't measure" {
  rows = [row("A", 0, 40, method: "Web"), row("A", 1, 40), row("B", 200, 40, method: "Web")]
  svg = draw(header + rows.join(""))
  expect texts(svg, "house") == ["A (no method)", "A (Web)", "B"]
  expect texts(svg, "weight") == ["0%", "0%", "100%"]
  expect svg.count(">–</text>") == 2
}

test "pollsters are listed by their names as they're shown, accents and all" {
  svg = draw(header + row("Élabe", 0, 40) + row("Ifop", 0, 41) + row("ELABE", 1, 42))
  expect texts(svg, "house") == ["Ifop", "Élabe"]
  expect all_between(svg, "<title>Red ", ",") == ["41%: Ifop", "40%: Élabe", "42%: Élabe"]
}

test "a lean is pale exactly when its range takes in zero" (entries: Entries) {
  for cell in all_between(draw(file_of(entries)), "<rect class=\"", "</text>") {
    whisker = all_between(cell, `<line class="whisker"`, "/>").first() else continue
    (from, to) = (number(whisker, "x1"), number(whisker, "x2"))

    // The bar is as long as the lean, and the whisker reaches its margin to either side.
    excess = number(cell, "width") - (to - from) / 2
    if excess.abs() > 0.02 { expect cell.starts_with("unclear") == (excess < 0) }
  }
}

test "the panel's weights are those of the top party that's still polled" {
  svg = draw(header + row("a", 0, 30) + row_with("b", 60, "30,,"))
  expect texts(svg, "party") == ["Blue", "Red"] and texts(svg, "weight") == ["0%", "100%"]
}

test "every number in the picture is finite" (entries: Entries) {
  svg = draw(file_of(entries)).lower_ascii()
  expect not svg.contains("nan") and not svg.contains("inf")
}

fn notes(svg: Str) -> Text { texts(svg, "note").join(" ") }

expect notes(draw(header + row("a", 0, 40))).contains("can lag a fast swing by about 7 days.")

test "the footnote says when there were too few pollsters to keep the limit" {
  two = header + row("a", 0, 40, sample: 9000) + row("b", 0, 40)
  expect notes(draw(two)).ends_with("Too few had for the latest figures.")
  expect notes(draw(two + row("c", 0, 40))).ends_with("enough have polled within 14 days.")
  expect notes(draw(two + row_with("c", 0, "40,,"))).ends_with("figures of Blue.")
}

test "the panel's weights keep the limit, or else the footnote says that they don't" (
  entries: Entries,
) {
  only_red = entries.map(entry => Entry { ..entry, blue: none, green: none })
  svg = draw(file_of(only_red))

  // A pollster has a row for each method, and each row is rounded to a whole percent.
  var totals = Map<Text, Int>()
  for at, weight in texts(svg, "weight") {
    pollster = Text(texts(svg, "house")[at].cut(' ').0)
    totals.get_or_insert(pollster, 0) += weight.trim_suffix("%").to_int() else 0
  }

  days = entries.map(entry => entry.middle_day())
  last_day = days.max() else panic("there's a poll")
  recent = entries.filter(entry => last_day - entry.middle_day() <= 14)
  has_enough = Set.of(recent.map(entry => entry.pollster)).size >= 3

  most = totals.values().max() else panic("there's a pollster")
  if notes(svg).contains("Too few") {
    expect not has_enough and most >= 40 - 1
  } else {
    expect most <= 40 + 1
  }
}

test "a damaged file is drawn or refused, and never crashes" (position: u8, new_byte: u8?) {
  var bytes = (header + row("a", 0, 40, length: 3) + row("b", 1, 45, method: "web")).into_bytes()
  at = Int(position) % bytes.size
  if new_byte is some(byte) { bytes[at] = byte } else { bytes.truncate(at) }
  svg = draw(bytes.utf8_lossy()) catch sheet.Mistake(_) { return }
  expect svg.ends_with("</svg>\n")
}

// Checks the headline as a reader could, from nothing but the labels beside the lines.
import ./samples { Entries, Entry, date, file_of, header, row, squeezed }
import ./viewer { all_between, attribute, draw_in_color, party_colors, percents_along, texts }

type Tenths = Decimal(1)

// `margin` is none if the label gives a date instead.
data Label { party: Text, percent: Tenths, margin: Tenths? }

fn tenths(text: Str) -> Tenths { Tenths.read(text) else panic("it has one place") }

// Returns the labels from top to bottom.
fn read_labels(svg: Str) -> List<Label> {
  texts(svg, "latest").map(text => {
    (percent, some(party)) = text.cut('<').0.cut_text("% ") else panic("it has a figure and a name")
    margin = all_between(text, "±", "<").first().map(digits => tenths(digits))
    Label { party, percent: tenths(percent), margin }
  })
}

fn doubt(a: Label, b: Label) -> Tenths { (a.margin else 0) + (b.margin else 0) }

fn race_in_words(racing: [Label]) -> Text {
  top = racing[0]
  if racing.size == 1 {
    return "{top.party} is on {top.percent}% (±{top.margin else 0})."
  }

  close = racing[1..].filter(rival => top.percent - rival.percent <= doubt(top, rival))
  rival = close.first() else racing[1]
  (gap, uncertainty) = (top.percent - rival.percent, "(±{doubt(top, rival)})")
  if close.is_empty() {
    return "{top.party} leads {rival.party} by {gap} points {uncertainty}."
  }

  pair = party_colors.keys().filter(name => name == top.party or name == rival.party).join(" and ")
  "Too close to call: the {gap}-point gap between {pair} is within its uncertainty {uncertainty}."
}

// Expects the label to give the end of its party's line, and a margin that covers the band there.
fn check_against_line(svg: Str, label: Label) {
  color = party_colors[label.party]
  line = all_between(svg, "class='trend'", "/>").last_where(it => attribute(it, "stroke") == color)
  end = percents_along(svg, line else panic("it has a line")).last() else panic("it has an end")
  expect end.is_near(F64(label.percent), 0.053)

  margin = label.margin else return
  band = all_between(svg, "class='band'", "/>").last_where(it => attribute(it, "fill") == color)
  edges = percents_along(svg, band else panic("it has a band"))
  (high, low) = (edges[edges.size / 2 - 1], edges[edges.size / 2])

  // The margin is rounded up by less than a tenth, and the band stops at the ends of the scale.
  (least, most) = (F64(margin) - 0.106, F64(margin) + 0.006)
  expect min(least, 99.99 - end) <= high - end <= most
    and min(least, end - 0.01) <= end - low <= most
}

// Returns the headline, once it's been checked.
fn checked_headline(polls: Str) -> Text {
  svg = draw_in_color(polls)
  labels = read_labels(svg)
  expect labels.map(label => -label.percent).is_sorted()
  for label in labels { check_against_line(svg, label) }

  var expected = race_in_words(labels.filter(label => label.margin is not none))
  lapsed = labels.filter(label => label.margin is none).map(label => label.party)
  if not lapsed.is_empty() {
    expected.add(" Left out for lack of recent polls: {lapsed.join(", ")}.")
  }

  headline = texts(svg, "verdict").join(" ")
  expect headline == expected
  headline
}

test "the headline agrees with the labels, and they agree with the lines" (entries: Entries) {
  _ = checked_headline(file_of(entries))
}

test "the headline agrees with the labels in a close race" (entries: Entries) {
  close = entries.map(entry => Entry {
    ..entry,
    sample: 500 + entry.sample % 2500,
    red: squeezed(entry.red),
    blue: entry.blue.map(share => squeezed(share)),
    green: entry.green.map(share => squeezed(share)),
  })

  _ = checked_headline(file_of(close))
}

test "a gap that just equals its uncertainty has no leader, and a tenth more has" {
  expect checked_headline(header + "a,{date(0)},{date(0)},1000,,35,44,\n")
    == "Too close to call: the 9.0-point gap between Red and Blue is within its uncertainty (±9.0)."
  expect checked_headline(header + "a,{date(0)},{date(0)},1000,,35,44.1,\n")
    == "Blue leads Red by 9.1 points (±9.0)."
}

test "a party is a rival until its last poll is more than a window old" {
  (first, rest) = (header + "a,{date(0)},{date(0)},1000,,30,10,50\n", ",1000,,30,10,\n")
  expect checked_headline(first + "a,{date(14)},{date(14)}" + rest).starts_with("Green leads Red")
  expect checked_headline(first + "a,{date(15)},{date(15)}" + rest).starts_with("Red leads Blue")
}

test "a third party's wide margin keeps the race open, in the headline too" {
  rows = [row("a", 0, 46), row("b", 0, 46), "c,{date(0)},{date(0)},20,,,,30\n"]
  expect checked_headline(header + rows.join("")).contains("16.0-point gap between Red and Green")
}

// Checks the headline as a reader could, from the labels beside the lines and the polls.
import ./archive
import ./helpers/samples {
  Entries, Entry, Share, file_of, header, is_never_ahead_in, row, row_with, squeezed,
}
import ./trend
import ./helpers/viewer {
  all_between, attribute, draw_in_color, headline_in, party_colors, percents_along, texts,
}
import ./windows { Smoothing }

type Tenths = Decimal(1)

// `margin` is none if the label gives a date instead.
data Label { party: Text, percent: Tenths, margin: Tenths? }

fn tenths(text: Str) -> Tenths { Tenths.read(text) else panic("it has one place") }

// Returns the labels from top to bottom.
fn read_labels(svg: Str) -> List<Label> {
  texts(svg, "latest").map(text => {
    (percent, some(party)) = text.cut('<').0.cut_text("% ") else panic("it has a figure and a name")
    margin = all_between(text, "±", "<").first().map(digits => tenths(digits))
    Label { party, percent: tenths(percent), margin }
  })
}

fn doubt(a: Label, b: Label) -> Tenths { (a.margin else 0) + (b.margin else 0) }

// A label that gives a date has no margin, so this looks it up. It returns none if three polls have
// come since the party's last.
fn as_rival(label: Label, polls: Str) -> Label? {
  published = archive.read(polls)
  party = published.parties.find(label.party) else panic("it has a column")
  reporting = published.polls.filter(poll => poll.figure(party) is not none)
  since = published.polls.count(poll => reporting.all(earlier => earlier.day() < poll.day()))
  if since >= 3 { return none }

  end = trend.estimate(published, Smoothing.fixed(14, 40)).last_point(party)
  Label { ..label, margin: Tenths.from_float(end.margin, :up) }
}

fn race_in_words(racing: [Label], still_rivals: [Label], polls: Str) -> Text {
  top = racing[0]
  if racing.size == 1 {
    return "{top.party} is on {top.percent}% (±{top.margin else 0})."
  }

  close = racing[1..].filter(rival => top.percent - rival.percent <= doubt(top, rival))
  rival = close.first() else racing[1]
  (gap, uncertainty) = (top.percent - rival.percent, "(±{doubt(top, rival)})")
  if close.is_empty() {
    if still_rivals.any(other => top.percent - other.percent <= doubt(top, other)) {
      return "No leader can be named."
    }

    if racing[1..].first_where(it => is_never_ahead_in(polls, 14, top.party, it.party))
        is some(it) {
      return "No leader can be named: no recent poll has {top.party} ahead of {it.party}."
    }

    return "{top.party} leads {rival.party} by {gap} points {uncertainty}."
  }

  pair = party_colors.keys().filter(name => name == top.party or name == rival.party).join(" and ")
  "Too close to call: the {gap}-point gap between {pair} is within its uncertainty {uncertainty}."
}

// Expects the label to give the end of its party's line, and a margin that covers the band there.
fn check_against_line(svg: Str, label: Label) {
  color = party_colors[label.party]
  line = all_between(svg, "class='trend'", "/>").last_where(it => attribute(it, "stroke") == color)
  end = percents_along(svg, line else panic("it has a line")).last() else panic("it has an end")
  expect end.is_near(F64(label.percent), 0.053)

  margin = label.margin else return
  band = all_between(svg, "class='band'", "/>").last_where(it => attribute(it, "fill") == color)
  edges = percents_along(svg, band else panic("it has a band"))
  (high, low) = (edges[edges.size / 2 - 1], edges[edges.size / 2])

  // The margin is rounded up by less than a tenth, and the band stops at the ends of the scale.
  (least, most) = (F64(margin) - 0.106, F64(margin) + 0.006)
  expect min(least, 99.99 - end) <= high - end <= most
    and min(least, end - 0.01) <= end - low <= most
}

// Returns the headline, once it's been checked.
fn checked_headline(polls: Str) -> Text {
  svg = draw_in_color(polls)
  labels = read_labels(svg)
  expect labels.map(label => -label.percent).is_sorted()
  for label in labels { check_against_line(svg, label) }

  left_out = labels.filter(label => label.margin is none)
  still_rivals = left_out.filter_map(label => as_rival(label, polls))
  var expected =
    race_in_words(labels.filter(label => label.margin is not none), still_rivals, polls)
  if not left_out.is_empty() {
    expected.add(
      " Left out for lack of recent polls: {left_out.map(label => label.party).join(", ")}."
    )
  }

  headline = headline_in(svg)
  expect headline == expected
  headline
}

test "the headline agrees with the labels, and they agree with the lines" (entries: Entries) {
  _ = checked_headline(file_of(entries))
}

test "the headline agrees with the labels in a close race" (entries: Entries) {
  close = entries.map(entry => Entry {
    ..entry,
    sample: 500 + entry.sample % 2500,
    red: squeezed(entry.red),
    blue: entry.blue.map(share => squeezed(share)),
    green: entry.green.map(share => squeezed(share)),
  })

  _ = checked_headline(file_of(close))
}

type Few = List<Entry> where 1 <= it.size <= 4

// Red is well ahead of Blue, and Green was last seen anywhere from well behind Red to well ahead.
test "the headline agrees with the labels when Green is left out after a lull" (
  earlier: Few,
  later: Few,
  green: Share,
) {
  poll = Entry { ..earlier[0], sample: 1000, red: 40, blue: 10, green: none }
  before = earlier.map(it => Entry { ..poll, pollster: it.pollster, start: it.start % 5, green })
  after = later.map(it => Entry { ..poll, pollster: it.pollster, start: 15 + it.start % 15 })
  _ = checked_headline(file_of(before + after))
}

test "a gap that just equals its uncertainty has no leader, and a tenth more has" {
  expect checked_headline(header + row_with("a", 0, "35,44,"))
    == "Too close to call: the 9.0-point gap between Red and Blue is within its uncertainty (±9.0)."
  expect checked_headline(header + row_with("a", 0, "35,44.1,"))
    == "Blue leads Red by 9.1 points (±9.0)."
}

test "a party can be named until its last poll is more than a window old" {
  first = header + row_with("a", 0, "30,10,50")
  expect checked_headline(first + row_with("a", 14, "30,10,")).starts_with("Green leads Red")
  expect checked_headline(first + row_with("a", 15, "30,10,")).starts_with("No leader")
}

test "a leader has to exceed a left-out rival by more than their two margins" {
  first = header + row_with("a", 0, ",,35")
  expect checked_headline(first + row_with("a", 30, "44,10,")).starts_with("No leader")
  expect checked_headline(first + row_with("a", 30, "44.1,10,")).starts_with("Red leads Blue")
}

test "only distinct polls on later days count toward the three that omit a party" {
  first = header + row_with("a", 0, "30,10,60") + row("b", 30, 60) + row("c", 30, 60)
  expect checked_headline(first + each(row("d", -1, 60), row("d", 0, 60), row("c", 30, 60)))
    .starts_with("No leader")
  expect checked_headline(first + row("d", 1, 60)).starts_with("Red leads Blue")
}

test "a third party's wide margin keeps the race open, in the headline too" {
  rows = [row("a", 0, 46), row("b", 0, 46), row_with("c", 0, ",,30", sample: 20)]
  expect checked_headline(header + rows.join("")).contains("16.0-point gap between Red and Green")
}

// Checks every text in the picture against every other: headings, dates, labels and the panel.
import ./archive
import ./changes { Change, Changes }
import ./drawing
import ./events { Event }
import ./helpers/lettering { Font }
import ./panel { Panel }
import ./helpers/samples { Entries, Share, date, file_of, header, row }
import ./trend
import ./helpers/viewer { all_between, draw, number }
import ./windows { Smoothing }

fn check_no_collisions(svg: Str) {
  found = lettering.find_all(svg)
  expect found.size == svg.count("<text")

  page = all_between(svg, "<svg", ">")[0]
  (width, height) = (number(page, "width"), number(page, "height"))
  for at, text in found {
    expect 0 <= text.left and text.right <= width and 0 <= text.top and text.bottom <= height
    if found[..at].first_where(other => other.covers(text)) is some(other) {
      panic("{text} covers {other}")
    }
  }
}

test "no character is wider than the layout takes it to be" {
  for c in lettering.known_chars() {
    for is_bold in [false, true] {
      expect Font { size: 10, is_bold }.width("{c}") <= drawing.text_width("{c}", 10)
    }
  }
}

test "no text covers another, whatever the polls" (entries: Entries) {
  check_no_collisions(draw(file_of(entries)))
}

// The layout's estimates have the least to spare for these.
const tight_letters: List<Text> = ["Q", "l", "@", "&", "№", "r", "QQQQQQQ ", "e"]

type Letter = Int where 0 <= it < 8
type Repeats = Int where 1 <= it <= 70
data Name { letter: Letter, repeats: Repeats }

fn Name.text(self) -> Text { tight_letters[@letter].repeat(@repeats) }

type Span = Int where 0 <= it <= 6000
data Party { name: Name, figure: Share, is_left_out: Bool }
type Parties = List<Party> where 1 <= it.size <= 30
type Houses = List<(Name, Name?)> where it.size <= 8

test "no text covers another, whatever the names, the dates and the events" (
  title: Name,
  parties: Parties,
  houses: Houses,
  span: Span,
  news: List<(Span, Name)>,
) {
  names = List.filled_by(parties.size, at => ",{at}{parties[at].name.text()}")
  var file = "pollster,start,end,sample,method{names.join("")}\n"
  for (pollster, method) in houses {
    dates = "{date(0)},{date(0)}"
    figures = parties.map(party => ",{party.figure}").join("")
    file.add("{pollster.text()},{dates},1000,{method?.text() else ""}{figures}\n")
  }

  // This poll has the first party, so that it's never empty, and all that aren't left out.
  file.add("Last,{date(span)},{date(span)},1000,")
  for at, party in parties {
    file.add(if at > 0 and party.is_left_out { "," } else { ",50" })
  }

  listed = news.map(((day, label)) => Event { date: date(day % (span + 1)), label: label.text() })
  check_no_collisions(draw(file, listed, title: title.text()))
}

// The dates are closest just before their spacing changes. A long name for a party that's left out
// leaves the plot the least room.
test "the dates stay apart on the narrowest plot" {
  first = each(-5, 125, 364)
  for days in [12, 24, 84, 390, 780, 1170, 2340, 4380, 8760] {
    (start, end) = (date(first), date(first + days - 1))
    check_no_collisions(draw("""
      pollster,start,end,sample,{"Q".repeat(50)},B
      a,{start},{start},1,100,
      a,{end},{end},1,,100\n
      """))
  }
}

// A change makes a label longer, which also leaves the plot less room.
test "no text covers another when the labels have the widest margins and changes" {
  change = each(
    Change { points: -100, uncertainty: 1, is_move: true },
    Change { points: 100, uncertainty: 140, is_move: false },
  )
  changes = Changes { since: date(0), by_party: [change, change] }
  first = each(-5, 125, 364)
  for days in [12, 24, 84, 390, 780, 1170, 2340, 4380, 8760] {
    (start, end) = (date(first), date(first + days - 1))
    polls = """
      pollster,start,end,sample,{"Q".repeat(50)},B
      a,{start},{start},1,0,100
      a,{end},{end},1,100,0\n
      """
    check_no_collisions(draw(polls, changes: changes))
  }
}

test "a long name leaves room for a very large number of polls" {
  var published = archive.read(header + row("Q".repeat(50), 0, 40))
  estimates = trend.estimate(published, Smoothing.fixed(14, 40))
  published.polls = List.filled(100_000, published.polls[0])

  style = all_between(draw(header + row("a", 0, 40)), "<style>", "</style>")[0]
  first_day = date(0).day_number()
  panel = Panel { published, estimates, colors: ["#000", "#000"], first_day }.draw(0).svg.xml()
  check_no_collisions("<svg width='1000' height='1000'><style>{style}</style>{panel}</svg>")
}

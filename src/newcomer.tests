// Checks how far a pollster with a lean can move the line by starting or stopping (rule 6).
import ./archive
import ./helpers/samples { header, row, weekly }
import ./shares { Limit }
import ./trend
import ./weights { Window }
import ./windows { Smoothing }

fn red_line(rows: [Text], window: Window?, limit: Limit) -> List<F64> {
  published = archive.read(header + rows.join(""))
  estimates = trend.estimate(published, Smoothing.choose(window, published.polls, limit))
  estimates.trends[0].points.map(point => point.percent)
}

// The share of its lean by which rule 6 lets a pollster move the line.
fn allowed_move(pollsters: Int, weeks: Int) -> F64 { 1 / F64(pollsters) * 2 / F64(weeks + 2) }

type Weekday = Int where 0 <= it < 7
type Days = Int where 1 <= it <= 7
type Sample = Int where 1000 <= it <= 100_000
type Weeks = Int where 1 <= it <= 24
type DefaultWindow = Int where 14 <= it <= 90

// It polls once a week for half a year. Its figures move, so that the test isn't of a flat line.
data Regular { weekday: Weekday, sample: Sample, level: Weekday }
type Regulars = List<Regular> where 2 <= it.size <= 8

// It polls every `gap` days, for `length` days each time, so it may be a rolling poll.
data Newcomer { start: u8, weeks: Weeks, gap: Days, length: Days, sample: Sample }

fn Regular.rows(self, name: Str) -> List<Text> {
  List.filled_by(27, week => {
    row(name, 7 * week + @weekday, F64(30 + @level + week % 5), sample: @sample)
  })
}

// Its polls begin once the regulars all have, and end before any of them does.
fn Newcomer.rows(self, figure: F64) -> List<Text> {
  span = (7 * (@weeks - 1)).round_up(@gap)
  first = 6 + Int(@start) % (177 - span - @length / 2) - @length / 2
  List.filled_by(span / @gap + 1, i => {
    row("new", first + i * @gap, figure, sample: @sample, length: @length)
  })
}

test "a lean moves the line by less the longer that its pollster has been compared" (
  regulars: Regulars,
  newcomer: Newcomer,
  window: DefaultWindow?,
  limit: Limit,
) {
  others = List.filled_by(regulars.size, i => regulars[i].rows("p{i}")).flat_map(rows => rows)
  plain = red_line(others + newcomer.rows(35), window, limit)
  leaning = red_line(others + newcomer.rows(45), window, limit)

  // How much of the 10 points shows in the line on each day.
  shown = List.filled_by(plain.size, day => (leaning[day] - plain[day]) / 10)
  (least, most) =
    (shown.min() else panic("there's a line"), shown.max() else panic("there's a line"))
  pollsters = regulars.size + 1
  allowed = allowed_move(pollsters, newcomer.weeks)
  expect most - least <= allowed

  // The consensus takes in the newcomer, so the whole line shifts by up to about its equal part.
  expect 0 <= least and most <= 1 / F64(pollsters) + allowed
}

test "four weeks of a newcomer that's 6 points high raise the whole line by 1, and its end by 0.3" {
  others = ["a", "b", "c"].flat_map(name => weekly(name, 26, _ => 35))
  newcomer = List.filled_by(4, week => row("new", 7 * (22 + week), 41))
  line = red_line(others + newcomer, each(14, 28), 40)
  (first, last) = (line[0], line[line.size - 1])
  expect first.is_near(36, 0.1) and (last - first).is_near(0.3, 0.05)
}

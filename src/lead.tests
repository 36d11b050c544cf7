import ./archive
import ./helpers/samples { Entries, file_of }

fn leader_of(figures: [(F64, F64)]) -> Size? {
  ranked = List
    .filled_by(figures.size, at => Standing.rounded(at, figures[at].0, figures[at].1))
    .sorted_by(standing => -standing.percent)
  race = Race { ranked, still_rivals: [], recent_polls: [] }
  if race.outcome(:tenths) is :led(top, _) { top.party } else { none }
}

expect leader_of([(36, 2), (40.1, 2)]) == 1
expect leader_of([(36, 2), (40, 2)]) is none
expect leader_of([(40, 0), (40, 0)]) is none
expect leader_of([(40, 1)]) is none

test "a race is never empty" (entries: Entries) {
  estimates = trend.estimate(archive.read(file_of(entries)), Smoothing.fixed(each(1, 14), 40))
  expect not Race(estimates).ranked.is_empty()
}

test "a third party with a wide margin can keep the race open" {
  expect leader_of([(40, 1), (35, 1), (34, 6)]) is none
}

type Hundredths = Int where 0 <= it <= 60

test "rounding never makes a leader" (a: Hundredths, b: Hundredths, margins: [Hundredths; 2]) {
  figures = [(40 + F64(a) / 100, F64(margins[0]) / 400), (40 + F64(b) / 100, F64(margins[1]) / 400)]
  if leader_of(figures) is not none { expect 4 * (a - b).abs() > margins[0] + margins[1] }
}

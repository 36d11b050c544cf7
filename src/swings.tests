// Checks that the headline doesn't go on naming a party that the polls show has been overtaken.
import ./archive
import ./headline
import ./helpers/samples { header, row }
import ./report { Report }
import ./shares { Limit }
import ./trend
import ./windows { Smoothing }

type Weekday = Int where 0 <= it < 7
type Sample = Int where 500 <= it <= 5000
type Drop = Int where 1 <= it <= 20
type Days = Int where 1 <= it <= 60
type DefaultWindow = Int where 14 <= it <= 90

// It polls once a week for half a year.
data Pollster { weekday: Weekday, sample: Sample }
type Pollsters = List<Pollster> where 1 <= it.size <= 8

// Over `days` days, Red falls by `drop` points to 39.5, against Blue's 40.5. It stays there for the
// last week, so that every pollster sees it.
data Swing { drop: Drop, days: Days }

fn Swing.red(self, days_ago: Int) -> F64 {
  39.5 + F64(@drop) * (F64(days_ago - 6) / F64(@days)).clamp(0, 1)
}

test "a party that trails in every pollster's latest poll isn't named the leader" (
  pollsters: Pollsters,
  swing: Swing,
  window: DefaultWindow?,
  limit: Limit,
) {
  last_day = 7 * 25 + (pollsters.map(it => it.weekday).max() else panic("there's a pollster"))
  var file: Text = header
  for at, pollster in pollsters {
    for day in pollster.weekday..=last_day by 7 {
      file.add(row("p{at}", day, swing.red(last_day - day), pollster.sample))
    }
  }

  published = archive.read(file)
  estimates = trend.estimate(published, Smoothing.choose(window, published.polls, limit))
  expect not headline.of(Report { estimates }).starts_with("Red leads")
}

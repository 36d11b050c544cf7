// Polls made-up campaigns, whose truth is known, to see that the stated uncertainties are honest.
import random
import ./archive
import ./headline
import ./lead { Race }
import ./helpers/samples { date, header, row, row_with }
import ./report { Report }
import ./standings
import ./trend { Estimates, Point }
import ./windows { Smoothing }

// `truth` has Red's support on each day, and `leans` has each pollster's lean toward Red.
data Campaign { truth: List<F64>, leans: List<F64>, estimates: Estimates }

// Makes up 150 days of opinion, and polls of it by five pollsters, of which one is a rolling poll.
fn campaign(seed: Int, daily_drift: F64) -> Campaign {
  var rng = random.new(u64(seed)), truth: List<F64> = [40], rows = List<Text>()
  for day in 1..150 { truth.push(truth[day - 1] + daily_drift * rng.normal()) }

  var leans = List<F64>()
  for name in ["a", "b", "c", "d"] {
    lean = 1.5 * rng.normal()
    leans.push(lean)
    for day in rng.below(10)..150 by 10 {
      rows.push(row(name, day, truth[day] + lean + 1.7 * rng.normal()))
    }
  }

  leans.push(1.5 * rng.normal())
  nightly = List.filled_by(150, day => truth[day] + leans[4] + 2.4 * rng.normal())
  for day in 0..148 {
    rows.push(row("e", day, nightly[day..day + 3].sum() / 3, 1500, length: 3))
  }

  published = archive.read(header + rows.join(""))
  Campaign { truth, leans, estimates: trend.estimate(published, Smoothing.fixed(14, 40)) }
}

test "the band holds the truth about 95 times in 100, and isn't much wider than it need be" {
  daily_drift = each(0.2, 0.4)
  var errors = List<F64>(), final_errors = List<F64>()
  for seed in 0..100 {
    Campaign { truth, estimates, .. } = campaign(seed, daily_drift)
    for point in estimates.trends[0].points {
      errors.push((point.percent - truth[point.day - date(0).day_number()]).abs() / point.margin)
    }

    final_errors.push(errors[errors.size - 1])
  }

  expect 93 <= errors.count(error => error <= 1) * 100 / errors.size <= 98
  expect final_errors.count(error => error <= 1) >= 90
}

test "a lean's range holds the real lean about 95 times in 100" {
  var held = 0
  for seed in 0..100 {
    Campaign { leans, estimates, .. } = campaign(seed, 0.2)
    for at, house in estimates.trends[0].houses {
      habit = house.habit else panic("they all poll at once")
      if habit.points.is_near(leans[at] - leans.sum() / 5, habit.margin) { held += 1 }
    }
  }

  expect 93 * 5 <= held <= 99 * 5
}

test "a race that's really tied seldom gets a leader" {
  var named = 0
  for seed in 0..200 {
    // The figures have to be enough, with no recent polls to deny a lead.
    ranked = standings.in_race(campaign(seed, 0).estimates)
    race = Race { ranked, still_rivals: [], recent_polls: [] }
    if race.outcome(:tenths) is :led(_, _) { named += 1 }
  }

  expect named <= 10
}

// Sampling is the only error here, so the chance of each result can be worked out exactly.
test "a lone poll's band usually holds the truth, however small the poll or the party" {
  sample = each(1, 2, 3, 5, 10, 30, 100, 300)
  results = List.filled_by(sample + 1, supporters => {
    percent = 100 * F64(supporters) / F64(sample)
    published = archive.read(header + row_with("a", 0, "{percent.to_fixed(4)},,", sample: sample))
    trend.estimate(published, Smoothing.fixed(14, 40)).last_point(0)
  })

  for halves in 1..200 {
    truth = F64(halves) / 2
    var held = 0.0, ways = 1.0
    for supporters, point in results {
      if point.low() <= truth <= point.high() {
        held += ways * (truth / 100).powi(supporters) * (1 - truth / 100).powi(sample - supporters)
      }

      ways *= F64(sample - supporters) / F64(supporters + 1)
    }

    // A poll this small has so few possible results that a band can't be at 95% for every truth.
    expect held >= 0.85
  }
}

// Each pollster polls every `gap` days, either all on the same day or each on its own.
data Schedule { pollsters: Int, gap: Int, is_same_day: Bool = false }

// Makes up half a year of opinion that wanders, and also gains `weekly_gain` in the last four
// weeks. It's averaged over the default window unless one is given.
fn scheduled_campaign(
  seed: Int,
  schedule: Schedule,
  daily_drift: F64,
  weekly_gain: F64 = 0,
  window: Int? = none,
) -> Campaign {
  var rng = random.new(u64(seed)), truth: List<F64> = [36], rows = List<Text>()
  for day in 1..=182 {
    gain = if day > 182 - 28 { weekly_gain / 7 } else { 0 }
    truth.push(truth[day - 1] + daily_drift * rng.normal() + gain)
  }

  leans = List.filled_by(schedule.pollsters, _ => 1.5 * rng.normal())
  for at, lean in leans {
    first = if schedule.is_same_day { 0 } else { rng.below(schedule.gap) }
    for day in first..=182 by schedule.gap {
      rows.push(row("p{at}", day, truth[day] + lean + 1.7 * rng.normal()))
    }
  }

  published = archive.read(header + rows.join(""))
  smoothing = Smoothing.choose(window, published.polls, 40)
  Campaign { truth, leans, estimates: trend.estimate(published, smoothing) }
}

fn Campaign.is_held(self, point: Point, days_before: Int = 0) -> Bool {
  point.percent.is_near(@truth[point.day - date(0).day_number() - days_before], point.margin)
}

fn Campaign.is_latest_held(self, days_before: Int = 0) -> Bool {
  @is_held(@estimates.last_point(0), days_before)
}

test "while opinion only wanders, the band holds it with few pollsters or many, weekly or monthly" {
  schedule = Schedule { pollsters: each(1, 3, 12), gap: each(7, 30) }
  daily_drift = each(0.2, 0.4)
  campaigns = List.filled_by(100, seed => scheduled_campaign(seed, schedule, daily_drift))

  days = campaigns.sum(it => it.estimates.trends[0].points.size)
  held = campaigns.sum(it => it.estimates.trends[0].points.count(point => it.is_held(point)))
  expect 90 <= held * 100 / days <= 98
  expect campaigns.count(it => it.is_latest_held()) >= 88
}

test "the band holds the truth both in quiet years and in the campaign that follows them" {
  daily_drift = each(0.2, 0.4)
  campaigns = List.filled_by(100, seed => {
    // Opinion wanders far in two years, so it starts in the middle of the scale.
    var rng = random.new(u64(seed)), truth: List<F64> = [50], rows = List<Text>()
    leans = List.filled_by(6, _ => 1.5 * rng.normal())
    for day in 0..790 {
      truth.push(truth[day] + daily_drift * rng.normal())
      if day < 730 and rng.below(15) > 0 { continue }
      at = rng.below(6)
      red = truth[day] + leans[at] + 1.7 * rng.normal()
      rows.push(row_with("p{at}", day, "{red.to_fixed(2)},,"))
    }

    published = archive.read(header + rows.join(""))
    estimates = trend.estimate(published, Smoothing.choose(none, published.polls, 40))
    Campaign { truth, leans, estimates }
  })

  for is_quiet in [true, false] {
    held = campaigns.flat_map(it => {
      it.estimates.trends[0].points
        .filter(point => (point.day < date(730).day_number()) == is_quiet)
        .map(point => it.is_held(point))
    })

    expect 90 <= held.count(it => it) * 100 / held.size <= 98
  }
}

// These are the figures in README.md. If a change moves them, even for the better, change those
// too.
test "in a fast swing, the latest band widens to hold today's truth as well as the recent past's" {
  (weekly_gain, is_same_day, window, expected) = each<(F64, Bool, Int?, Int)>(
    (1.0, false, none, 91),
    (2.0, false, none, 94),
    (2.0, true, none, 97),
    (2.0, false, some(5), 93),
  )

  schedule = Schedule { pollsters: 6, gap: 7, is_same_day }
  campaigns =
    List.filled_by(200, seed => scheduled_campaign(seed, schedule, 0, weekly_gain, window))
  expect campaigns.count(
    it => it.is_latest_held(it.estimates.smoothing.on(it.estimates.last_day).window / 2)
  ) / 2 >= 95
  expect (campaigns.count(it => it.is_latest_held()) / 2 - expected).abs() <= 5
}

// Blue starts 8 points ahead. If Red gains 1.25 a week, Blue ends 2 behind.
test "a lead that holds or grows is named, and one that's been lost seldom is" {
  schedule = Schedule { pollsters: 6, gap: 7, is_same_day: each(false, true) }
  (weekly_gain, least, most) = each((0.0, 95, 100), (-2.0, 95, 100), (1.25, 0, 5))
  named = List
    .filled_by(100, seed => scheduled_campaign(seed, schedule, 0, weekly_gain))
    .count(it => {
      headline.of(Report { estimates: it.estimates }).starts_with("Blue leads")
    })

  expect least <= named <= most
}

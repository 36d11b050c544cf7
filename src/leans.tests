import ./archive
import ./readings
import ./helpers/samples { header, row, weekly }

fn leans_of(rows: [Text]) -> List<Lean> {
  polls = archive.read(header + rows.join("")).polls
  houses = readings.houses(polls)
  fit(readings.of_party(polls, 0, houses), houses.size, Smoothing.fixed(14, 40)).by_house
}

fn are_near(leans: [Lean], expected: [F64], tolerance: F64) -> Bool {
  leans.size == expected.size
    and List
      .filled_by(leans.size, i => leans[i].points.is_near(expected[i], tolerance))
      .all(it => it)
}

fn wave(day: Int) -> F64 { 40 + 5 * (F64(day) / 40).sin() }

test "leans are found while opinion moves" {
  rows = weekly("a", 50, day => wave(day) + 3)
    + weekly("b", 50, day => wave(day) - 1)
    + weekly("c", 50, day => wave(day) - 2)
  expect are_near(leans_of(rows), [3, -1, -2], 0.1)
}

test "polling only while a party is high isn't a lean" {
  late = List.filled_by(10, week => row("c", 210 + 7 * week, 50))
  step = List.filled_by(40, week => if week < 20 { 30.0 } else { 50.0 })
  rows = weekly("a", 40, day => step[day / 7]) + weekly("b", 40, day => step[day / 7]) + late
  expect are_near(leans_of(rows), [0, 0, 0], 0.01)
}

test "publishing daily doesn't make a pollster the baseline" {
  daily = List.filled_by(350, day => row("a", day, 46))
  expect are_near(
    leans_of(daily + weekly("b", 50, _ => 40) + weekly("c", 50, _ => 40)),
    [4, -2, -2],
    0.1,
  )
}

test "one odd poll is only partly taken for a lean" {
  leans = leans_of(weekly("a", 20, _ => 40) + weekly("b", 20, _ => 40) + [row("c", 70, 46)])

  // If the others' level were known exactly, the prior would keep 1.5 / (1.5 + 1.2) of the 6
  // points.
  expect 2.5 < leans[2].points - leans[0].points <= 6 * 1.5 / 2.7
  expect leans[2].variance > 2 * leans[0].variance
}

test "each of a pollster's methods has its own lean" {
  changed = List.filled_by(60, week => {
    if week < 30 {
      row("a", 7 * week, 43, method: "phone")
    } else {
      row("a", 7 * week, 37, method: "web")
    }
  })

  leans = leans_of(changed + weekly("b", 60, _ => 40) + weekly("c", 60, _ => 40))
  expect are_near(leans, [3, -3, 0, 0], 0.25)
}

test "a pollster with nobody to compare it to isn't corrected" {
  for lean in leans_of(weekly("a", 10, day => wave(day)) + [row("b", 200, 60)]) {
    expect not lean.is_compared and lean.points == 0
  }
}

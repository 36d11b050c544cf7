import ./archive
import ./readings
import ./helpers/samples { Day, Entries, file_of, header, row }

fn red_readings(file: Str) -> List<Reading> {
  polls = archive.read(file).polls
  readings.of_party(polls, 0, readings.houses(polls))
}

fn shares_on(day: Int, rows: [Text], limit: Limit = 100) -> List<F64> {
  found = red_readings(header + rows.join(""))
  weights = Averaging { window: 14, limit }.weights_on(samples.date(day).day_number(), found)
  weights.map(weight => weight.share().round_to(3))
}

test "a larger poll counts for more, but not in proportion" {
  expect shares_on(0, [row("a", 0, 40), row("b", 0, 40, sample: 5000)]) == [0.25, 0.75]
}

test "a poll fades with its distance, and is gone at twice the window" {
  expect shares_on(28, [row("a", 0, 40), row("b", 14, 40), row("c", 28, 40)]) == [0.297, 0.703]
}

test "a day with no poll in its window has no average" {
  expect shares_on(14, [row("a", 0, 40)]) == [1] and shares_on(15, [row("a", 0, 40)]) == []
}

test "two polls of the same interviews count as one" {
  expect shares_on(0, [row("a", 0, 40), row("a", 0, 41), row("b", 0, 40)]) == [0.25, 0.25, 0.5]
}

test "a second method doesn't get a pollster a second share" {
  rows = [row("a", -1, 40, method: "web"), row("a", 1, 40), row("b", 2, 40), row("c", 2, 40)]
  expect shares_on(0, rows, limit: 40) == [0.2, 0.2, 0.3, 0.3]
}

type ShortWindow = Int where 1 <= it <= 40

test "no pollster is over the limit when enough are available" (
  entries: Entries,
  day: Day,
  window: ShortWindow,
  limit: Limit,
) {
  available = Set.of(
    entries.filter(entry => (entry.middle_day() - day).abs() <= window).map(entry => entry.pollster)
  )

  found = red_readings(file_of(entries))
  averaging = Averaging { window, limit }

  // The line on this day blends these days' averages, so each has to keep this day's limit.
  for offset in -averaging.rounding()..=averaging.rounding() {
    var totals = Map<Size, F64>()
    for weight in averaging.weights_on(samples.date(day + offset).day_number(), found) {
      expect weight.share() >= 0
      totals.get_or_insert(found[weight.reading].pollster, 0) += weight.share()
    }

    if offset == 0 { expect totals.is_empty() == available.is_empty() }
    expect totals.is_empty() or totals.values().sum().is_near(1, 1e-9)
    for _, total in totals {
      expect total <= max(F64(limit) / 100, 1 / F64(available.size)) + 2e-9
    }
  }
}

test "a pollster's polls divide its share by their size and distance" (entries: Entries, day: Day) {
  found = red_readings(file_of(entries))
  today = samples.date(day).day_number()
  blend = Averaging { window: 14, limit: 40 }.weights_on(today, found)
  for group in blend.group_by(weight => found[weight.reading].pollster).values() {
    sizes = group.map(weight => {
      reading = found[weight.reading]
      reading.worth() * (1 - (F64(reading.day - today) / 28).powi(2)).powi(3)
    })

    // Each poll's parts are rounded, and the last makes up the difference.
    parts = F64(group.sum(weight => weight.parts))
    for i, weight in group {
      expect F64(weight.parts).is_near(parts * sizes[i] / sizes.sum(), F64(group.size))
    }
  }
}

// Estimates each party's support, day by day.
import ./archive { Archive }
import ./readings { Reading }
import ./weights { Averaging }

pub data Point { day: Int, percent: F64 }

// There's a point for each day on which a pollster was available, in order.
pub data Trend { points: List<Point> }

// There's a trend for each party. `last_day` is the day of the latest poll.
pub data Estimates { averaging: Averaging, last_day: Int, trends: List<Trend> }

pub fn estimate(published: Archive, averaging: Averaging) -> Estimates {
  houses = readings.houses(published.polls)
  last_day = published.polls.map(poll => poll.day()).max() else panic("there's a poll")
  trends = List.filled_by(published.parties.size, party => {
    follow(readings.of_party(published.polls, party, houses), averaging, last_day)
  })

  Estimates { averaging, last_day, trends }
}

fn follow(found: [Reading], averaging: Averaging, last_day: Int) -> Trend {
  // The line of a party that's no longer being polled stops at its last poll.
  last_polled = found[found.size - 1].day
  end = if last_day - last_polled <= averaging.window { last_day } else { last_polled }

  var points = List<Point>()
  for day in found[0].day..=end {
    blend = averaging.weights_on(day, found)
    if blend.is_empty() { continue }
    percent = blend.sum(weight => weight.share * found[weight.reading].percent)
    points.push(Point { day, percent })
  }

  Trend { points }
}

// Gives each day its window.
import ./polls { Poll }
import ./shares { Limit }
import ./weights { Averaging, Window }

// `windows` has one for each day from `first_day` on. A day beyond either end has the nearest.
pub data Smoothing { first_day: i32, windows: List<Window>, limit: Limit }
  where not windows.is_empty()

// The same window on every day.
pub fn Smoothing.fixed(window: Window, limit: Limit) -> Smoothing {
  Smoothing { first_day: 0, windows: [window], limit }
}

const shortest = 14
const longest = 90

// The pace is judged from this many days with polls, which four weeks of daily polls can supply.
const pace_days = 25

// How long it usually takes for polls to come on four more of these days. It's the mean of the
// middle third of those waits, so one burst or one lull doesn't sway it.
fn usual_wait(days: [Int]) -> Int {
  steps = min(days.size - 1, 4)
  waits = List.filled_by(days.size - steps, i => min(days[i + steps] - days[i], longest)).sorted()
  middle = waits[waits.size / 3..waits.size - waits.size / 3]
  middle.sum() / middle.size
}

// Gives each day a window that goes by how often polls come around it.
fn Smoothing.paced(polls: [Poll], limit: Limit) -> Smoothing {
  dated = Set.of(polls.map(poll => poll.day())).keys().sorted()
  days = dated.map(day => day - dated[0])
  var windows = List.filled(days[days.size - 1] + 1, Window(longest))

  // The usual wait around a poll caps the window for a week either side. The cap then rises by a
  // day every two. Any faster, and a quiet day's reach would go further into a campaign than that
  // of the days after it, so the line would start to follow a swing and then turn back.
  count = min(days.size, pace_days)
  for i, polled in days {
    from = (i - count / 2).clamp(0, days.size - count)
    wait = max(usual_wait(days[from..from + count]), shortest)
    distance = 7 + 2 * (longest - wait)
    for day in max(polled - distance, 0)..min(polled + distance + 1, windows.size) {
      windows[day] = min(windows[day], wait + max((day - polled).abs() - 7, 0) / 2)
    }
  }

  // In a lull that the longest window would span, each day's window reaches the nearer poll.
  for i in 1..days.size {
    (before, after) = (days[i - 1], days[i])
    if after - before > 2 * longest { continue }
    for day in before..after {
      windows[day] = max(windows[day], min(day - before, after - day))
    }
  }

  Smoothing { first_day: i32(dated[0]), windows, limit }
}

pub fn Smoothing.choose(window: Window?, polls: [Poll], limit: Limit) -> Smoothing {
  if window is some(days) { Smoothing.fixed(days, limit) } else { Smoothing.paced(polls, limit) }
}

pub fn Smoothing.on(self, day: Int) -> Averaging {
  claim never panics

  first = Int(@first_day)
  nearest = day.clamp(first, first + @windows.size - 1)
  Averaging { window: @windows[nearest - first], limit: @limit }
}

// Whether every pollster that's available on `day` is still fully present on `other`. If so, the
// weights of `other` keep the limit whenever those of `day` have to.
pub fn Smoothing.can_blend(self, day: Int, other: Int) -> Bool {
  @on(day).window + (other - day).abs() <= @on(other).window + @on(other).rounding()
}

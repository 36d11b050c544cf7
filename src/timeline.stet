// Chooses the days that the plot covers, and the events that are marked on it.
import time { Date }
import ./events { Event }
import ./polls { Poll, fieldwork }
import ./windows { Smoothing }

// The dates of --as-of, --from and --since.
pub data Period { as_of: Date? = none, from: Date? = none, since: Date? = none }

// The plot `is_cut` if it's --from that sets its first day. The events that are `too_far` from the
// polls get a warning instead of a mark.
pub data Timeline {
  first_day: Int,
  last_day: Int,
  is_cut: Bool,
  marked: List<Event>,
  too_far: List<Event>,
}

// The `news` is in order of its dates, and the period has to leave a poll to show.
pub fn Timeline.new(
  polls: [Poll],
  smoothing: Smoothing,
  news: [Event],
  period: Period,
) -> Timeline {
  (first, last) = fieldwork(polls)
  earliest = first.day_number() - smoothing.on(first.day_number()).window
  furthest = last.day_number() + smoothing.on(last.day_number()).window

  var start = first, end = last, marked = List<Event>(), too_far = List<Event>()
  for event in news {
    if period.as_of is some(today) and event.date > today { continue }

    // The plot stretches to take in an event that's within the window of the polls. It does so even
    // for one that --from hides, since --from only ever cuts the same plot short.
    is_near = earliest <= event.date.day_number() <= furthest
    if is_near {
      start = min(start, event.date)
      end = max(end, event.date)
    }

    if period.from is some(from) and event.date < from { continue }
    if is_near { marked.push(event) } else { too_far.push(event) }
  }

  if period.from is some(from) { start = max(start, from) }
  Timeline {
    first_day: start.day_number(),
    last_day: end.day_number(),
    is_cut: period.from == start,
    marked,
    too_far,
  }
}

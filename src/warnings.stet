// Words the warnings, which are about likely typing mistakes.
import ./archive { Archive }
import ./overlap { field_days }
import ./polls { Poll }
import ./timeline { Timeline }

// Beyond these, a date is likely to have been mistyped.
const longest_fieldwork = 90
const longest_last_gap = 180

// The polls are still used as they stand.
pub fn about_polls(published: Archive) -> List<Text> {
  polls = published.polls
  days = polls.map(poll => poll.day())
  last_day = days.max() else panic("there's a poll")
  last_gap = last_day - (days.filter(day => day < last_day).max() else last_day)

  var warnings = List<Text>()
  for versions in polls.chunks_by(poll => (poll.start, poll.end, poll.pollster, poll.method)) {
    first = versions[0]
    name = "{published.pollster_name(first.pollster)}'s poll of {first.start} to {first.end}"
    if versions.size > 1 {
      warnings.push("{name} is entered in {versions.size} different versions")
    }

    if versions.any(poll => adds_up_too_high(poll)) {
      warnings.push("the figures in {name} add up to more than 100")
    }

    if field_days(first) > longest_fieldwork {
      warnings.push("{name} was in the field for {field_days(first).with_commas()} days")
    }

    if first.day() == last_day and last_gap > longest_last_gap {
      warnings.push("{name} comes {last_gap.with_commas()} days after the poll before it")
    }
  }

  for _, twins in polls.group_by(poll => (poll.start, poll.end, poll.sample, poll.findings)) {
    if twins.size > 1 { warnings.push(describe_twins(twins, published)) }
  }

  warnings
}

// The `twins` differ only in pollster or method, so they may be one poll under several names.
fn describe_twins(twins: [Poll], published: Archive) -> Text {
  first = twins[0]
  has_one_method = twins.all(poll => poll.method == first.method)
  names = twins.map(poll => {
    pollster = published.pollster_name(poll.pollster)
    method = if poll.method.is_empty() { "no method" } else { published.method_name(poll.method) }
    if has_one_method { pollster } else { "{pollster} ({method})" }
  })

  "{twins.size} polls of {first.start} to {first.end} have the same sample and figures, and each "
    + "counts: {names.join(", ")}"
}

// Rounding can add half a point to each figure.
fn adds_up_too_high(poll: Poll) -> Bool {
  poll.findings.sum(finding => F64(finding.figure) - 0.5) > 100
}

pub fn about_events(timeline: Timeline) -> List<Text> {
  timeline.too_far.map(
    event => "\"{event.label}\" on {event.date} is too far from the polls to be marked"
  )
}

// Words the headline, and the line of sources below it.
import ./changes { Changes }
import ./drawing { long_date }
import ./lead { Outcome, Race, gap_uncertainty }
import ./polls { Poll, fieldwork }
import ./report { Report }
import ./standings

pub fn of(report: Report) -> Text {
  estimates = report.estimates
  var sentences: List<Text> = [who_leads(Race(estimates).outcome(report.precision), report)]

  left_out = standings.of_all(estimates).filter(it => not estimates.is_in_race(it.party))
  if not left_out.is_empty() {
    names = left_out.map(standing => report.name_of(standing.party)).join(", ")
    sentences.push("Left out for lack of recent polls: {names}.")
  }

  if report.changes is some(changes) { sentences.push(who_moved(changes, report)) }
  sentences.join(" ")
}

fn who_leads(outcome: Outcome, report: Report) -> Text {
  precision = report.precision
  match outcome {
    :alone(only) => {
      (percent, margin) = (precision.text(only.percent), precision.text(only.margin))
      "{report.name_of(only.party)} is on {percent}% (±{margin})."
    }
    :led(top, second) => {
      (leader, rival) = (report.name_of(top.party), report.name_of(second.party))
      gap = precision.text(top.percent - second.percent)
      uncertainty = precision.text(gap_uncertainty(top, second))
      "{leader} leads {rival} by {gap} points (±{uncertainty})."
    }
    :withheld => "No leader can be named."
    :made_by_rounding => "No leader can be named: only rounding makes a lead."
    :denied(top, rival) => {
      ahead = "{report.name_of(top.party)} ahead of {report.name_of(rival.party)}"
      "No leader can be named: no recent poll has {ahead}."
    }
    :too_close(top, rival) => {
      // The two are named in the order of their columns, so that neither seems to be ahead.
      pair = [top.party, rival.party].sorted().map(party => report.name_of(party)).join(" and ")
      gap = "the {precision.text(top.percent - rival.percent)}-point gap between {pair}"
      uncertainty = precision.text(gap_uncertainty(top, rival))
      "Too close to call: {gap} is within its uncertainty (±{uncertainty})."
    }
  }
}

// Lists the parties that moved, in the order of the labels.
fn who_moved(changes: Changes, report: Report) -> Text {
  var moves = List<Text>()
  for standing in standings.of_all(report.estimates) {
    if changes.by_party[standing.party] is some(change) and change.is_move {
      direction = if change.points > 0 { "up" } else { "down" }
      points = report.precision.text(change.points.abs())
      moves.push("{report.name_of(standing.party)} {direction} {points}")
    }
  }

  if moves.is_empty() { return "No clear change since {long_date(changes.since)}." }
  "Since {long_date(changes.since)}: {moves.join(", ")}."
}

// Describes the polls that have dots, and counts the rest of `polls`, which --from hides.
pub fn sources(dotted: [Poll], polls: [Poll]) -> Text {
  (first, last) = fieldwork(dotted)
  count = dotted.size.with_noun("poll", "polls")
  pollsters = Set.of(dotted.map(poll => poll.pollster)).size.with_noun("pollster", "pollsters")
  shown = "{count} from {pollsters}, {long_date(first)} to {long_date(last)}."

  earlier = polls.size - dotted.size
  if earlier == 0 { return shown }
  "{shown} {earlier.with_noun("earlier poll also counts", "earlier polls also count")}."
}

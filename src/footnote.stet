// Words the footnote.
import ./drawing { long_date }
import ./report { Report }
import ./standings
import ./trend { Estimates }
import ./weights { Averaging }

// Says how to read the chart, and owns up if the limit couldn't be kept in the latest figures.
pub fn of(report: Report) -> Text {
  estimates = report.estimates
  Averaging { window, limit } = estimates.smoothing.on(estimates.last_day)
  days = window.with_noun("day", "days")
  lag = window.ceil_div(2).with_noun("day", "days")
  var text = "Dots are polls as published, and larger samples have larger dots. Lines are running "
    + "averages with 95% bands, corrected for each pollster’s lean and for reused interviews. "
    + "The latest figures can lag a fast swing by about {lag}. Margins widen where polls show one. "
    + "No pollster has more than {limit}% of the weight when enough have polled within {days}."

  unmet = standings.of_all(estimates)
    .filter(standing => is_over_limit(estimates, standing.party))
    .map(standing => report.name_of(standing.party))
  if not unmet.is_empty() {
    which = if unmet.size == estimates.parties.size { "" } else { " of {unmet.join(", ")}" }
    text.add(" Too few had for the latest figures{which}.")
  }

  if report.changes is some(changes) {
    both_ways = if report.precision is :whole { " both before and after rounding" } else { "" }
    text.add(" Changes are from the figures as they stood on {long_date(changes.since)}, not from ")
    text.add("the line, and are bold if they exceed their uncertainty{both_ways}.")
  }

  text
}

// Whether some pollster has more than the limit in a party's last figure, for want of others.
fn is_over_limit(estimates: Estimates, party: Size) -> Bool {
  var totals = Map<Text, F64>()
  for at, report in estimates.trends[party].houses {
    totals.get_or_insert(estimates.houses[at].pollster, 0) += report.latest_share
  }

  // The allowance is for rounding in these sums, and is less than one of `shares.all_parts`.
  totals.any((_, total) => total > F64(estimates.smoothing.limit) / 100 + 1e-10)
}

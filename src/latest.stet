// The latest figures, and the sentence that sums them up.
import ./lead { Standing, gap_uncertainty }
import ./trend { Estimates, Point }

pub fn last_point(estimates: Estimates, party: Size) -> Point {
  estimates.trends[party].points.last() else panic("every party has a poll")
}

// A party is current if it has been polled within the window.
pub fn is_current(estimates: Estimates, party: Size) -> Bool {
  last_point(estimates, party).day == estimates.last_day
}

// Every party's last figure, with the highest first.
pub fn standings(estimates: Estimates) -> List<Standing> {
  ranked = List
    .filled_by(estimates.trends.size, party => party)
    .sorted_by(party => -last_point(estimates, party).percent)

  ranked.map(party => {
    point = last_point(estimates, party)
    Standing.rounded(party, point.percent, point.margin)
  })
}

pub fn current_standings(estimates: Estimates) -> List<Standing> {
  standings(estimates).filter(standing => is_current(estimates, standing.party))
}

// Whether some pollster has more than the limit in a party's last figure, for want of others.
pub fn is_over_limit(estimates: Estimates, party: Size) -> Bool {
  var totals = Map<Text, F64>()
  for at, report in estimates.trends[party].houses {
    totals.get_or_insert(estimates.houses[at].pollster, 0) += report.latest_share
  }

  // The allowance is for rounding in these sums, and is less than one part of the whole.
  totals.any((_, total) => total > F64(estimates.averaging.limit) / 100 + 1e-10)
}

pub fn verdict(estimates: Estimates, parties: [Text]) -> Text {
  race = race_summary(current_standings(estimates), parties)
  lapsed = standings(estimates).filter(standing => not is_current(estimates, standing.party))
  if lapsed.is_empty() { return race }

  names = lapsed.map(standing => parties[standing.party]).join(", ")
  "{race} Left out for lack of recent polls: {names}."
}

// `ranked` has the highest first.
fn race_summary(ranked: [Standing], parties: [Text]) -> Text {
  if ranked is [only] {
    return "{parties[only.party]} is on {only.percent}% (±{only.margin})."
  }

  if lead.leader(ranked) is some(at) {
    (leader, second) = (ranked[at], ranked[1])
    gap = "{leader.percent - second.percent} points (±{gap_uncertainty(leader, second)})"
    return "{parties[leader.party]} leads {parties[second.party]} by {gap}."
  }

  top = ranked[0]
  rival = ranked[1..].first_where(
    other => top.percent - other.percent <= gap_uncertainty(top, other)
  ) else panic("nobody leads, so some gap is within its uncertainty")

  // The two are named in the order of their columns, so that neither seems to be ahead.
  pair = "{parties[min(top.party, rival.party)]} and {parties[max(top.party, rival.party)]}"
  gap = "the {top.percent - rival.percent}-point gap between {pair}"
  "Too close to call: {gap} is within its uncertainty (±{gap_uncertainty(top, rival)})."
}

// The latest figures, and the sentence that sums them up.
import ./archive { Archive }
import ./lead { Precision, Race, Standing, gap_uncertainty, has_highest_first, is_clear_of }
import ./polls { all_deny_lead, is_never_ahead }
import ./status { is_dropped_by_three }
import ./trend { Estimates }
import ./windows { Smoothing }

pub fn standing_of(estimates: Estimates, party: Size) -> Standing {
  point = estimates.last_point(party)
  Standing.rounded(party, point.percent, point.margin)
}

// Every party's last figure, with the highest first. Those that are level once they're rounded go
// by their exact figures.
pub fn standings(estimates: Estimates) -> List<Standing> {
  claim has_highest_first(result) and result.size == estimates.trends.size
  claim every party in 0..estimates.trends.size { result.has(standing_of(estimates, party)) }
  claim every standing in result { standing == standing_of(estimates, standing.party) }

  List
    .filled_by(estimates.trends.size, party => standing_of(estimates, party))
    .sorted_by(standing => -estimates.last_point(standing.party).percent)
    .sorted_by(standing => -standing.percent)
}

pub fn standings_in_race(estimates: Estimates) -> List<Standing> {
  claim has_highest_first(result)
  claim every standing in result { estimates.is_in_race(standing.party) }

  // No rival is overlooked.
  claim every party in 0..estimates.trends.size {
    if estimates.is_in_race(party) { result.has(standing_of(estimates, party)) }
  }

  standings(estimates).filter(standing => estimates.is_in_race(standing.party))
}

// The standings of the parties whose lines reach a plot that starts on `first_day`.
pub fn shown_standings(estimates: Estimates, first_day: Int) -> List<Standing> {
  claim has_highest_first(result)

  // No figure is changed, and no party with a recent poll is hidden if the latest poll is shown.
  claim every standing in result { standing == standing_of(estimates, standing.party) }
  claim every party in 0..estimates.trends.size {
    if estimates.is_in_race(party) and first_day <= estimates.last_day {
      result.has(standing_of(estimates, party))
    }
  }

  standings(estimates).filter(standing => estimates.last_point(standing.party).day >= first_day)
}

fn race_by_figures(estimates: Estimates, precision: Precision) -> Race {
  // A leader has a recent poll, and is clear of every rival, even one that has just been left out.
  // That's so both as the figures are printed and in tenths.
  claim if result is :led(top, _) {
    estimates.is_in_race(top.party) and every party in 0..estimates.trends.size {
      if party != top.party and estimates.trends[party].status is not :gone {
        is_clear_of(top, standing_of(estimates, party).printed(precision))
          and is_clear_of(standing_of(estimates, top.party), standing_of(estimates, party))
      }
    }
  }

  still_rivals =
    standings(estimates).filter(standing => estimates.trends[standing.party].status is :still_rival)

  lead.printed_race(standings_in_race(estimates), still_rivals, precision)
}

// The figures can take a swing for new pollsters' leans, so a lead has to show in some poll too.
fn race_of(estimates: Estimates, precision: Precision) -> Race {
  // The polls only ever take a lead away, and the highest rival that denies it is named.
  claim if result is :denied(top, rival) {
    race_by_figures(estimates, precision) is :led(first, _)
      and top == first
      and rival.party != top.party
      and estimates.is_in_race(rival.party)
      and all_deny_lead(estimates.recent_polls, top.party, rival.party)
      and every other in standings_in_race(estimates) {
        if other.party != top.party and other.percent > rival.percent {
          not all_deny_lead(estimates.recent_polls, top.party, other.party)
        }
      }
  } else {
    result == race_by_figures(estimates, precision)
  }

  claim if result is :led(top, _) {
    every party in 0..estimates.trends.size {
      if party != top.party and estimates.is_in_race(party) {
        not all_deny_lead(estimates.recent_polls, top.party, party)
      }
    }
  }

  race = race_by_figures(estimates, precision)
  :led(top, _) = race else return race
  unbeaten = standings_in_race(estimates).first_where(rival => {
    rival.party != top.party and is_never_ahead(top.party, rival.party, estimates.recent_polls)
  })

  if unbeaten is some(rival) { :denied(top, rival) } else { race }
}

// The party that the headline names as leading.
pub fn named_leader(estimates: Estimates, precision: Precision) -> Size? {
  if race_of(estimates, precision) is :led(top, _) { top.party } else { none }
}

// A party that three of its pollsters have dropped has no recent poll, so it's never named.
pub proof fn a_dropped_party_never_leads(
  published: Archive,
  smoothing: Smoothing,
  precision: Precision,
  party: Size,
) {
  require party < published.parties.size and is_dropped_by_three(party, published.polls)
  claim if trend.estimate(published, smoothing) returns estimates {
    if estimates.is_in_race(party) returns is_so { not is_so }
  }

  claim if trend.estimate(published, smoothing) returns estimates {
    if named_leader(estimates, precision) returns leader { leader != party }
  }
}

// No party is named against all of the recent polls that compare it with a rival in the race.
pub proof fn no_party_leads_against_every_recent_poll(
  published: Archive,
  smoothing: Smoothing,
  precision: Precision,
  party: Size,
  rival: Size,
) {
  require rival < published.parties.size and rival != party

  spec today = published.polls.map(poll => poll.day()).max() else 0
  spec recent = published.polls.filter(poll => today - poll.day() <= smoothing.on(today).window)

  require all_deny_lead(recent, party, rival)

  claim if trend.estimate(published, smoothing) returns estimates {
    if named_leader(estimates, precision) returns leader {
      leader != party or not estimates.is_in_race(rival)
    }
  }
}

// Whether some pollster has more than the limit in a party's last figure, for want of others.
pub fn is_over_limit(estimates: Estimates, party: Size) -> Bool {
  var totals = Map<Text, F64>()
  for at, report in estimates.trends[party].houses {
    totals.get_or_insert(estimates.houses[at].pollster, 0) += report.latest_share
  }

  // The allowance is for rounding in these sums, and is less than one of `shares.all_parts`.
  totals.any((_, total) => total > F64(estimates.smoothing.limit) / 100 + 1e-10)
}

pub fn verdict(estimates: Estimates, parties: [Text], precision: Precision) -> Text {
  race = race_summary(race_of(estimates, precision), parties, precision)
  left_out = standings(estimates).filter(standing => not estimates.is_in_race(standing.party))
  if left_out.is_empty() { return race }

  names = left_out.map(standing => parties[standing.party]).join(", ")
  "{race} Left out for lack of recent polls: {names}."
}

fn race_summary(race: Race, parties: [Text], precision: Precision) -> Text {
  match race {
    :alone(only) => {
      (percent, margin) = (precision.text(only.percent), precision.text(only.margin))
      "{parties[only.party]} is on {percent}% (±{margin})."
    }
    :led(top, second) => {
      gap = precision.text(top.percent - second.percent)
      uncertainty = precision.text(gap_uncertainty(top, second))
      "{parties[top.party]} leads {parties[second.party]} by {gap} points (±{uncertainty})."
    }
    :withheld => "No leader can be named."
    :made_by_rounding => "No leader can be named: only rounding makes a lead."
    :denied(top, rival) => {
      ahead = "{parties[top.party]} ahead of {parties[rival.party]}"
      "No leader can be named: no recent poll has {ahead}."
    }
    :too_close(top, rival) => {
      // The two are named in the order of their columns, so that neither seems to be ahead.
      pair = "{parties[min(top.party, rival.party)]} and {parties[max(top.party, rival.party)]}"
      gap = "the {precision.text(top.percent - rival.percent)}-point gap between {pair}"
      uncertainty = precision.text(gap_uncertainty(top, rival))
      "Too close to call: {gap} is within its uncertainty (±{uncertainty})."
    }
  }
}

// Decides who leads by the latest figures.
import ./archive { Archive }
import ./lead { Race, is_clear_of }
import ./polls { all_deny_lead, is_never_ahead }
import ./standings { Precision, standing_of }
import ./status { is_dropped_by_three }
import ./trend { Estimates }
import ./windows { Smoothing }

fn race_by_figures(estimates: Estimates, precision: Precision) -> Race {
  // A leader has a recent poll, and is clear of every rival, even one that has just been left out.
  // That's so both as the figures are printed and in tenths.
  claim if result is :led(top, _) {
    estimates.is_in_race(top.party) and every party in 0..estimates.trends.size {
      if party != top.party and estimates.trends[party].status is not :gone {
        is_clear_of(top, standing_of(estimates, party).printed(precision))
          and is_clear_of(standing_of(estimates, top.party), standing_of(estimates, party))
      }
    }
  }

  still_rivals = standings.of_all(estimates)
    .filter(standing => estimates.trends[standing.party].status is :still_rival)

  lead.printed_race(standings.in_race(estimates), still_rivals, precision)
}

// The figures can take a swing for new pollsters' leans, so a lead has to show in some poll too.
pub fn race_of(estimates: Estimates, precision: Precision) -> Race {
  // The polls only ever take a lead away, and the highest rival that denies it is named.
  claim if result is :denied(top, rival) {
    race_by_figures(estimates, precision) is :led(first, _)
      and top == first
      and rival.party != top.party
      and estimates.is_in_race(rival.party)
      and all_deny_lead(estimates.recent_polls, top.party, rival.party)
      and every other in standings.in_race(estimates) {
        if other.party != top.party and other.percent > rival.percent {
          not all_deny_lead(estimates.recent_polls, top.party, other.party)
        }
      }
  } else {
    result == race_by_figures(estimates, precision)
  }

  claim if result is :led(top, _) {
    every party in 0..estimates.trends.size {
      if party != top.party and estimates.is_in_race(party) {
        not all_deny_lead(estimates.recent_polls, top.party, party)
      }
    }
  }

  race = race_by_figures(estimates, precision)
  :led(top, _) = race else return race
  unbeaten = standings.in_race(estimates).first_where(rival => {
    rival.party != top.party and is_never_ahead(top.party, rival.party, estimates.recent_polls)
  })

  if unbeaten is some(rival) { :denied(top, rival) } else { race }
}

// The party that the headline names as leading.
pub fn named_leader(estimates: Estimates, precision: Precision) -> Size? {
  if race_of(estimates, precision) is :led(top, _) { top.party } else { none }
}

// A party that three of its pollsters have dropped has no recent poll, so it's never named.
pub proof fn a_dropped_party_never_leads(
  published: Archive,
  smoothing: Smoothing,
  precision: Precision,
  party: Size,
) {
  require party < published.parties.size and is_dropped_by_three(party, published.polls)
  claim if trend.estimate(published, smoothing) returns estimates {
    if estimates.is_in_race(party) returns is_so { not is_so }
  }

  claim if trend.estimate(published, smoothing) returns estimates {
    if named_leader(estimates, precision) returns leader { leader != party }
  }
}

// No party is named against all of the recent polls that compare it with a rival in the race.
pub proof fn no_party_leads_against_every_recent_poll(
  published: Archive,
  smoothing: Smoothing,
  precision: Precision,
  party: Size,
  rival: Size,
) {
  require rival < published.parties.size and rival != party

  spec today = published.polls.map(poll => poll.day()).max() else 0
  spec recent = published.polls.filter(poll => today - poll.day() <= smoothing.on(today).window)

  require all_deny_lead(recent, party, rival)

  claim if trend.estimate(published, smoothing) returns estimates {
    if named_leader(estimates, precision) returns leader {
      leader != party or not estimates.is_in_race(rival)
    }
  }
}

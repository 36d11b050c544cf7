// Proves what the rule on who leads means for a reader.
part of lead

import ../archive { Archive }
import ../status { is_dropped_by_three }
import ../windows { Smoothing }

// However the figures are printed, the party that the headline names really is ahead if every
// party's real support is within its margin in tenths.
pub proof fn the_named_leader_is_really_ahead(race: Race, precision: Precision, real: [Points]) {
  require not race.ranked.is_empty() and has_highest_first(race.ranked)
  require real.size == race.ranked.size
  require every at, standing in race.ranked {
    standing.percent - standing.margin <= real[at] <= standing.percent + standing.margin
  }

  claim if race.outcome(precision) is :led(top, _) {
    top.party == race.ranked[0].party and every at in 1..real.size { real[at] < real[0] }
  }
}

// If the headline says that no recent poll has one party ahead of another, that's so, and no other
// such rival has a higher figure.
pub proof fn the_highest_rival_that_denies_a_lead_is_named(
  estimates: Estimates,
  precision: Precision,
) {
  require not Race(estimates).ranked.is_empty()

  claim if Race(estimates).outcome(precision) returns outcome {
    if outcome is :denied(top, rival) {
      rival.party != top.party
        and estimates.is_in_race(rival.party)
        and all_deny_lead(estimates.recent_polls, top.party, rival.party)
        and every other in standings.in_race(estimates) {
          if other.party != top.party and other.percent > rival.percent {
            not all_deny_lead(estimates.recent_polls, top.party, other.party)
          }
        }
    }
  }
}

// A party that three of its pollsters have dropped has no recent poll, so it's never named.
pub proof fn a_dropped_party_never_leads(
  published: Archive,
  smoothing: Smoothing,
  precision: Precision,
  party: Size,
) {
  require party < published.parties.size and is_dropped_by_three(party, published.polls)
  claim if trend.estimate(published, smoothing) returns estimates {
    if estimates.is_in_race(party) returns is_so { not is_so }
  }

  claim if trend.estimate(published, smoothing) returns estimates {
    if named_leader(estimates, precision) returns leader { leader != party }
  }
}

// No party is named against all of the recent polls that compare it with a rival in the race.
pub proof fn no_party_leads_against_every_recent_poll(
  published: Archive,
  smoothing: Smoothing,
  precision: Precision,
  party: Size,
  rival: Size,
) {
  require rival < published.parties.size and rival != party

  spec today = published.polls.map(poll => poll.day()).max() else 0
  spec recent = published.polls.filter(poll => today - poll.day() <= smoothing.on(today).window)

  require all_deny_lead(recent, party, rival)

  claim if trend.estimate(published, smoothing) returns estimates {
    if named_leader(estimates, precision) returns leader {
      leader != party or not estimates.is_in_race(rival)
    }
  }
}

// Decides who leads, if anyone does. The whole rule is in `Race.outcome`, and it goes by the
// figures as they're printed, so a reader can check it.
part proofs/lead

import ./polls { Poll }
import ./standings { Points, Precision, Standing, has_highest_first, standing_of }
import ./trend { Estimates }

// What the rule goes by. `ranked` has the parties in the race, with the highest first.
pub data Race { ranked: List<Standing>, still_rivals: List<Standing>, recent_polls: [Poll] }

pub fn Race.new(estimates: Estimates) -> Race {
  claim result.ranked == standings.in_race(estimates)
  claim result.recent_polls == estimates.recent_polls

  // No rival is overlooked, and none is made up.
  claim every party, trend in estimates.trends {
    if trend.status is :still_rival { result.still_rivals.has(standing_of(estimates, party)) }
  }

  claim every rival in result.still_rivals {
    estimates.trends[rival.party].status is :still_rival
      and rival == standing_of(estimates, rival.party)
  }

  Race {
    ranked: standings.in_race(estimates),
    still_rivals: standings.of_all(estimates)
      .filter(standing => estimates.trends[standing.party].status is :still_rival),
    recent_polls: estimates.recent_polls,
  }
}

// What the headline says, with the parties that it names. Any figures that it gives are as printed.
pub type Outcome =
  | alone(only: Standing)
  | too_close(top: Standing, rival: Standing)
  | withheld  // Only a rival that's left out stands in the way of a lead.
  | made_by_rounding  // The whole numbers show a lead, but the tenths don't.
  | denied(top: Standing, rival: Standing)  // The figures show a lead, but no recent poll does.
  | led(top: Standing, second: Standing)

// The first condition that the top party fails gives the outcome. README.md has the same order.
pub fn Race.outcome(self, precision: Precision) -> Outcome {
  require not @ranked.is_empty()
  proved require has_highest_first(@ranked)

  spec first = @ranked[0].printed(precision)
  spec others = @ranked[1..]
  spec clears_others = others.all(rival => is_clear_of(first, rival.printed(precision)))
  spec leads_as_printed = others.size > 0
    and clears_others
    and @still_rivals.all(rival => is_clear_of(first, rival.printed(precision)))
  spec leads_in_tenths = others.all(rival => is_clear_of(@ranked[0], rival))
    and @still_rivals.all(rival => is_clear_of(@ranked[0], rival))
  spec is_denied = others.any(rival => all_deny_lead(@recent_polls, first.party, rival.party))

  claim (result is :led(_, _)) == (leads_as_printed and leads_in_tenths and not is_denied)

  // The headline gives the right reason, and names the right parties.
  claim match result {
    :alone(only) => others.size == 0 and only == first
    :too_close(top, rival) => top == first
      and others.any(other => other.printed(precision) == rival)
      and 0 <= top.percent - rival.percent <= top.margin + rival.margin
    :withheld => others.size > 0 and clears_others and not leads_as_printed
    :made_by_rounding => leads_as_printed and not leads_in_tenths
    :denied(top, rival) => top == first
      and leads_as_printed
      and leads_in_tenths
      and others.has(rival)
      and all_deny_lead(@recent_polls, top.party, rival.party)
      and every other in others {
        other.percent <= rival.percent or not all_deny_lead(@recent_polls, top.party, other.party)
      }
    :led(top, second) => top == first and second == @ranked[1].printed(precision)
  }

  (top, rivals) = (@ranked[0], @ranked[1..])
  printed = top.printed(precision)
  if rivals.is_empty() { return :alone(printed) }

  if first_too_close(top, rivals, precision) is some(rival) { return :too_close(printed, rival) }
  if first_too_close(top, @still_rivals, precision) is not none { return :withheld }

  // Whole numbers can widen a gap and narrow its uncertainty, so a lead has to hold in tenths too.
  if first_too_close(top, rivals, :tenths) is not none
      or first_too_close(top, @still_rivals, :tenths) is not none {
    return :made_by_rounding
  }

  // The figures can take a swing for new pollsters' leans, so a lead has to show in some poll too.
  if rivals.first_where(it => is_never_ahead(top.party, it.party, @recent_polls)) is some(rival) {
    return :denied(printed, rival)
  }

  :led(printed, rivals[0].printed(precision))
}

// The party that the headline names as leading.
pub fn named_leader(estimates: Estimates, precision: Precision) -> Size? {
  // A leader is in the race, and is clear of every rival, even one that has just been left out.
  // That's so both as the figures are printed and in tenths.
  claim if result is some(leader) {
    estimates.is_in_race(leader) and every party, trend in estimates.trends {
      if party != leader and trend.status is not :gone {
        is_clear_of(standing_of(estimates, leader), standing_of(estimates, party))
          and is_clear_of(
            standing_of(estimates, leader).printed(precision),
            standing_of(estimates, party).printed(precision),
          )
      }
    }
  }

  // Nor do the recent polls all deny its lead over any party in the race.
  claim if result is some(leader) {
    every party in 0..estimates.trends.size {
      if party != leader and estimates.is_in_race(party) {
        not all_deny_lead(estimates.recent_polls, leader, party)
      }
    }
  }

  if Race(estimates).outcome(precision) is :led(top, _) { top.party } else { none }
}

// The margins are added, since a poll that overstates one party tends to understate its rival.
pub fn gap_uncertainty(a: Standing, b: Standing) -> Points { a.margin + b.margin }

spec fn is_clear_of(top: Standing, rival: Standing) -> Bool {
  top.percent - rival.percent > top.margin + rival.margin
}

// Returns the first rival whose gap to `top` is within its uncertainty, as that rival is printed.
fn first_too_close(top: Standing, rivals: [Standing], precision: Precision) -> Standing? {
  claim match result {
    some(close) => rivals.any(rival => rival.printed(precision) == close)
      and not is_clear_of(top.printed(precision), close)
    none => rivals.all(rival => is_clear_of(top.printed(precision), rival.printed(precision)))
  }

  ahead = top.printed(precision)
  for rival in rivals {
    behind = rival.printed(precision)
    if ahead.percent - behind.percent <= gap_uncertainty(ahead, behind) { return behind }
  }

  none
}

// Some of the polls report both parties, and none of those has `party` strictly ahead.
spec fn all_deny_lead(polls: [Poll], party: Size, rival: Size) -> Bool {
  polls.any(poll => poll.figure(party) is not none and poll.figure(rival) is not none)
    and every poll in polls {
      if poll.figure(party) is some(own) and poll.figure(rival) is some(other) { own <= other }
    }
}

fn is_never_ahead(party: Size, rival: Size, polls: [Poll]) -> Bool {
  claim result == all_deny_lead(polls, party, rival)

  var is_compared = false
  for poll in polls {
    (some(own), some(other)) = (poll.figure(party), poll.figure(rival)) else continue
    if own > other { return false }
    is_compared = true
  }

  is_compared
}

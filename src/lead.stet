// Decides whether anyone leads. It goes by the figures as they're printed, so a reader can check
// it.
import ./standings { Points, Precision, Standing, has_highest_first }

// The margins are added, since a poll that overstates one party tends to understate its rival.
pub fn gap_uncertainty(a: Standing, b: Standing) -> Points { a.margin + b.margin }

pub spec fn is_clear_of(top: Standing, rival: Standing) -> Bool {
  top.percent - rival.percent > top.margin + rival.margin
}

spec fn is_clear_of_all(standings: [Standing], at: Int) -> Bool {
  0 <= at < standings.size
    and every other, rival in standings { other == at or is_clear_of(standings[at], rival) }
}

// Returns the position of the party whose gap to every other exceeds that gap's uncertainty. A
// party with no rivals doesn't lead.
pub fn leader(standings: [Standing]) -> Size? {
  claim if result is some(at) { standings.size >= 2 and is_clear_of_all(standings, at) }
  claim if result is none and standings.size >= 2 {
    every at in 0..standings.size { not is_clear_of_all(standings, at) }
  }

  if standings.size < 2 { return none }
  top = try standings.find_max_by(standing => standing.percent)
  for at, rival in standings {
    gap = standings[top].percent - rival.percent
    if at != top and gap <= gap_uncertainty(standings[top], rival) { return none }
  }

  top
}

// What the headline says, with the parties that it names.
pub type Race =
  | alone(only: Standing)
  | led(top: Standing, second: Standing)
  | too_close(top: Standing, rival: Standing)
  | withheld  // Only a rival with no recent poll stands in the way of a lead.
  | made_by_rounding  // The whole numbers show a lead, but the tenths don't.
  | denied(top: Standing, rival: Standing)  // The figures show a lead, but no recent poll does.

// The `still_rivals` can't be named themselves.
pub fn race(ranked: [Standing], still_rivals: [Standing]) -> Race {
  require not ranked.is_empty()
  proved require has_highest_first(ranked)
  claim match result {
    :alone(only) => ranked.size == 1 and only == ranked[0]
    :led(top, second) => ranked.size >= 2
      and is_clear_of_all(ranked, 0)
      and top == ranked[0]
      and second == ranked[1]
      and still_rivals.all(rival => is_clear_of(top, rival))
    :withheld => ranked.size >= 2
      and is_clear_of_all(ranked, 0)
      and still_rivals.any(rival => not is_clear_of(ranked[0], rival))
    :too_close(top, rival) => top == ranked[0]
      and ranked[1..].has(rival)
      and 0 <= top.percent - rival.percent <= top.margin + rival.margin
    :made_by_rounding | :denied(_, _) => false
  }

  top = ranked[0]
  if ranked.size == 1 { return :alone(top) }
  if leader(ranked) is not none {
    is_blocked =
      still_rivals.any(other => top.percent - other.percent <= gap_uncertainty(top, other))
    return if is_blocked { :withheld } else { :led(top, ranked[1]) }
  }

  rival = ranked[1..].first_where(
    other => top.percent - other.percent <= gap_uncertainty(top, other)
  ) else panic("nobody leads, so some gap is within its uncertainty")
  :too_close(top, rival)
}

// The race by the figures as they're printed. Whole numbers can widen a gap and narrow its
// uncertainty, so a lead has to hold in tenths too.
pub fn printed_race(ranked: [Standing], still_rivals: [Standing], precision: Precision) -> Race {
  require not ranked.is_empty()
  proved require has_highest_first(ranked)

  spec first = ranked[0].printed(precision)
  spec leads_in_tenths = ranked[1..].all(rival => is_clear_of(ranked[0], rival))
    and still_rivals.all(rival => is_clear_of(ranked[0], rival))
  spec leads_as_printed = ranked[1..].all(rival => is_clear_of(first, rival.printed(precision)))
    and still_rivals.all(rival => is_clear_of(first, rival.printed(precision)))
  claim (result is :led(_, _)) == (ranked.size >= 2 and leads_in_tenths and leads_as_printed)

  // The headline is given the figures that the labels show.
  claim match result {
    :alone(only) => ranked.size == 1 and only == first
    :led(top, second) => top == first and second == ranked[1].printed(precision)
    :withheld => ranked.size >= 2
      and ranked[1..].all(rival => is_clear_of(first, rival.printed(precision)))
      and still_rivals.any(rival => not is_clear_of(first, rival.printed(precision)))
    :made_by_rounding => ranked.size >= 2 and leads_as_printed and not leads_in_tenths
    :too_close(top, rival) => top == first
      and ranked[1..].any(other => other.printed(precision) == rival)
      and 0 <= top.percent - rival.percent <= top.margin + rival.margin
    :denied(_, _) => false
  }

  printed = race(
    ranked.map(standing => standing.printed(precision)),
    still_rivals.map(standing => standing.printed(precision)),
  )
  if printed is :led(_, _) and race(ranked, still_rivals) is not :led(_, _) {
    :made_by_rounding
  } else {
    printed
  }
}

// However the figures are printed, the party that the headline names really is ahead if every
// party's real support is within its margin in tenths.
pub proof fn rounding_never_names_the_wrong_leader(
  ranked: [Standing],
  still_rivals: [Standing],
  precision: Precision,
  real: [Points],
) {
  require not ranked.is_empty() and has_highest_first(ranked) and real.size == ranked.size
  require every at, standing in ranked {
    standing.percent - standing.margin <= real[at] <= standing.percent + standing.margin
  }

  claim if printed_race(ranked, still_rivals, precision) is :led(top, _) {
    top.party == ranked[0].party and every at in 1..real.size { real[at] < real[0] }
  }
}

// If every party's real support is within its margin, the party that's named really is ahead.
pub proof fn the_named_leader_is_really_ahead(standings: [Standing], real: [Points]) {
  require real.size == standings.size
  require every at, standing in standings {
    standing.percent - standing.margin <= real[at] <= standing.percent + standing.margin
  }

  claim if leader(standings) is some(named) {
    every at, support in real { at == named or support < real[named] }
  }
}

// Proves that discounted polls never count for more interviews than were done.
//
// An interview is given as the positions of the polls that use it. Fractions are in whole numbers
// of which `unit` make 1, and the proof holds for any `unit`, however fine.
part of overlap

proof fn sharing_is_mutual(a: Poll, b: Poll) {
  claim shared_interviews(a, b) == shared_interviews(b, a)
}

spec fn used_by_both(interviews: [List<Int>], a: Int, b: Int) -> Int {
  interviews.count(users => users.has(a) and users.has(b))
}

// Take any interviews, of which each poll uses as many as its sample, and no two polls share more
// than they're taken to. Let each poll count each of its interviews at its `rates` entry, which is
// at most its sample over its `total_uses`, as in `reuse`. Then all of the polls together count for
// no more interviews than there are.
pub proof fn interviews_count_no_more_than_once(
  polls: [Poll],
  interviews: [List<Int>],
  rates: [Int],
  unit: Int,
) {
  require rates.size == polls.size and unit > 0
  require every a, poll in polls { interviews.count(users => users.has(a)) == poll.sample }
  require every a, poll in polls {
    every b, other in polls {
      used_by_both(interviews, a, b) <= shared_interviews(poll, other)
    }
  }

  require every a, poll in polls {
    0 <= rates[a] and rates[a] * total_uses(poll, polls) <= unit * poll.sample
  }

  claim range_list(0, polls.size).sum(a => rates[a] * polls[a].sample) <= unit * interviews.size

  // Each use of an interview gets a score. An interview's scores add up to at most 1, and a poll's
  // add up to at least what it counts for.
  all = range_list(0, polls.size)
  prove every users in interviews { all.sum(a => score(users, a, rates, unit)) <= unit * unit } by {
    an_interview_scores_at_most_one(users, rates, unit)
  }

  prove every a in all {
    unit * (rates[a] * polls[a].sample) <= interviews.sum(users => score(users, a, rates, unit))
  } by {
    uses_add_up(interviews, a, polls.size)
    sum_le(all, b => used_by_both(interviews, a, b), b => shared_interviews(polls[a], polls[b]))
    a_poll_scores_what_it_counts_for(
      interviews,
      a,
      rates,
      unit,
      polls[a].sample,
      total_uses(polls[a], polls),
    )
  }

  sum_by_rows_or_columns(
    interviews,
    all,
    (users, a) => score(users, a, rates, unit),
    users => all.sum(a => score(users, a, rates, unit)),
    a => interviews.sum(users => score(users, a, rates, unit)),
  )
  sum_le(interviews, users => all.sum(a => score(users, a, rates, unit)), _ => unit * unit)
  sum_le(
    all,
    a => unit * (rates[a] * polls[a].sample),
    a => interviews.sum(users => score(users, a, rates, unit)),
  )
  sum_scaled(all, unit, a => rates[a] * polls[a].sample, a => unit * (rates[a] * polls[a].sample))
}

spec fn times_used(users: [Int], poll_count: Int) -> Int {
  range_list(0, poll_count).count(a => users.has(a))
}

// For an interview that's used n times, this is 2r - nr² at the rate r. That's at most 1/n.
spec fn score(users: [Int], a: Int, rates: [Int], unit: Int) -> Int {
  opaque
  rate = rates.get(a) else 0
  if users.has(a) {
    2 * unit * rate - times_used(users, rates.size) * rate * rate
  } else {
    0
  }
}

proof fn an_interview_scores_at_most_one(users: [Int], rates: [Int], unit: Int) {
  claim range_list(0, rates.size).sum(a => score(users, a, rates, unit)) <= unit * unit

  (all, n) = (range_list(0, rates.size), times_used(users, rates.size))
  prove every a in all {
    n * score(users, a, rates, unit) <= unit * unit * (if users.has(a) { 1 } else { 0 })
  } by {
    // The two sides differ by this square.
    prove (unit - n * rates[a]) * (unit - n * rates[a]) >= 0
  }

  // Adding that up over the n users gives n times the claim.
  sum_scaled(all, n, a => score(users, a, rates, unit), a => n * score(users, a, rates, unit))
  sum_le(
    all,
    a => n * score(users, a, rates, unit),
    a => unit * unit * (if users.has(a) { 1 } else { 0 }),
  )
  sum_scaled(
    all,
    unit * unit,
    a => if users.has(a) { 1 } else { 0 },
    a => unit * unit * (if users.has(a) { 1 } else { 0 }),
  )
  prove all.sum(a => if users.has(a) { 1 } else { 0 }) == n
  prove if n == 0 { all.sum(a => score(users, a, rates, unit)) == 0 }
}

// How many times in all the interviews of poll `a` are used.
spec fn uses_of(interviews: [List<Int>], a: Int, poll_count: Int) -> Int {
  interviews.sum(users => if users.has(a) { times_used(users, poll_count) } else { 0 })
}

proof fn uses_add_up(interviews: [List<Int>], a: Int, poll_count: Int) {
  claim uses_of(interviews, a, poll_count)
    == range_list(0, poll_count).sum(b => used_by_both(interviews, a, b))

  sum_by_rows_or_columns(
    interviews,
    range_list(0, poll_count),
    (users, b) => if users.has(a) and users.has(b) { 1 } else { 0 },
    users => if users.has(a) { times_used(users, poll_count) } else { 0 },
    b => used_by_both(interviews, a, b),
  )
}

proof fn scores_add_up(interviews: [List<Int>], a: Int, rates: [Int], unit: Int) {
  require 0 <= a < rates.size
  claim interviews.sum(users => score(users, a, rates, unit))
    == 2 * unit * rates[a] * interviews.count(users => users.has(a))
      - uses_of(interviews, a, rates.size) * rates[a] * rates[a]

  if interviews.size > 0 {
    scores_add_up(interviews[..interviews.size - 1], a, rates, unit)
  }
}

proof fn a_poll_scores_what_it_counts_for(
  interviews: [List<Int>],
  a: Int,
  rates: [Int],
  unit: Int,
  sample: Int,
  total: Int,
) {
  require 0 <= a < rates.size and interviews.count(users => users.has(a)) == sample
  require uses_of(interviews, a, rates.size) <= total
  require 0 <= rates[a] and rates[a] * total <= unit * sample
  claim unit * (rates[a] * sample) <= interviews.sum(users => score(users, a, rates, unit))

  scores_add_up(interviews, a, rates, unit)

  // The rate is low enough that the second term takes away no more than half of the first.
  prove uses_of(interviews, a, rates.size) * rates[a] * rates[a] <= unit * sample * rates[a]
}

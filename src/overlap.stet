// Works out how much of each poll is interviews that its pollster's other polls use too.
//
// A poll's interviews are taken to be spread evenly over its days in the field. On a day that two
// polls of one pollster share, the smaller batch is taken to be a part of the larger.
part proofs/overlap

import ./polls { Poll }

pub fn field_days(poll: Poll) -> Int { poll.end.day_number() - poll.start.day_number() + 1 }

fn shared_interviews(a: Poll, b: Poll) -> Int {
  claim never panics
  claim 0 <= result <= min(a.sample, b.sample)
  claim if a == b { result == a.sample }

  // Only polls of one pollster whose fieldwork overlaps share any, and those always do.
  claim (result > 0)
    == (a.pollster == b.pollster
      and a.start.day_number() <= b.end.day_number()
      and b.start.day_number() <= a.end.day_number())

  // They share at least as many as the smaller of them did on the days that they have in common.
  spec both = min(a.end.day_number(), b.end.day_number())
    + 1
    - max(a.start.day_number(), b.start.day_number())
  claim if a.pollster == b.pollster {
    result * field_days(a) >= a.sample * both or result * field_days(b) >= b.sample * both
  }

  first = max(a.start.day_number(), b.start.day_number())
  last = min(a.end.day_number(), b.end.day_number())
  if a.pollster != b.pollster or last < first { return 0 }

  days = last - first + 1
  min((a.sample * days).ceil_div(field_days(a)), (b.sample * days).ceil_div(field_days(b)))
}

// How many times a poll's interviews are used in all, by it and by the others.
spec fn total_uses(poll: Poll, polls: [Poll]) -> Int {
  polls.sum(other => shared_interviews(poll, other))
}

fn count_uses(polls: [Poll]) -> List<Int> {
  require polls.map(poll => poll.start).is_sorted()
  claim result.size == polls.size
  claim every i, poll in polls { result[i] == total_uses(poll, polls) }

  var totals = polls.map(poll => Int(poll.sample))
  for i, poll in polls {
    // The earlier polls' totals are complete, and the later ones have what they share with those.
    invariant every k in 0..i { totals[k] == total_uses(polls[k], polls) }
    invariant every k in i..polls.size {
      totals[k] == polls[k].sample + total_uses(polls[k], polls[..i])
    }

    var j = i + 1
    while j < polls.size and polls[j].start <= poll.end {
      invariant totals.size == polls.size and i < j <= polls.size
      invariant every k in 0..i { totals[k] == total_uses(polls[k], polls) }

      invariant totals[i] == total_uses(poll, polls[..j])
      invariant every k in i + 1..j {
        totals[k] == polls[k].sample + total_uses(polls[k], polls[..i + 1])
      }

      invariant every k in j..polls.size {
        totals[k] == polls[k].sample + total_uses(polls[k], polls[..i])
      }

      shared = shared_interviews(poll, polls[j])
      proof sharing_is_mutual(poll, polls[j])
      totals[i] += shared
      totals[j] += shared
      j += 1
    }

    // The rest begin after this poll ends, so they share nothing with it.
    prove every k in j..polls.size { polls[k].start.day_number() > poll.end.day_number() }
    prove total_uses(poll, polls[j..]) == 0
  }

  totals
}

// Returns for each poll how many polls use one of its interviews, on average. That's 1 for a poll
// that stands alone, and 3 for a three-day poll that's published daily. Dividing the samples by
// these never understates the sampling error of an average, whatever its weights.
pub fn reuse(polls: [Poll]) -> List<F64> {
  totals = count_uses(polls)
  List.filled_by(polls.size, i => F64(totals[i]) / F64(polls[i].sample))
}

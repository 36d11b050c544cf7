// Works out how much of each poll is interviews that its pollster's other polls use too.
//
// A poll's interviews are taken to be spread evenly over its days in the field. On a day that two
// polls of one pollster share, the smaller batch is taken to be a part of the larger.
import ./polls { Poll }

fn field_days(poll: Poll) -> Int { poll.end.day_number() - poll.start.day_number() + 1 }

fn shared_interviews(a: Poll, b: Poll) -> Int {
  claim 0 <= result <= min(a.sample, b.sample)
  claim if a == b { result == a.sample }

  // Only polls of one pollster whose fieldwork overlaps share any, and those always do.
  claim (result > 0)
    == (a.pollster == b.pollster
      and a.start.day_number() <= b.end.day_number()
      and b.start.day_number() <= a.end.day_number())

  first = max(a.start.day_number(), b.start.day_number())
  last = min(a.end.day_number(), b.end.day_number())
  if a.pollster != b.pollster or last < first { return 0 }

  days = last - first + 1
  min((a.sample * days).ceil_div(field_days(a)), (b.sample * days).ceil_div(field_days(b)))
}

// Returns for each poll how many polls use one of its interviews, on average. That's 1 for a poll
// that stands alone, and 3 for a three-day poll that's published daily. Dividing the samples by
// these never understates the sampling error of an average, whatever its weights.
pub fn reuse(polls: [Poll]) -> List<F64> {
  require polls.map(poll => poll.start).is_sorted()

  var uses_of = polls.map(poll => F64(poll.sample))
  for i, poll in polls {
    for j in i + 1..polls.size {
      if polls[j].start > poll.end { break }
      shared = F64(shared_interviews(poll, polls[j]))
      uses_of[i] += shared
      uses_of[j] += shared
    }
  }

  List.filled_by(polls.size, i => uses_of[i] / F64(polls[i].sample))
}

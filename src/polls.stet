// Polls as they were published, with each one held once.
import time { Date }

// A percentage. A figure that has more places is rounded as it's read.
pub type Percent = Decimal(16)
pub type Figure = Percent where 0 <= it <= 100

// No poll has asked more people than there are.
pub type Sample = Int where 1 <= it <= 10_000_000_000

// `party` is a position in the archive's list of parties.
pub data Finding { party: Size, figure: Figure }

pub Finding is Ordered

// `pollster` and `method` are keys, which ignore how a name was typed. A party that the poll didn't
// report has no finding.
pub data Poll {
  start: Date,
  end: Date,
  pollster: Text,
  method: Text,
  sample: Sample,
  findings: List<Finding>,
} where start <= end

pub Poll is Ordered

// The day that a poll stands for, which is the middle of its fieldwork, or the later of two.
pub fn Poll.day(self) -> Int {
  claim @start.day_number() <= result <= @end.day_number()
  claim 0 <= (result - @start.day_number()) - (@end.day_number() - result) <= 1

  @end.day_number() - (@end.day_number() - @start.day_number()) / 2
}

pub fn Poll.figure(self, party: Size) -> Figure? {
  @findings.first_where(finding => finding.party == party)?.figure
}

// The first and last days on which any of the polls was in the field.
pub fn fieldwork(polls: [Poll]) -> (Date, Date) {
  first = polls.map(poll => poll.start).min() else panic("there's a poll")
  last = polls.map(poll => poll.end).max() else panic("there's a poll")
  (first, last)
}

// Two entries are of one poll if they agree in all else, and don't give two different methods.
pub spec fn is_same_poll(a: Poll, b: Poll) -> Bool {
  (a.start, a.end, a.pollster, a.sample, a.findings)
      == (b.start, b.end, b.pollster, b.sample, b.findings)
    and (a.method == b.method or a.method == "" or b.method == "")
}

pub spec fn holds_each_once(polls: [Poll]) -> Bool {
  every poll in polls {
    polls.count_of(poll) == 1
      and every other in polls { other == poll or not is_same_poll(poll, other) }
  }
}

// The first entry of each poll. That's all of the polls, with none of them twice.
spec fn first_entries(entered: [Poll]) -> [Poll] {
  claim every poll in entered { result.has(poll) }
  claim every poll in result { entered.has(poll) and result.count_of(poll) == 1 }

  last = entered.last() else return []
  earlier = entered[..entered.size - 1]
  if earlier.has(last) { first_entries(earlier) } else { first_entries(earlier) + [last] }
}

fn without_copies(entered: [Poll]) -> List<Poll> {
  claim result == first_entries(entered)

  var seen = Set<Poll>(), polls = List<Poll>()
  for at, poll in entered {
    invariant every any_poll: Poll { seen.has(any_poll) == entered[..at].has(any_poll) }

    if seen.has(poll) { continue }
    seen.add(poll)
    polls.push(poll)
  }

  polls
}

// Leaves out each poll that has no method, if it's also there with one.
spec fn fullest(polls: [Poll]) -> [Poll] { polls.filter(poll => not is_bare_repeat(poll, polls)) }

spec fn is_bare_repeat(poll: Poll, polls: [Poll]) -> Bool {
  poll.method == "" and any other in polls { other.method != "" and is_same_poll(poll, other) }
}

// Of a poll that's entered both with its method and without, this keeps the entry that has it.
pub fn without_repeats(entered: [Poll]) -> List<Poll> {
  claim result == fullest(first_entries(entered))
  claim holds_each_once(result) and every poll in result { entered.has(poll) }

  // Only a repeat is dropped, and never for one that says less.
  claim every poll in entered {
    result.has(poll) or (poll.method == "" and any kept in result { is_same_poll(poll, kept) })
  }

  polls = without_copies(entered)
  var repeats = Set<Poll>()
  for at, poll in polls {
    invariant every any_poll: Poll {
      repeats.has(any_poll) == is_bare_repeat(any_poll, polls[..at])
    }

    if poll.method != "" { repeats.add(Poll { ..copy poll, method: "" }) }
  }

  polls.filter(poll => not repeats.has(poll))
}

// Entering a poll again, anywhere further down, makes no difference.
pub proof fn a_repeat_changes_nothing(earlier: [Poll], again: Poll, later: [Poll]) {
  require earlier.has(again)
  claim first_entries(earlier + [again] + later) == first_entries(earlier + later)

  if later.size > 0 {
    a_repeat_changes_nothing(earlier, again, later[..later.size - 1])
  }
}

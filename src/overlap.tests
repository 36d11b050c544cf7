import ./helpers/samples { Day, Length, date }

fn poll(pollster: Str, start: Int, length: Int, sample: Int) -> Poll {
  end = date(start + length - 1)
  Poll { start: date(start), end, pollster, method: "", sample, findings: [] }
}

expect reuse([]) == []
expect reuse([poll("a", 0, 3, 900), poll("a", 3, 3, 900)]) == [1, 1]
expect reuse([poll("a", 0, 3, 900), poll("b", 0, 3, 900)]) == [1, 1]
expect reuse([poll("a", 0, 3, 900), poll("a", 0, 3, 900)]) == [2, 2]

test "a three-day poll that's published daily counts a third" {
  expect reuse(List.filled_by(7, day => poll("a", day, 3, 900)))[2..5] == [3, 3, 3]
}

// A poll gives only its total, so the discount can't single out the interviews that it shares. Here
// each of the 300 shared ones counts 1.5 and each of the other 1,200 counts 0.75.
test "two polls that share a day count for no more interviews than they did" {
  times = reuse([poll("a", 0, 3, 900), poll("a", 2, 3, 900)])
  expect times == [4.0 / 3, 4.0 / 3] and times.sum(each => 900 / each) <= 1500
}

test "a small poll hardly discounts a large one that it's a part of" {
  expect reuse([poll("a", 0, 10, 10_000), poll("a", 4, 1, 100)]) == [1.01, 2]
}

type PerDay = Int where 1 <= it <= 50

// The model numbers each day's interviews from 0, and a poll takes the first few of each day's.
test "no interview counts more than once" (runs: List<(Day, Length, PerDay)>) {
  var polls = List<Poll>(), interviews = Set<(Int, Int)>()
  for (start, length, per_day) in runs.sorted() {
    polls.push(poll("a", start, length, length * per_day))
    for day in start..start + length {
      for person in 0..per_day { interviews.add((day, person)) }
    }
  }

  var counted = 0.0
  for i, times in reuse(polls) { counted += F64(polls[i].sample) / times }
  expect counted <= F64(interviews.size) + 1e-9
}

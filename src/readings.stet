// Turns the polls into what the estimates need, one party at a time.
import ./overlap
import ./polls { Poll }

// A pollster working by one method. A phone poll and an online poll from one firm may lean
// different ways, so each house has its own lean, but a pollster's houses share one limit.
pub data House { pollster: Text, method: Text }

pub House is Ordered

// One poll's figure for one party. `house` is a position in the list of houses, and `pollster` is
// the position of that pollster's first house. `interviews` is the size of the perfect random
// sample that would be as accurate, and `reuse` is how many polls use each of those interviews.
pub data Reading {
  day: Int,
  house: Size,
  pollster: Size,
  percent: F64,
  interviews: F64,
  reuse: F64,
}

// Sampling isn't a poll's only error, so no poll is as good as a perfect sample of this size.
const best_sample = 5000.0

// The interviews that this reading adds to the others.
pub fn Reading.worth(self) -> F64 { @interviews / @reuse }

fn house_of(poll: Poll) -> House { House { pollster: poll.pollster, method: poll.method } }

pub fn House.published(self, poll: Poll) -> Bool {
  poll.pollster == @pollster and poll.method == @method
}

pub fn houses(polls: [Poll]) -> List<House> {
  Set.of(polls.map(poll => house_of(poll))).keys().sorted()
}

pub spec fn is_in_day_order(readings: [Reading]) -> Bool {
  every j in 0..readings.size {
    every i in 0..j { readings[i].day <= readings[j].day }
  }
}

pub fn of_party(polls: [Poll], party: Size, all_houses: [House]) -> List<Reading> {
  claim is_in_day_order(result)
  claim every reading in result {
    any poll in polls { poll.figure(party) is not none and poll.day() == reading.day }
  }

  claim every poll in polls {
    if poll.figure(party) is not none { result.any(reading => reading.day == poll.day()) }
  }

  reporting = polls.filter(poll => poll.figure(party) is not none)
  reuse = overlap.reuse(reporting)

  var readings = List<Reading>()
  for i, poll in reporting {
    house = house_of(poll)
    readings.push(Reading {
      day: poll.day(),
      house: all_houses.partition_point(other => other < house),
      pollster: all_houses.partition_point(other => other.pollster < poll.pollster),
      percent: F64(poll.figure(party) else panic("it reports this party")),
      interviews: 1 / (1 / F64(poll.sample) + 1 / best_sample),
      reuse: reuse[i],
    })
  }

  readings.sorted_by(reading => reading.day)
}

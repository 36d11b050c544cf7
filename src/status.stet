// Decides whether a party is still in the race.
import ./polls { Poll }

pub type Status =
  | in_race      // It has a recent poll, so its figure is for the latest day and it can lead.
  | still_rival  // It's left out, but a leader has to be clear of its last figure.
  | gone         // It's left out, and is no rival.

// A party with no poll within the window stays a rival until this many later polls have omitted it.
const omissions_to_be_gone = 3

// `recent` are the polls that are within the latest day's window.
pub fn Status.of(party: Size, polls: [Poll], recent: [Poll]) -> Status {
  spec is_within_window = recent.any(poll => poll.figure(party) is not none)
  claim (result is :in_race) == (is_within_window and not is_dropped_by_three(party, polls))
  claim (result is :still_rival) == (not is_within_window and omissions(party, polls) < 3)

  if recent.any(poll => poll.figure(party) is not none) {
    if is_dropped(party, polls) { :gone } else { :in_race }
  } else {
    if omissions(party, polls) < omissions_to_be_gone { :still_rival } else { :gone }
  }
}

// Counts the polls, by anyone, that stand on later days than the party's last.
fn omissions(party: Size, polls: [Poll]) -> Size {
  reported = polls.filter_map(poll => poll.figure(party).map(_ => poll.day()))
  last_polled = reported.max() else panic("every party has a poll")
  polls.count(poll => poll.day() > last_polled)
}

// The poll is by a pollster that has reported the party, and is on a later day than all that do.
pub spec fn drops(poll: Poll, party: Size, polls: [Poll]) -> Bool {
  polls.any(other => other.pollster == poll.pollster and other.figure(party) is not none)
    and polls.all(other => other.figure(party) is none or other.day() < poll.day())
}

pub spec fn is_dropped_by_three(party: Size, polls: [Poll]) -> Bool {
  any a in polls {
    drops(a, party, polls) and any b in polls {
      drops(b, party, polls) and b.pollster != a.pollster and any c in polls {
        drops(c, party, polls) and c.pollster != a.pollster and c.pollster != b.pollster
      }
    }
  }
}

// Whether three pollsters that have reported the party each have a poll after its last. Only a
// party's own pollsters can drop it.
fn is_dropped(party: Size, polls: [Poll]) -> Bool {
  claim result == is_dropped_by_three(party, polls)

  reporting = polls.filter(poll => poll.figure(party) is not none)
  last_polled = reporting.map(poll => poll.day()).max() else return false
  own = Set.of(reporting.map(poll => poll.pollster))
  later = polls.filter(poll => poll.day() > last_polled and own.has(poll.pollster))
  dropping = Set.of(later.map(poll => poll.pollster)).keys()

  // The `later` polls are just those that drop the party, so `dropping` lists their pollsters.
  prove every poll in polls { poll.figure(party) is none or poll.day() <= last_polled }
  prove every pollster in own {
    any poll in polls { poll.pollster == pollster and poll.figure(party) is not none }
  }

  prove every poll in later { drops(poll, party, polls) }
  prove every poll in polls {
    if drops(poll, party, polls) { later.has(poll) }
  }

  prove every poll in later { dropping.has(poll.pollster) }
  proof has_three(dropping, party, polls)
  dropping.size >= 3
}

// A list of the pollsters that drop a party, each once, has three exactly when three polls do.
proof fn has_three(pollsters: [Text], party: Size, polls: [Poll]) {
  require pollsters.all_distinct(pollster => pollster)
  require every poll in polls {
    if drops(poll, party, polls) { pollsters.has(poll.pollster) }
  }

  require every pollster in pollsters {
    any poll in polls { drops(poll, party, polls) and poll.pollster == pollster }
  }

  claim (pollsters.size >= 3) == is_dropped_by_three(party, polls)

  if pollsters.size >= 3 {
    prove pollsters[0] != pollsters[1]
      and pollsters[0] != pollsters[2]
      and pollsters[1] != pollsters[2]
  }
}

import ./archive
import ./helpers/samples { Entries, Entry, date, file_of }

fn batch(entry: Entry) -> Int { entry.sample / entry.length }

// Each poll interviews the same number on each of its days. A pollster's smaller batches on one day
// are a part of its largest, whatever their methods.
test "a pollster's readings are worth no more interviews than it did" (drawn: Entries) {
  entries = drawn.map(entry => {
    Entry { ..entry, start: entry.start % 15, sample: entry.length * (1 + entry.sample % 50) }
  })

  published = archive.read(file_of(entries))
  party = published.parties.find("Blue") else return
  all_houses = houses(published.polls)
  for group in of_party(published.polls, party, all_houses).group_by(it => it.pollster).values() {
    name = all_houses[group[0].house].pollster
    own = Set.of(entries)
      .filter(entry => entry.pollster.name == name and entry.blue is not none)
      .keys()
    expect group.map(reading => reading.day)
      == own.map(entry => date(entry.middle_day()).day_number()).sorted()

    var done = Map<Int, Int>()
    for entry in own {
      for day in entry.start..entry.start + entry.length {
        done[day] = max(done.get(day) else 0, batch(entry))
      }
    }

    expect group.sum(reading => reading.worth()) <= F64(done.values().sum())

    // Nothing is discounted unless something is shared.
    is_reused = own.sum(entry => entry.sample) > done.values().sum()
    expect group.any(reading => reading.reuse > 1) == is_reused
  }
}

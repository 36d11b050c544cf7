import ./helpers/samples { date, row_with }

const header = "pollster,start,end,sample,method,Red,Blue\n"
const acme = "Acme,2027-01-01,2027-01-03,1000,phone,41.25,38\n"

test "likely typos are kept, with a warning" {
  found = archive.read(header + acme + acme.replace("38", "83"))
  expect found.polls.size == 2
  expect about_polls(found) == [
    "Acme's poll of 2027-01-01 to 2027-01-03 is entered in 2 different versions",
    "the figures in Acme's poll of 2027-01-01 to 2027-01-03 add up to more than 100",
  ]
}

test "polls that differ only in pollster or method all count, and get one warning" {
  (sources, names) = each<(List<(Text, Text)>, Text)>(
    ([("Acme/The Courier", "phone")], "Acme, Acme/The Courier"),
    ([("ACME", "phóne"), ("Acme", "")], "Acme (phone), Acme (phóne)"),
    ([("Civic", ""), ("Best", "web")], "Acme (phone), Best (web), Civic (no method)"),
  )

  first = row_with("Acme", 0, "44,", length: 3, method: "phone")
  others = sources.map(((name, method)) => row_with(name, 0, "44,", length: 3, method: method))
  found = archive.read(header + first + others.join("").repeat(2))
  count = names.count(",") + 1
  expect found.polls.size == count
    and about_polls(found) == [
      "{count} polls of 2027-01-01 to 2027-01-03 have the same sample and figures, and each counts: "
        + names,
    ]
}

test "another pollster's poll gets no warning if its dates, sample or figures differ" {
  (was, now) =
    each(("01-01", "01-02"), ("01-03", "01-04"), ("1000", "999"), ("38", "39"), ("38", ""))
  expect about_polls(archive.read(header + acme + acme.replace("Acme", "Best").replace(was, now)))
    .is_empty()
}

// Few enough choices that polls often stand on one day, or just either side of a limit.
const middles: List<Int> = [0, 1, 180, 181, 182, 361, 362, 13_000]
const lengths: List<Int> = [1, 2, 90, 91, 366]

type Dates = List<(u8, u8)> where 1 <= it.size <= 6

test "a poll gets a warning exactly when its fieldwork is long or it's the latest by far" (
  drawn: Dates,
) {
  days = drawn.map(((middle, _)) => middles[Int(middle) % middles.size])
  earlier = days.filter(day => day != days.max()).max()

  var file: Text = header, expected = List<Text>()
  for i, day in days {
    length = lengths[Int(drawn[i].1) % lengths.size]
    (start, end) = (date(day - length / 2), date(day - length / 2 + length - 1))
    file.add("p{i},{start},{end},{1000 + i},,40,38\n")

    name = "p{i}'s poll of {start} to {end}"
    if length > 90 { expected.push("{name} was in the field for {length} days") }
    if earlier is some(before) and day - before > 180 {
      expected.push("{name} comes {(day - before).with_commas()} days after the poll before it")
    }
  }

  found = archive.read(file)
  expect about_polls(found).sorted() == expected.sorted() and found.polls.size == drawn.size
}

test "the latest poll may come 180 days after the one before, but not 181" {
  gap = each(180, 181)
  found =
    archive.read(header + "a,{date(0)},{date(0)},9,,4,\nb,{date(gap - 1)},{date(gap)},9,,4,\n")
  expect about_polls(found).size == gap - 180
}

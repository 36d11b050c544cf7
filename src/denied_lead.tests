// Runs the command on leads that the recent polls, as they were published, may not show.
import server/scenarios { run_command }
import ./helpers/command { headline_of, with_tool }
import ./helpers/samples { Pollster, date, header, rounds, row_with }

const old_pollsters: List<Text> = ["Acme", "Best", "Civic", "Delta", "Echo", "Fox"]

test "nobody leads if no recent poll has the top party ahead, and the figures stay" with scenarios {
  with_tool(() => {
    polls = header
      + rounds(old_pollsters, 0, 25, "48,32,", sample: 2000)
      + rounds(["Gale", "Hart"], 26, 51, "39,41,", sample: 2000)
        .replace("Gale,2027-12-10,2027-12-12,2000,,39,41", "Gale,2027-12-10,2027-12-12,2000,,40,40")
    expect run_command("- --table", input: polls).stdout == """
      party,date,percent,margin,leader
      Red,2027-12-25,43.9,3.1,no
      Blue,2027-12-25,36.1,3.1,no\n
      """
    expect headline_of(polls, each("", "--whole", "--from 2027-12-25"))
      == "No leader can be named: no recent poll has Red ahead of Blue."
  })
}

test "one recent poll that has the top party ahead is enough" with scenarios {
  with_tool(() => {
    polls = header
      + rounds(old_pollsters[..4], 0, 19, "48,32,", sample: 2000)
      + rounds(["Gale"], 0, 25, "39,41,", sample: 2000)
      + rounds(["Acme"], 23, 23, "48,32,", sample: 2000)
    expect run_command("- --table", input: polls).stdout == """
      party,date,percent,margin,leader
      Red,2027-06-26,46.1,3.9,yes
      Blue,2027-06-26,33.9,3.9,no\n
      """
  })
}

// Large polls on day 0, each of which reports one party. They put Red far ahead of Green and then
// Blue, whatever a few small polls say, and none has it ahead of either.
fn backdrop() -> Text {
  var text: Text = header
  for i in 0..8 {
    for (party, figures) in [("r", "60,,"), ("b", ",10,"), ("g", ",,25")] {
      text.add(row_with("{party}{i}", 0, figures, sample: 5000))
    }
  }

  text
}

// These are level once they're rounded, and the days are either side of a window of 7.
table Published | cell: Str {
  level         | "30"
  higher        | "30.001"
  lower         | "29.999"
  omitted       | ""
}

type Age = Int where 6 <= it <= 8
data Small { pollster: Pollster, age: Age, red: Published, blue: Published, green: Published }
type Few = List<Small> where it.size <= 4

fn Small.row(self) -> Text {
  if [@red, @blue, @green].all(it => it is :omitted) { return "" }
  figures = "{@red.cell},{@blue.cell},{@green.cell}"
  row_with(@pollster.name, -@age - 1, figures, sample: 10, length: 3)
}

// Red's lead in each of the recent polls that report both it and its rival.
fn leads(polls: [Small], rival: fn(Small) -> Published) -> List<F64> {
  polls
    .filter(poll => poll.age <= 7)
    .filter_map(poll => try poll.red.cell.to_float() - try rival(poll).cell.to_float())
}

test "a clear lead is named unless the recent polls of it and some rival never show it" (polls: Few)
    with scenarios {
  with_tool(() => {
    by_rival = [("Green", leads(polls, it => it.green)), ("Blue", leads(polls, it => it.blue))]
    unbeaten = by_rival.first_where(((_, gaps)) => gaps.max() is some(best) and best <= 0)

    file = backdrop() + polls.map(poll => poll.row()).join("")
    options = "--window 7{each("", " --whole")}"
    headline = headline_of(file, options)
    if unbeaten is some((rival, _)) {
      expect headline == "No leader can be named: no recent poll has Red ahead of {rival}."
    } else {
      expect headline.starts_with("Red leads Green by ")
    }

    table = run_command("- --table {options}", input: file).stdout
    expect table.contains(",yes") == (unbeaten is none)
  })
}

test "a rival that has been dropped isn't in the way, though the recent polls had it ahead"
    with scenarios {
  with_tool(() => {
    names: List<Text> = ["Acme", "Best", "Civic"]
    polls = header
      + rounds(names, 0, 0, "35,45,10", sample: 2000)
      + rounds(names, 1, 1, "35,,10", sample: 2000)
    expect headline_of(polls, "--window 14").starts_with("Red leads Green")
  })
}

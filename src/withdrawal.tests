// Runs the command on parties that their pollsters have stopped reporting.
import csv
import server/scenarios { run_command, write_file }
import ./helpers/command { with_tool }
import ./helpers/samples { Method, Pollster, date, header, rounds, row_with }
import ./helpers/viewer { headline_in, texts, without_tags }

const regulars: List<Text> = ["Acme", "Best", "Civic"]

// Red's last poll stands on 20 February.
fn until_red_withdraws() -> Text { header + rounds(regulars, 0, 7, "45,35,15", sample: 1500) }

test "a party that three of its pollsters have dropped is left out, even within the window"
    with scenarios {
  with_tool(() => {
    polls = until_red_withdraws() + rounds(regulars, 8, 11, ",35,15", sample: 1500)
    expect run_command("- --since 2027-02-21 --table", input: polls).stdout == """
      party,date,percent,margin,leader,change,uncertainty,moved
      Red,2027-02-20,45.0,2.2,no,,,
      Blue,2027-03-20,35.0,2.2,yes,0.0,3.2,no
      Green,2027-03-20,15.0,1.6,no,0.0,2.3,no\n
      """

    svg = run_command("- --since 2027-02-21", input: polls).stdout
    expect headline_in(svg)
      == "Blue leads Green by 20.0 points (±3.8). "
        + "Left out for lack of recent polls: Red. No clear change since 21 Feb 2027."
    expect without_tags(texts(svg, "latest")[0]) == "45.0% Red on 20 Feb 2027"
  })
}

test "a pollster that never reported a party isn't one of the three" with scenarios {
  with_tool(() => {
    polls = until_red_withdraws()
      + rounds(["Acme", "Best"], 8, 9, ",35,15", sample: 1500)
      + rounds(["Delta"], 9, 9, ",35,15", sample: 1200)
    expect run_command("- --table", input: polls).stdout == """
      party,date,percent,margin,leader
      Red,2027-03-06,45.0,2.6,yes
      Blue,2027-03-06,35.0,2.0,no
      Green,2027-03-06,15.0,1.5,no\n
      """
  })
}

// Few enough days that polls often stand on the same one, or either side of a window of 7.
type Day = Int where 0 <= it <= 9

// Every poll has Blue and Green, and has Red far ahead if it has it at all.
data Asked { pollster: Pollster, day: Int, method: Method, has_red: Bool }

fn Asked.row(self) -> Text {
  red = if @has_red { "60" } else { "" }
  row_with(@pollster.name, @day - 1, "{red},30,5", sample: 5000, length: 3, method: @method.name)
}

// A pollster has one early poll, and then some that omit Red, which may be by another method.
data Habit { never_had_red: Bool, early: Day, later: [Day; 2], method: Method }

test "a party is in the race until the window passes, or three of its own pollsters drop it" (
  habits: [Habit; 5],
) with scenarios {
  with_tool(() => {
    var polls: List<Asked> = [Asked { pollster: :acme, day: 0, method: :phone, has_red: true }]
    for at, habit in habits {
      (pollster, has_red) = (Pollster.all[at], not habit.never_had_red)
      polls.push(Asked { pollster, day: habit.early / 4, method: :phone, has_red })
      for day in habit.later {
        polls.push(Asked { pollster, day, method: habit.method, has_red: false })
      }
    }

    write_file("in", header + polls.map(poll => poll.row()).join(""))

    today = polls.map(poll => poll.day).max() else 0
    last = polls.filter(poll => poll.has_red).map(poll => poll.day).max() else 0
    dropped_by = Pollster.all.count(pollster => {
      own = polls.filter(poll => poll.pollster == pollster)
      own.any(poll => poll.has_red) and own.any(poll => poll.day > last)
    })

    is_in = today - last <= 7 and dropped_by < 3
    command = "in --window 7 --since {date(1)}{each("", " --whole")}"
    [_, red, blue, _] =
      csv.rows(run_command("{command} --table").stdout, ',') else panic("there are three parties")
    expect red[..2] == ["Red", "{date(if is_in { today } else { last })}"]
    expect (red[4] == "yes") == is_in and (red[5] != "") == is_in
    if dropped_by >= 3 { expect blue[4] == "yes" }

    headline = headline_in(run_command(command).stdout)
    expect headline.contains("Left out for lack of recent polls: Red.") == not is_in
  })
}

// Runs the command with --table.
import server/scenarios { CommandResult, read_file, run_command, write_file }
import ./helpers/campaign
import ./drawing
import ./helpers/command { with_tool }
import ./helpers/samples { Day, Entries, Entry, date, file_of, header, row, row_with }
import ./helpers/viewer { all_between, attribute, headline_in, texts, without_tags }

test "the table gives every party's latest figure, and is printed or saved" with scenarios {
  with_tool(campaign.files, () => {
    expected = """
      party,date,percent,margin,leader
      Blue,2026-04-25,39.1,3.0,yes
      Red,2026-04-25,32.7,2.5,no
      Green,2026-04-25,11.9,1.4,no
      "Bread, Peace",2026-04-25,5.7,1.1,no
      Gray,2026-03-10,4.3,0.9,no\n
      """
    expect run_command("polls.csv --table") == CommandResult { stdout: expected }
    expect run_command("polls.csv --table -o figures.csv") == CommandResult {}
    expect read_file("figures.csv") == expected

    lost = run_command("polls.csv --table -o nowhere/figures.csv")
    expect lost.exit_code == 3 and lost.stderr.starts_with("polltrend: the table wasn't written")
  })
}

test "the table gives the race as it stood" with scenarios {
  with_tool(campaign.files, () => {
    expect run_command("polls.csv --as-of 2026-03-01 --table").stdout == """
      party,date,percent,margin,leader
      Red,2026-02-28,38.1,2.1,yes
      Blue,2026-02-28,32.0,2.0,no
      Green,2026-02-28,9.9,1.3,no
      Gray,2026-02-28,4.4,0.9,no\n
      """
  })
}

test "a name is whole, and is quoted only where it has to be" with scenarios {
  with_tool(() => {
    cell = each("Long name ".repeat(20) + "too", `"The ""New"" Left"`, "+Europa", "#1; A|B & <C>")
    file = "pollster,start,end,sample,{cell}\na,{date(0)},{date(0)},1000,30\n"
    expect run_command("- --table", input: file).stdout.lines()[1]
      == "{cell},2027-01-01,30.0,4.3,no"
  })
}

test "nobody is the leader if the race is close, or a left-out rival is in the way" with scenarios {
  with_tool(() => {
    rows = each(row("a", 0, 38), row_with("a", 0, "30,10,60") + row("b", 30, 60))
    printed = run_command("- --table", input: header + rows).stdout
    expect printed.contains(",no\n") and not printed.contains("yes")
  })
}

// Expects the labels and the headline to be what a reader would work out from the table.
fn check_against_chart(options: Str, polls: Str) {
  svg = run_command("- {options}", input: polls).stdout
  rows = csv.rows(run_command("- --table {options}", input: polls).stdout, ',')[1..]
  headline = headline_in(svg)
  labels = texts(svg, "latest").map(label => without_tags(label))
  expect not rows.is_empty() and labels.size == rows.size

  last_day = rows.map(cells => cells[1]).max()
  for at, cells in rows {
    [party, day, percent, margin, leader] = cells else panic("there are five columns")
    expect (leader == "yes") == headline.starts_with("{party} leads ")

    stopped = drawing.long_date(Date.parse(day) else panic("it's a date"))
    detail = if day == last_day { "±{margin}" } else { "on {stopped}" }
    expect labels[at] == "{percent}% {party} {detail}"
  }
}

test "the table agrees with the chart" (entries: Entries) with scenarios {
  with_tool(() => check_against_chart(each("", "--whole"), file_of(entries)))
}

// A change as a label gives it, from its cell in the table.
fn in_brackets(change: Str) -> Text {
  if change.strip_prefix("-") is some(size) { return " (−{size})" }
  if change is "0.0" | "0" { " ({change})" } else { " (+{change})" }
}

test "the table and the chart agree on what has changed" (entries: Entries, days_on: Day)
    with scenarios {
  with_tool(() => {
    // Large samples make the margins small enough that parties often move.
    write_file("in", file_of(entries.map(entry => Entry { ..entry, sample: 5000 })))
    since = date(entries[0].last_day() + days_on / 3)
    command = each("in", "in --whole")
    svg = run_command("{command} --since {since}").stdout
    rows = csv.rows(run_command("{command} --since {since} --table").stdout, ',')[1..]
    plain = run_command(command).stdout
    (labels, plain_labels) = (texts(svg, "latest"), texts(plain, "latest"))
    expect labels.size == rows.size

    var moves = List<Text>()
    for at, cells in rows {
      [party, _, _, _, _, change, _, moved] = cells else panic("there are eight columns")
      ending = if change == "" { "" } else { in_brackets(change) }
      expect without_tags(labels[at]) == without_tags(plain_labels[at]) + ending

      weights = all_between(labels[at], "<tspan", ">").map(tag => attribute(tag, "font-weight"))
      expect weights[weights.size - 1] == match moved {
        "yes" => some("bold")
        "no" => some("normal")
        else => none
      }

      if moved == "yes" {
        direction = if change.starts_with("-") { "down" } else { "up" }
        moves.push("{party} {direction} {change.trim_prefix("-")}")
      }
    }

    day = drawing.long_date(since)
    sentence = if moves.is_empty() {
      "No clear change since {day}."
    } else {
      "Since {day}: {moves.join(", ")}."
    }

    expect headline_in(svg) == "{headline_in(plain)} {sentence}"
  })
}

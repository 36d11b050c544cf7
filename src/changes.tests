// Tests what has changed, mostly by running the command with --since.
import server/scenarios { CommandResult, read_file, run_command, write_file }
import ./helpers/campaign
import ./helpers/command { refusal, table_rows, with_tool }
import ./helpers/samples { Day, Entries, date, file_of }
import ./helpers/viewer { all_between, headline_in, texts }

test "a change has to exceed its uncertainty, which is rounded up unless it's exact" {
  earlier = Standing { party: 0, percent: 30, margin: 3 }
  cases: List<(Points, Points, Points, Bool)> = [
    (35, 4, 5, false),
    (35.1, 4, 5, true),
    (25, 4, 5, false),
    (24.9, 4, 5, true),
    (33.1, 0.1, 3.1, false),
  ]

  for (percent, margin, uncertainty, is_move) in cases {
    change = Change.between(earlier, Standing { party: 0, percent, margin }, :tenths)
    expect change.uncertainty == uncertainty and change.is_move == is_move
  }
}

test "a whole change goes by the whole figures, and a move has to hold in tenths too" {
  earlier = Standing { party: 0, percent: 30.4, margin: 1.4 }
  cases: List<(Points, Points, Change)> = [
    (31.5, 1.4, Change { points: 2, uncertainty: 1, is_move: false }),
    (32.4, 1.4, Change { points: 2, uncertainty: 1, is_move: false }),
    (32.5, 1.4, Change { points: 3, uncertainty: 1, is_move: true }),
    (28.3, 1.4, Change { points: -2, uncertainty: 1, is_move: true }),
    (28.3, 1.5, Change { points: -2, uncertainty: 2, is_move: false }),
    (27.5, 1.5, Change { points: -2, uncertainty: 2, is_move: false }),
    (27.4, 1.5, Change { points: -3, uncertainty: 2, is_move: true }),
    (29.5, 0.1, Change { points: 0, uncertainty: 1, is_move: false }),
  ]

  for (percent, margin, expected) in cases {
    expect Change.between(earlier, Standing { party: 0, percent, margin }, :whole) == expected
  }
}

test "the table gives each change, whatever --from hides" with scenarios {
  with_tool(campaign.files, () => {
    expect run_command("polls.csv --since 2026-03-01 --from 2026-04-01 --table").stdout == """
      party,date,percent,margin,leader,change,uncertainty,moved
      Blue,2026-04-25,39.1,3.0,yes,7.1,3.7,yes
      Red,2026-04-25,32.7,2.5,no,-5.4,3.3,yes
      Green,2026-04-25,11.9,1.4,no,2.0,2.0,no
      "Bread, Peace",2026-04-25,5.7,1.1,no,,,
      Gray,2026-03-10,4.3,0.9,no,,,\n
      """
  })
}

test "a report on the weeks since the debate" with scenarios {
  with_tool(campaign.files, () => {
    options = "--from 2026-03-02 --since 2026-03-01 --events events.csv"
    expect run_command("polls.csv {options} -o chart.svg") == CommandResult {}

    svg = read_file("chart.svg") else panic("it was saved")
    expect svg.count("<circle") == 94 and texts(svg, "house").size == 3
    expect svg.count(`<g class="event">`) == 1
    expect headline_in(svg)
      == "Blue leads Red by 6.4 points (±5.5). "
        + "Left out for lack of recent polls: Gray. Since 1 Mar 2026: Blue up 7.1, Red down 5.4."
    expect texts(svg, "latest").map(label => all_between(label, " (", ")").first() else "")
      == ["+7.1", "−5.4", "+2.0", "", ""]

    notes = texts(svg, "note")
    expect notes[0]
      == "24 polls from 3 pollsters, 2 Mar 2026 to 26 Apr 2026. 26 earlier polls also count."
    expect notes.join(" ")
      .contains("Changes are from the figures as they stood on 1 Mar 2026, not from the line")
  })
}

test "nothing has changed since a date after the latest poll" with scenarios {
  with_tool(campaign.files, () => {
    svg = run_command("polls.csv --since 2026-05-01").stdout
    expect headline_in(svg).ends_with("Gray. No clear change since 1 May 2026.")
    expect svg.count(" (0.0)</tspan></text>") == 4
  })
}

test "two past dates can be compared" with scenarios {
  with_tool(campaign.files, () => {
    expect run_command("polls.csv --as-of 2026-03-08 --since 2026-02-01 --table").stdout == """
      party,date,percent,margin,leader,change,uncertainty,moved
      Blue,2026-03-07,35.8,6.7,no,3.7,7.0,no
      Red,2026-03-07,35.0,5.0,no,-3.3,5.5,no
      Green,2026-03-07,10.7,2.1,no,1.3,2.5,no
      Gray,2026-03-07,4.3,0.9,no,-0.2,1.3,no\n
      """
  })
}

test "--since needs a real date, by which a poll had ended, and not after --as-of" with scenarios {
  with_tool(campaign.files, () => {
    expect run_command("polls.csv --since 2026-13-01")
      == refusal(2, `--since: "2026-13-01" isn't a date such as 2026-03-01`)
    expect run_command("polls.csv --since 2026-01-06")
      == refusal(2, "no poll had ended by 2026-01-06")
    expect run_command("polls.csv --since 2026-03-02 --as-of 2026-03-01")
      == refusal(2, "--since 2026-03-02 is after --as-of 2026-03-01")
    expect run_command("polls.csv --since 2026-03-01 --as-of 2026-03-01 --table").stdout
      .contains("Red,2026-02-28,38.1,2.1,yes,0.0,3.0,no")
  })
}

// A party with a recent poll has a figure for the latest day.
fn recent_row(rows: [List<Text>], party: Str) -> List<Text>? {
  last_day = rows.map(cells => cells[1]).max()
  try rows.first_where(cells => cells[0] == party and cells[1] == last_day)
}

fn tenths(cell: Str) -> Int { cell.replace(".", "").to_int() else panic("it's a number") }

// Works out a party's last three cells from its rows in two tables, as a reader would.
fn change_by_hand(then: List<Text>?, now: List<Text>?) -> List<Text> {
  (some(a), some(b)) = (then, now) else return ["", "", ""]
  change = tenths(b[2]) - tenths(a[2])
  var doubt = 0
  while doubt.pow(2) < tenths(a[3]).pow(2) + tenths(b[3]).pow(2) { doubt += 1 }

  moved = if change > doubt or change < -doubt { "yes" } else { "no" }
  [(F64(change) / 10).to_fixed(1), (F64(doubt) / 10).to_fixed(1), moved]
}

test "the changes are those that a reader would work out from the two days' tables" (
  entries: Entries,
  days_on: Day,
) with scenarios {
  with_tool(() => {
    write_file("in", file_of(entries))
    since = date(entries[0].last_day() + days_on / 3)
    options = each("", "--window 5 --max-share 25")
    (then, now) = (table_rows("{options} --as-of {since}"), table_rows(options))
    expect table_rows("{options} --since {since}") == now.map(
      cells => cells + change_by_hand(recent_row(then, cells[0]), recent_row(now, cells[0]))
    )
  })
}

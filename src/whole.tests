// Runs the command with --whole.
import server/scenarios { CommandResult, read_file, run_command, write_file }
import ./helpers/campaign
import ./helpers/command { headline_of, table_rows, with_tool }
import ./helpers/samples { Day, Entries, Entry, date, file_of, header, row_with, squeezed }
import ./helpers/viewer { all_between, headline_in, percents_along, texts, without_tags }

// Blue overtakes Red in February. Gray stops being polled, and Bread, Peace starts.
const swing = """
  pollster,start,end,sample,method,Red,Blue,"Bread, Peace",Green,Pirates,Gray
  Acme,2026-01-05,2026-01-07,2000,,39,32,,12,0.4,4
  Best,2026-01-07,2026-01-09,2000,,37,34,,12,0.2,5
  Civic,2026-01-09,2026-01-11,2000,,37,33,,13,0.3,3
  Acme,2026-01-12,2026-01-14,2000,,39,33,,12,0.2,3
  Best,2026-01-14,2026-01-16,2000,,38,34,,13,0.4,4
  Civic,2026-01-16,2026-01-18,2000,,37,33,,12,0.2,5
  Acme,2026-01-19,2026-01-21,2000,,39,33,,13,0.1,4
  Best,2026-01-21,2026-01-23,2000,,39,34,,12,0.1,3
  Civic,2026-01-23,2026-01-25,2000,,37,32,,12,0.1,5
  Acme,2026-01-26,2026-01-28,2000,,38,34,,13,0.4,5
  Best,2026-01-28,2026-01-30,2000,,40,34,,14,0.4,3
  Civic,2026-01-30,2026-02-01,2000,,39,34,,12,0.2,3
  Acme,2026-02-02,2026-02-04,2000,,39,33,,12,0.4,4
  Best,2026-02-04,2026-02-06,2000,,38,34,,13,0.1,5
  Civic,2026-02-06,2026-02-08,2000,,37,32,,12,0.2,4
  Acme,2026-02-09,2026-02-11,2000,,39,32,,13,0.4,3
  Best,2026-02-11,2026-02-13,2000,,39,32,,12,0.2,4
  Civic,2026-02-13,2026-02-15,2000,,39,32,,13,0.4,4
  Acme,2026-02-16,2026-02-18,2000,,29,41,,12,0.3,3
  Best,2026-02-18,2026-02-20,2000,,31,42,,12,0.2,4
  Civic,2026-02-20,2026-02-22,2000,,30,42,,13,0.2,4
  Acme,2026-02-23,2026-02-25,2000,,29,42,,13,0.2,4
  Best,2026-02-25,2026-02-27,2000,,31,41,,13,0.1,4
  Civic,2026-02-27,2026-03-01,2000,,31,41,,12,0.4,4
  Acme,2026-03-02,2026-03-04,2000,,31,42,7,13,0.2,
  Best,2026-03-04,2026-03-06,2000,,30,41,6,13,0.1,
  Civic,2026-03-06,2026-03-08,2000,,30,41,6,13,0.3,
  Acme,2026-03-09,2026-03-11,2000,,30,41,6,13,0.1,
  Best,2026-03-11,2026-03-13,2000,,30,41,7,14,0.2,
  Civic,2026-03-13,2026-03-15,2000,,30,43,5,13,0.2,
  Acme,2026-03-16,2026-03-18,2000,,30,40,6,11,0.2,
  Best,2026-03-18,2026-03-20,2000,,30,40,6,13,0.4,
  Civic,2026-03-20,2026-03-22,2000,,30,41,6,11,0.3,
  Acme,2026-03-23,2026-03-25,2000,,30,40,6,12,0.1,
  Best,2026-03-25,2026-03-27,2000,,30,41,6,12,0.2,
  Civic,2026-03-27,2026-03-29,2000,,30,43,6,13,0.3,
  Acme,2026-03-30,2026-04-01,2000,,29,40,6,12,0.3,
  Best,2026-04-01,2026-04-03,2000,,29,42,6,12,0.2,
  Civic,2026-04-03,2026-04-05,2000,,30,41,6,13,0.4,
  Acme,2026-04-06,2026-04-08,2000,,32,41,5,12,0.1,
  Best,2026-04-08,2026-04-10,2000,,30,41,6,12,0.4,
  Civic,2026-04-10,2026-04-12,2000,,31,40,6,13,0.3,\n
  """

fn table_of(polls: Str, options: Str = "") -> Text {
  run_command("- --whole --table {options}", input: polls).stdout
}

test "a half goes up, and a margin is at least 1" with scenarios {
  with_tool(() => {
    polls = """
      pollster,start,end,sample,method,Red,Blue,Green,Pirates
      Acme,2026-05-04,2026-05-06,2000,,44.5,30.4,12.5,0.4\n
      """
    expect table_of(polls) == """
      party,date,percent,margin,leader
      Red,2026-05-05,45,4,yes
      Blue,2026-05-05,30,4,no
      Green,2026-05-05,13,3,no
      Pirates,2026-05-05,0,1,no\n
      """
  })
}

test "it's the one-decimal figure that's rounded" with scenarios {
  with_tool(() => {
    expect headline_of(header + row_with("a", 0, "44.46,,"), "--whole") == "Red is on 45% (±5)."
    expect headline_of(header + row_with("a", 0, "44.44,,"), "--whole") == "Red is on 44% (±5)."
  })
}

test "parties that are level in whole numbers keep their order" with scenarios {
  with_tool(() => {
    polls = """
      pollster,start,end,sample,method,Red,Blue,Green
      Acme,2026-05-04,2026-05-06,1500,,36,37,12
      Best,2026-05-05,2026-05-07,1200,,35,36,14
      Civic,2026-05-06,2026-05-08,2000,,36,36,13\n
      """
    expect table_of(polls) == """
      party,date,percent,margin,leader
      Blue,2026-05-07,36,2,no
      Red,2026-05-07,36,2,no
      Green,2026-05-07,13,2,no\n
      """
    expect headline_of(polls, "--whole")
      == "Too close to call: the 0-point gap between Red and Blue is within its uncertainty (±4)."
  })
}

test "a party with no recent poll has a whole figure too" with scenarios {
  with_tool(() => {
    expect table_of(swing) == """
      party,date,percent,margin,leader
      Blue,2026-04-11,41,4,yes
      Red,2026-04-11,30,4,no
      Green,2026-04-11,12,2,no
      "Bread, Peace",2026-04-11,6,1,no
      Gray,2026-02-28,4,1,no
      Pirates,2026-04-11,0,1,no\n
      """
  })
}

test "rounding doesn't make a leader of a race that's too close to call" with scenarios {
  with_tool(() => {
    polls = header + row_with("a", 0, "43.5,35.4,", sample: 1200)
    expect headline_of(polls).starts_with("Too close to call: the 8.1-point gap")
    expect headline_of(polls, "--whole") == "No leader can be named: only rounding makes a lead."
    expect table_of(polls).lines()[1..] == ["Red,2027-01-01,44,4,no", "Blue,2027-01-01,35,4,no"]
  })
}

test "a lead has to show in the whole numbers" with scenarios {
  with_tool(() => {
    polls = header + row_with("a", 0, "44.4,35.3,")
    expect headline_of(polls) == "Red leads Blue by 9.1 points (±9.0)."
    expect headline_of(polls, "--whole")
      == "Too close to call: the 9-point gap between Red and Blue is within its uncertainty (±9)."
    expect headline_of(header + row_with("a", 0, "44.5,35.3,"), "--whole")
      == "Red leads Blue by 10 points (±9)."
  })
}

test "a leader has to be clear of a left-out rival both ways" with scenarios {
  with_tool(() => {
    for (sample, red, green, in_tenths, in_whole) in [
      (1200, "43.5", "35.4", "No leader can be named.", "No leader can be named: only rounding"),
      (1000, "44.4", "35.3", "Red leads", "No leader can be named."),
      (1000, "44.5", "35.3", "Red leads", "Red leads"),
    ] {
      polls = header
        + row_with("a", 0, ",,{green}", sample: sample)
        + row_with("a", 30, "{red},10,", sample: sample)
      expect headline_of(polls, "--window 14").starts_with(in_tenths)
      expect headline_of(polls, "--window 14 --whole").starts_with(in_whole)
    }
  })
}

test "the table gives whole changes" with scenarios {
  with_tool(() => {
    expect table_of(swing, "--since 2026-02-15") == """
      party,date,percent,margin,leader,change,uncertainty,moved
      Blue,2026-04-11,41,4,yes,8,4,yes
      Red,2026-04-11,30,4,no,-9,4,yes
      Green,2026-04-11,12,2,no,-1,3,no
      "Bread, Peace",2026-04-11,6,1,no,,,
      Gray,2026-02-28,4,1,no,,,
      Pirates,2026-04-11,0,1,no,0,1,no\n
      """
    expect table_of(swing, "--as-of 2026-02-15 --since 2026-01-25 --from 2026-02-01") == """
      party,date,percent,margin,leader,change,uncertainty,moved
      Red,2026-02-14,39,2,yes,1,3,no
      Blue,2026-02-14,33,2,no,0,3,no
      Green,2026-02-14,13,2,no,1,3,no
      Gray,2026-02-14,4,1,no,0,1,no
      Pirates,2026-02-14,0,1,no,0,1,no\n
      """
  })
}

test "the chart gives whole changes" with scenarios {
  with_tool(() => {
    expect run_command("- --whole --since 2026-02-15 -o chart.svg", input: swing)
      == CommandResult {}

    svg = read_file("chart.svg") else panic("it was saved")
    expect headline_in(svg)
      == "Blue leads Red by 11 points (±8). "
        + "Left out for lack of recent polls: Gray. Since 15 Feb 2026: Blue up 8, Red down 9."
    expect texts(svg, "latest").map(label => without_tags(label)) == [
      "41% Blue ±4 (+8)",
      "30% Red ±4 (−9)",
      "12% Green ±2 (−1)",
      "6% Bread, Peace ±1",
      "4% Gray on 28 Feb 2026",
      "0% Pirates ±1 (0)",
    ]
  })
}

test "a change that only rounding makes a move is printed, but isn't called one" with scenarios {
  with_tool(() => {
    polls = header + row_with("a", 0, "30.4,,") + row_with("a", 60, "36.5,,", sample: 1050)
    options = "--window 14 --since {date(0)}"
    expect headline_of(polls, options)
      == "Red is on 36.5% (±4.4). No clear change since 1 Jan 2027."
    expect headline_of(polls, "{options} --whole")
      == "Red is on 37% (±4). No clear change since 1 Jan 2027."
    expect table_of(polls, options).lines()[1..] == ["Red,2027-03-02,37,4,no,7,6,no"]
    expect run_command("- {options} --whole", input: polls).stdout.contains("'normal'> (+7)<")
  })
}

test "the footnote says why a change that exceeds its whole uncertainty may not be bold"
    with scenarios {
  with_tool(campaign.files, () => {
    svg = run_command("polls.csv --whole --since 2026-03-01").stdout
    green = texts(svg, "latest")[2]
    expect without_tags(green) == "12% Green ±1 (+2)" and green.contains("'normal'> (+2)<")
    expect texts(svg, "note")
      .join(" ")
      .ends_with("are bold if they exceed their uncertainty both before and after rounding.")

    in_tenths = run_command("polls.csv --since 2026-03-01").stdout
    expect texts(in_tenths, "note")
      .join(" ")
      .ends_with("are bold if they exceed their uncertainty.")
  })
}

test "the headline says so when only rounding makes a lead, and then what has changed"
    with scenarios {
  with_tool(() => {
    polls = "pollster,start,end,sample,Red,Blue\nAcme,2026-05-04,2026-05-06,1180,43.5,35.4\n"
    expect headline_of(polls, "--whole --since 2026-05-06")
      == "No leader can be named: only rounding makes a lead. No clear change since 6 May 2026."
  })
}

// A party's figure and margin, rounded by hand from its row in a table with one decimal.
data Whole { party: Text, percent: Int, margin: Int, is_recent: Bool }

fn by_hand(cell: Str) -> Int {
  (units, some(tenth)) = cell.cut('.') else panic("it has a decimal")
  (units.to_int() else panic("it's a number")) + if tenth >= "5" { 1 } else { 0 }
}

fn wholes(rows: [List<Text>]) -> List<Whole> {
  last_day = rows.map(cells => cells[1]).max()
  rows.map(cells => Whole {
    party: cells[0],
    percent: by_hand(cells[2]),
    margin: max(by_hand(cells[3]), 1),
    is_recent: cells[1] == last_day,
  })
}

fn yes_or_no(is_so: Bool) -> Text {
  if is_so { "yes" } else { "no" }
}

// Margins of a few points, with gaps and changes of about that size, so that rounding matters.
// Every poll has all three parties.
fn close_race(entries: [Entry]) -> Text {
  file_of(entries.map(entry => Entry {
    ..entry,
    sample: 1000 + entry.sample % 9000,
    red: squeezed(entry.red),
    blue: squeezed(entry.blue else 0),
    green: squeezed(entry.green else 0),
  }))
}

test "the whole headline is the one that a reader would work out, unless only rounding makes a lead" (
  entries: Entries,
) with scenarios {
  with_tool(() => {
    write_file("in", close_race(entries))
    rows = table_rows("")
    ranked = wholes(rows)
    top = ranked[0]
    close =
      ranked[1..].first_where(other => top.percent - other.percent <= top.margin + other.margin)
    rival = close else ranked[1]
    (gap, doubt) = (top.percent - rival.percent, top.margin + rival.margin)
    pair = ["Red", "Blue", "Green"].filter(name => name == top.party or name == rival.party)
    in_tenths = headline_in(run_command("in").stdout)

    expect headline_in(run_command("in --whole").stdout)
      == if close is not none {
        "Too close to call: the {gap}-point gap between {pair.join(" and ")} is within its "
          + "uncertainty (±{doubt})."
      } else if rows[0][4] == "yes" {
        "{top.party} leads {rival.party} by {gap} points (±{doubt})."
      } else if in_tenths.contains("no recent poll has") {
        in_tenths
      } else {
        "No leader can be named: only rounding makes a lead."
      }
  })
}

test "the whole table is the one that a reader would work out from two days' tables" (
  entries: Entries,
  days_on: Day,
) with scenarios {
  with_tool(() => {
    write_file("in", each(file_of(entries), close_race(entries)))
    since = date(entries[0].last_day() + days_on / 3)
    (tenths, found) = (table_rows("--since {since}"), table_rows("--since {since} --whole"))
    then = wholes(table_rows("--as-of {since}"))
    expect found.size == tenths.size

    for at, now in wholes(tenths) {
      expect found[at][..4] == [now.party, tenths[at][1], "{now.percent}", "{now.margin}"]
      expect found[at][4] == "no" or tenths[at][4] == "yes"
      if now.is_recent
          and then.first_where(it => it.party == now.party and it.is_recent) is some(was) {
        change = now.percent - was.percent
        doubt = F64(was.margin.pow(2) + now.margin.pow(2)).sqrt().round()
        moved = yes_or_no(F64(change.abs()) > doubt and tenths[at][7] == "yes")
        expect found[at][5..] == ["{change}", "{doubt}", moved]
      } else {
        expect found[at][5..] == ["", "", ""]
      }
    }
  })
}

// Margins are near 4.5, so these gaps and changes are near their uncertainties.
test "where a reader's sums show a lead or a move that the chart doesn't, it says why"
    with scenarios {
  (gap, tenth) = (each(78..=92), each(0..10))
  with_tool(() => {
    [before, now, rival] = [28, gap, 0].map(above => (F64(350 + tenth + above) / 10).to_fixed(1))
      else panic("there are three")
    write_file(
      "in",
      header
        + row_with("a", 0, "{before},35,", sample: 1200)
        + row_with("a", 60, "{now},{rival},", sample: 1200),
    )
    options = "--whole --window 14 --since {date(0)}"
    [top, second] = table_rows(options).map(cells => cells.filter_map(cell => cell.to_int()))
      else panic("there are two parties")
    svg = run_command("in {options}").stdout

    headline = headline_in(svg)
    expect (top[0] - second[0] > top[1] + second[1])
      == (headline.starts_with("Red leads") or headline.contains("only rounding makes a lead"))
    if top[2] > top[3] and not texts(svg, "latest")[0].contains("'bold'") {
      expect texts(svg, "note").join(" ").ends_with("both before and after rounding.")
    }
  })
}

// What the chart says, other than in its headline and labels. Shorter labels leave the plot more
// room, so the lines and the bands are read against its axis.
fn the_rest(svg: Str) -> (List<List<Text>>, List<F64>) {
  classes = ["note", "percent", "party", "house", "count", "weight", "lean"]
  shapes = all_between(svg, "class='trend'", "/>") + all_between(svg, "class='band'", "/>")
  (
    classes.map(class => texts(svg, class)) + [all_between(svg, "<title>", "</title>")],
    shapes.flat_map(shape => percents_along(svg, shape)),
  )
}

test "the dots, the lines, the bands and the panel keep their values" (entries: Entries)
    with scenarios {
  with_tool(() => {
    write_file("in", file_of(entries))
    (plain, whole) = (run_command("in"), run_command("in --whole"))
    expect whole.exit_code == 0 and whole.stderr == plain.stderr

    ((words, heights), (whole_words, whole_heights)) =
      (the_rest(plain.stdout), the_rest(whole.stdout))
    expect whole_words == words and whole_heights.size == heights.size
    for at, height in heights { expect whole_heights[at].is_near(height, 0.005) }
  })
}

// Runs the command with --from, which changes what's shown and never a figure.
import server/scenarios { run_command, write_file }
import ./helpers/campaign
import ./helpers/command { refusal, with_tool }
import ./helpers/samples { Day, Entries, date, file_of, header, row }
import ./helpers/viewer {
  all_between, attribute, corners, day_at, headline_in, number, percent_at, percents_along, texts,
}

const plot_left = 64.0

test "only the period is shown, and the line of sources says what else counts" with scenarios {
  with_tool(campaign.files, () => {
    done = run_command("polls.csv --from 2026-03-02 --events events.csv")
    expect done.stderr == "" and done.stdout.count("<circle") == 94
    expect all_between(done.stdout, `<g class="event"><title>`, "<")
      == ["2 Mar 2026: Minister resigns"]
    expect texts(done.stdout, "note")[0]
      == "24 polls from 3 pollsters, 2 Mar 2026 to 26 Apr 2026. 26 earlier polls also count."

    // Echo's poll stands on 7 January, though it started the day before.
    expect texts(run_command("polls.csv --from 2026-01-07").stdout, "note")[0]
      == "49 polls from 5 pollsters, 6 Jan 2026 to 26 Apr 2026. 1 earlier poll also counts."
  })
}

test "a party has a label and a column until the plot starts after its line has ended"
    with scenarios {
  with_tool(campaign.files, () => {
    last_shown = run_command("polls.csv --from 2026-03-10").stdout
    expect texts(last_shown, "latest").size == 5 and texts(last_shown, "party").size == 5

    svg = run_command("polls.csv --from 2026-03-11").stdout
    expect texts(svg, "latest").map(label => Text(label.cut('<').0))
      == ["39.1% Blue", "32.7% Red", "11.9% Green", "5.7% Bread, Peace"]
    expect texts(svg, "party") == ["Blue", "Red", "Green", "Bread, Peace"]
    expect headline_in(svg).ends_with("Left out for lack of recent polls: Gray.")
  })
}

test "the panel keeps a row that has a dot, or any weight now" with scenarios {
  with_tool(campaign.files, () => {
    expect texts(run_command("polls.csv --from 2026-03-02").stdout, "house")
      == ["Acme", "Best", "Civic"]

    // Delta's poll stands on 25 February, and has no weight by the end of April.
    expect texts(run_command("polls.csv --from 2026-02-25").stdout, "house")
      == ["Acme", "Best", "Civic", "Delta"]

    // In early March, it has weight but no dot.
    expect texts(run_command("polls.csv --from 2026-03-02 --as-of 2026-03-08").stdout, "house")
      == ["Acme", "Best", "Civic", "Delta"]
  })
}

test "the plot starts on the date, unless it already starts later" with scenarios {
  with_tool(() => {
    write_file("in", header + row("a", 30, 40) + row("a", 40, 40))
    write_file("news", "date,label\n{date(20)},Launch\n")
    expect run_command("in --events news --from {date(each(5, 20))}")
      == run_command("in --events news")

    // The plot's left edge is half a day before the middle of its first.
    day = each(21, 30, 35)
    svg = run_command("in --events news --from {date(day)}").stdout
    expect day_at(svg, plot_left).is_near(F64(date(day).day_number()) - 0.5, 0.01)
    expect not svg.contains("Launch")
  })
}

test "an event that's far from the polls gets no warning if it's before the date" with scenarios {
  with_tool(campaign.files, () => {
    write_file("news", "date,label\n2020-01-01,Old\n2020-01-02,Newer\n")
    expect run_command("polls.csv --events news --from 2020-01-02").stderr
      == "polltrend: warning: \"Newer\" on 2020-01-02 is too far from the polls to be marked\n"
  })
}

test "a plot that starts in a gap shows the rest of the bridge, and fits it" with scenarios {
  with_tool(() => {
    file = header + row("a", 0, 10) + row("a", 100, 40)
    svg = run_command("- --window 10 --from {date(50)}", input: file).stdout
    bridges = all_between(svg, "class='gap'", "/>").map(shape => percents_along(svg, shape))
    expect bridges.map(ends => ends.map(percent => percent.round_to(2))) == [[25, 40], [55, 40]]
    expect texts(svg, "percent").first() == "20%" and texts(svg, "percent").last() == "60%"
  })
}

test "--from needs a real date, which leaves a poll to show" with scenarios {
  with_tool(campaign.files, () => {
    command = "polls.csv --as-of 2026-03-01{each("", " --table")} --from"
    expect run_command("{command} 2026-02-28").exit_code == 0
    expect run_command("{command} 2026-03-01")
      == refusal(2, "--from 2026-03-01 leaves no poll to show")
    expect run_command("{command} March")
      == refusal(2, `--from: "March" isn't a date such as 2026-03-01`)
  })
}

// Everything that's drawn on the plot, as its leftmost reach and its height. A dot is its center.
fn marks(svg: Str) -> List<(F64, F64)> {
  dots = all_between(svg, "<circle", ">").map(dot => (number(dot, "cx"), number(dot, "cy")))
  strokes = all_between(svg, "<polyline", "/>").flat_map(shape => corners(shape))
  bands = all_between(svg, "<polygon", "/>").flat_map(shape => {
    corners(shape).map(((x, y)) => (x - number(shape, "stroke-width") / 2, y))
  })

  dots + strokes + bands
}

test "the band of a party that's polled only on the first day shown stays on the plot"
    with scenarios {
  with_tool(() => {
    last = date(each(54, 300))
    file = header + "a,{date(0)},{date(5)},1,,0,,0\nb,{last},{last},1,,0,,\n"
    svg = run_command("- --window 5 --from {date(3)}", input: file).stdout
    expect svg.count("class='band'") == 3 and marks(svg).all(((x, _)) => x >= plot_left - 0.01)
  })
}

// The heights of the lines or the bands on their last `days` days, for each color that has any.
fn heights(svg: Str, start: Str, days: Int, whole_days: Int) -> Map<Text, List<F64>> {
  right = number(all_between(svg, `<line class="grid"`, "/>")[0], "x2")
  edge = right - (right - plot_left) * F64(days) / F64(whole_days)
  var found = Map<Text, List<F64>>()
  for shape in all_between(svg, start, "/>") {
    color = attribute(shape, "stroke") else panic("it has a color")
    var shown = corners(shape).filter(((x, _)) => x > edge)
    if shown is [first, second] and first == second { shown = [first] }
    for (_, y) in shown { found.get_or_insert(color, []).push(percent_at(svg, y)) }
  }

  found
}

// The panel's rows, as each one's name, count, weight and leans. Only the leans for `parties` are
// kept.
fn panel_rows(svg: Str, parties: [Text]) -> List<List<Text>> {
  (columns, leans) = (texts(svg, "party"), texts(svg.replace("'", "\""), "lean"))
  (names, counts, weights) = (texts(svg, "house"), texts(svg, "count"), texts(svg, "weight"))
  List.filled_by(names.size, at => {
    kept = parties.filter_map(party => columns.find(party))
    [names[at], counts[at], weights[at]] + kept.map(column => leans[at * columns.size + column])
  })
}

test "--from shows a part of the same chart, and changes no figure" (
  entries: Entries,
  drawn_day: Day,
) with scenarios {
  with_tool(() => {
    days = entries.map(entry => entry.middle_day())
    first = entries.map(entry => Int(entry.start)).min() else panic("there's a poll")
    last = entries.map(entry => entry.last_day()).max() else first
    day = first + drawn_day % ((days.max() else first) - first + 1)

    write_file("in", file_of(entries))
    command = "in{each("", " --window 5")}"
    (whole, part) = (run_command(command), run_command("{command} --from {date(day)}"))
    expect part.exit_code == 0 and part.stderr == whole.stderr
    expect run_command("{command} --table --from {date(day)}") == run_command("{command} --table")
    expect texts(part.stdout, "verdict") == texts(whole.stdout, "verdict")

    later = Set.of(entries).keys().filter(entry => entry.middle_day() >= day)
    figures = later.sum(entry => 1 + [entry.blue, entry.green].count(it => it is not none))
    expect part.stdout.count("<circle") == figures

    shown = last - day + 1
    for start in ["class='trend'", "class='band'"] {
      expected = heights(whole.stdout, start, shown, last - first + 1)
      found = heights(part.stdout, start, shown, shown)
      expect found.keys() == expected.keys() and texts(part.stdout, "latest").size == found.size
      for color, percents in found {
        expect percents.size == expected[color].size
        for at, percent in percents { expect percent.is_near(expected[color][at], 0.005) }
      }
    }

    for label in texts(part.stdout, "latest") { expect texts(whole.stdout, "latest").has(label) }

    parties = texts(part.stdout, "party")
    rows = panel_rows(whole.stdout, parties).filter(cells => {
      cells[2] != "0%" or later.any(entry => {
        cells[0] == entry.pollster.name or cells[0] == "{entry.pollster.name} ({entry.method.name})"
      })
    })

    expect parties.size == texts(part.stdout, "latest").size
    expect panel_rows(part.stdout, parties) == rows

    grid = all_between(part.stdout, `<text class="percent"`, ">").map(label => number(label, "y"))
    for (x, y) in marks(part.stdout) {
      expect x >= plot_left - 0.01 and grid[grid.size - 1] <= y <= grid[0]
    }
  })
}

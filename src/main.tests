// These tests run the real main on a simulated machine.
import server/scenarios { CommandResult, read_file, run_command, write_file }
import ./helpers/command { refusal, with_tool }
import ./helpers/viewer { texts }

const polls = """
  pollster,start,end,sample,method,Red,Blue
  Acme,2027-01-01,2027-01-03,1000,phone,44,36
  Best,2027-01-04,2027-01-05,2000,online,45.5,35\n
  """

test "the chart is printed or saved, from a file or from standard input" with scenarios {
  with_tool([("in", polls)], () => {
    printed = run_command("in")
    expect printed.exit_code == 0 and printed.stderr == ""
    expect printed.stdout.starts_with("<svg ") and printed.stdout.ends_with("</svg>\n")
    expect run_command("-", input: polls) == printed
    expect run_command("in -o chart.svg") == CommandResult {}
    expect read_file("chart.svg") == printed.stdout
  })
}

test "the title and the colors can be chosen" with scenarios {
  with_tool([("in", polls)], () => {
    svg = run_command("in --title Q&A --color blue=#123456").stdout
    expect svg.contains(">Q&amp;A</text>") and svg.contains(`fill="#123456"><title>Blue 36%`)
  })
}

test "the method can be ignored" with scenarios {
  with_tool(() => {
    write_file("mixed", polls.replace("Best", "Acme"))
    expect texts(run_command("mixed --ignore method").stdout, "house") == ["Acme"]
  })
}

test "ignoring a column is like deleting it, or else it's a wrong option" with scenarios {
  with_tool([("in", polls)], () => {
    rows = polls.lines().map(line => line.split(',').list())
    column = each(0..rows[0].size)
    without = rows.map(cells => (cells[..column] + cells[column + 1..]).join(",")).join("\n")

    deleted = run_command("-", input: without)
    ignored = run_command("in --ignore {rows[0][column]}")
    if deleted.exit_code == 0 {
      expect ignored == deleted
    } else {
      expect ignored == refusal(2, "--ignore {rows[0][column]}: the chart needs this column")
    }

    expect run_command("in --ignore link") == refusal(2, "--ignore link: there's no such column")
  })
}

test "the limit and the window reach the latest figures" with scenarios {
  with_tool(() => {
    write_file("three", polls + "Clio,2027-01-05,2027-01-05,90000,online,50,30\n")
    for (options, weights) in [
      ("", "22% 38% 40%"),
      (" --max-share 35", "30% 35% 35%"),
      (" --max-share 50", "18% 32% 50%"),
      (" --window 1", "0% 50% 50%"),
    ] {
      expect texts(run_command("three{options}").stdout, "weight").join(" ") == weights
    }
  })
}

test "a likely typo gets a warning and a chart" with scenarios {
  with_tool(() => {
    done = run_command("-", input: polls.replace("36", "63"))
    expect done.exit_code == 0 and done.stdout.contains("Blue 63%")
    expect done.stderr.starts_with("polltrend: warning: the figures in Acme's poll")
  })
}

test "a mistyped year gets a warning, and the poll is used as it stands" with scenarios {
  with_tool(() => {
    (start, end, warning) = each(
      ("2062-03-04", "2062-03-06", "comes 13,152 days after the poll before it"),
      ("2025-03-04", "2026-03-06", "was in the field for 368 days"),
    )

    rows = ["Acme", "Best", "Civic"].map(name => "{name},2026-03-01,2026-03-03,1000,45,30,10\n")
    file =
      "pollster,start,end,sample,Red,Blue,Green\n{rows.join("")}Delta,{start},{end},1000,30,45,10\n"
    done = run_command("-", input: file)
    expect done.stderr == """
      polltrend: warning: Delta's poll of {start} to {end} {warning}
      polltrend: warning: 3 polls of 2026-03-01 to 2026-03-03 have the same sample and figures, and each counts: Acme, Best, Civic\n
      """
    expect done.exit_code == 0 and done.stdout.contains("Blue 45%: Delta")
  })
}

test "each mistake has its message and exit code, and leaves the files alone" with scenarios {
  with_tool([("in", polls)], () => {
    write_file("old.svg", "old")
    write_file("bad", polls.replace("2000", "many"))
    write_file("binary", [0xff, 0xfe])
    expect run_command("bad -o old.svg")
      == refusal(1, `bad, line 3: "many" isn't a number of people interviewed`)
    expect run_command("binary") == refusal(1, "binary isn't UTF-8 text")
    expect run_command("x") == refusal(2, `"x": no such file or folder`)
    expect run_command("in -o in") == refusal(2, "--out would overwrite in")
    expect run_command("in --color Green=#000").exit_code == 2
    expect run_command("in --max-share 0").exit_code == 2
    expect run_command("in --window 0").exit_code == 2
    expect run_command("in -o nowhere/chart.svg").exit_code == 3
    expect read_file("old.svg") == "old" and read_file("in") == polls
  })
}

test "events are marked, and one that's far from the polls gets a warning" with scenarios {
  with_tool([("in", polls)], () => {
    write_file("news", "date,label\n2027-01-02,Debate\n2020-01-01,Old news\n")
    done = run_command("in --events news")
    expect done.stdout.contains(">Debate</text>") and not done.stdout.contains("Old news")
    expect done.stderr
      == "polltrend: warning: \"Old news\" on 2020-01-01 is too far from the polls to be marked\n"

    expect run_command("in --events news -o news") == refusal(2, "--out would overwrite news")
    expect run_command("in --events in")
      == refusal(1, `in, line 1: there's no column called "date"`)
  })
}

test "a poll that's repeated in Turkish capitals doesn't make a leader" with scenarios {
  with_tool(() => {
    once = "pollster,start,end,sample,Red,Blue\nAksoy Araştırma,2026-01-01,2026-01-03,1000,44,36\n"
    done = run_command("-", input: once + "AKSOY ARAŞTIRMA,2026-01-01,2026-01-03,1000,44,36\n")
    expect texts(done.stdout, "verdict")[0].starts_with("Too close to call")
    expect done == run_command("-", input: once)
  })
}

test "accents, apostrophes and dashes make no second pollster, but parties stay apart"
    with scenarios {
  with_tool(() => {
    file = """
      pollster,start,end,sample,A,Å,O,Ø
      Aksoy Araştırma,2026-01-01,2026-01-03,1000,40,36,9,7
      Κάπα Research,2026-01-02,2026-01-04,1000,41,35,9,7
      Léger–O’Neil,2026-01-03,2026-01-05,1000,42,34,9,7
      AKSOY ARAŞTIRMA,2026-01-01,2026-01-03,1000,40,36,9,7
      ΚΑΠΑ RESEARCH,2026-01-02,2026-01-04,1000,41,35,9,7
      Leger-O'Neil,2026-01-03,2026-01-05,1000,42,34,9,7\n
      """
    stdout = """
      party,date,percent,margin,leader
      A,2026-01-04,41.0,2.7,yes
      Å,2026-01-04,35.0,2.6,no
      O,2026-01-04,9.0,1.6,no
      Ø,2026-01-04,7.0,1.4,no\n
      """
    expect run_command("- --table", input: file) == CommandResult { stdout }
  })
}

test "a poll that may be another's under a second name counts, with a warning" with scenarios {
  with_tool(() => {
    file = """
      pollster,start,end,sample,Red,Blue
      Acme,2026-01-01,2026-01-03,1000,44,36
      Acme/The Courier,2026-01-01,2026-01-03,1000,44,36\n
      """
    expect run_command("- --table", input: file) == CommandResult {
      stdout: "party,date,percent,margin,leader\n"
        + "Red,2026-01-02,44.0,3.3,yes\nBlue,2026-01-02,36.0,3.2,no\n",
      stderr: "polltrend: warning: 2 polls of 2026-01-01 to 2026-01-03 have the same sample and "
        + "figures, and each counts: Acme, Acme/The Courier\n",
    }
  })
}

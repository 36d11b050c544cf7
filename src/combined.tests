// Runs the command on cases in which several rules and options meet.
import server/scenarios { CommandResult, read_file, run_command }
import ./helpers/command { refusal, with_tool }
import ./helpers/samples { header, row_with }
import ./helpers/viewer { all_between, headline_in, number, texts, without_tags }

fn labels_in(svg: Str) -> List<Text> { texts(svg, "latest").map(label => without_tags(label)) }

test "a daily tracker that's held to the limit doesn't make a leader" with scenarios {
  polls = """
    pollster,start,end,sample,method,Red,Blue
    Daily,2026-06-01,2026-06-03,3000,online,46,33
    Daily,2026-06-02,2026-06-04,3000,online,47,32
    Daily,2026-06-03,2026-06-05,3000,online,46,31
    Daily,2026-06-04,2026-06-06,3000,online,47,33
    Daily,2026-06-05,2026-06-07,3000,online,46,32
    Daily,2026-06-06,2026-06-08,3000,online,47,31
    Daily,2026-06-07,2026-06-09,3000,online,46,33
    Daily,2026-06-08,2026-06-10,3000,online,47,32
    Daily,2026-06-09,2026-06-11,3000,online,46,31
    Daily,2026-06-10,2026-06-12,3000,online,47,33
    Daily,2026-06-11,2026-06-13,3000,online,46,32
    Daily,2026-06-12,2026-06-14,3000,online,47,31
    Acme,2026-06-01,2026-06-03,900,phone,39,39
    Best,2026-06-02,2026-06-04,1000,phone,40,38
    Civic,2026-06-03,2026-06-05,1100,phone,39,37
    Delta,2026-06-04,2026-06-06,1200,phone,40,39
    Acme,2026-06-08,2026-06-10,900,phone,40,39
    Best,2026-06-09,2026-06-11,1000,phone,41,38
    Civic,2026-06-10,2026-06-12,1100,phone,40,37
    Delta,2026-06-11,2026-06-13,1200,phone,41,39\n
    """
  with_tool(() => {
    expect run_command("- --max-share 25 --table", input: polls).stdout == """
      party,date,percent,margin,leader
      Red,2026-06-13,41.7,2.5,no
      Blue,2026-06-13,36.7,2.5,no\n
      """
  })
}

test "a spreadsheet's export is read, and two versions of a poll get a warning" with scenarios {
  polls = """
    Pollster;Link;Start;End;Sample;Red;Blue;Green
    Acme;a/1;2026-05-04;2026-05-06;1,500;44%;36.5%;–
    Acme;a/2;2026-05-04;2026-05-06;1,100;45%;37%;-
    Best;b/1;2026-05-07;2026-05-08;2,000;42 %;35 %;11 %\n
    """
  with_tool(() => {
    expect run_command("- --ignore link --table", input: polls) == CommandResult {
      stdout: """
        party,date,percent,margin,leader
        Red,2026-05-08,43.2,3.0,yes
        Blue,2026-05-08,35.9,2.9,no
        Green,2026-05-08,11.0,2.6,no\n
        """,
      stderr: "polltrend: warning: Acme's poll of 2026-05-04 to 2026-05-06 is entered in 2 "
        + "different versions\n",
    }
  })
}

test "a Hebrew pollster is isolated, and still comes last in the panel and the dots"
    with scenarios {
  polls = """
    pollster,start,end,sample,method,הליכוד,Blue
    מדגם,2026-03-02,2026-03-04,1000,טלפון,30,40
    Ifop,2026-03-02,2026-03-04,1200,online,31,39
    Élabe,2026-03-02,2026-03-04,1400,,32,40
    Ifop,2026-03-02,2026-03-04,1600,phone,30,39
    Zeta,2026-03-02,2026-03-04,1800,,31,40
    מדגם,2026-04-06,2026-04-08,1000,טלפון,46,26
    Ifop,2026-04-06,2026-04-08,1200,online,47,25
    Élabe,2026-04-06,2026-04-08,1400,,48,26
    Ifop,2026-04-06,2026-04-08,1600,phone,46,25
    Zeta,2026-04-06,2026-04-08,1800,,47,26\n
    """
  with_tool([("news", "date,label\n2026-03-20,עימות 2\n2025-06-01,Old news\n")], () => {
    options = "--events news --since 2026-03-10 --window 14 --title 'Q&A: who leads?'"
    done = run_command("- {options}", input: polls)
    expect done.stderr
      == "polltrend: warning: \"Old news\" on 2025-06-01 is too far from the polls to be marked\n"

    svg = done.stdout
    (party, pollster) = ("\u{2068}הליכוד\u{2069}", "\u{2068}מדגם\u{2069}")
    expect headline_in(svg)
      == "{party} leads Blue by 21.1 points (±3.9). "
        + "Since 10 Mar 2026: {party} up 16.0, Blue down 14.0."
    expect labels_in(svg) == ["46.9% {party} ±2.1 (+16.0)", "25.8% Blue ±1.8 (−14.0)"]
    expect all_between(svg, `<g class="event"><title>`, "<")
      == ["20 Mar 2026: \u{2068}עימות 2\u{2069}"]
    expect texts(svg, "house") == ["Ifop (online)", "Ifop (phone)", "Zeta", "Élabe", pollster]
    expect texts(svg, "weight") == ["11%", "16%", "30%", "25%", "19%"]
    expect all_between(svg, "<title>Blue ", ", 2 Mar")[..5] == [
      "39%: Ifop, online",
      "39%: Ifop, phone",
      "40%: Zeta",
      "40%: Élabe",
      "40%: {pollster}, \u{2068}טלפון\u{2069}",
    ]
  })
}

test "a lead is denied beside a dropped party, whose line ends on the first day shown"
    with scenarios {
  var polls: Text = header
  for week in 0..44 {
    (pollsters, figures) = match week {
      ..20 => ("Acme Best Civic Delta Echo Fox Gale Hart", "48,32,")
      20..42 => ("Iris Jade Kite", "39,41,9")
      else => ("Iris Jade Kite", "39,41,")
    }

    for at, name in pollsters.words().list() {
      polls.add(row_with(name, 4 + 7 * week, figures, sample: 2000 + 10 * at, length: 3))
    }
  }

  with_tool(() => {
    svg = run_command("- --from 2027-10-20", input: polls).stdout
    expect headline_in(svg)
      == "No leader can be named: no recent poll has Red ahead of Blue. "
        + "Left out for lack of recent polls: Green."
    expect labels_in(svg) == ["43.6% Red ±2.7", "36.4% Blue ±2.7", "9.0% Green on 20 Oct 2027"]
    expect texts(svg, "house") == ["Iris", "Jade", "Kite"]
  })
}

test "--whole, --from, --as-of, --since and --events work together" with scenarios {
  polls = """
    pollster,start,end,sample,method,Red,Blue,Gray
    Best,2026-01-05,2026-01-09,800,,,,6
    Acme,2026-05-04,2026-05-06,1180,,43.5,35.4,
    Civic,2026-05-15,2026-05-17,1000,,30,45,\n
    """
  news = "date,label\n2026-01-06,Before\n2026-05-10,Debate\n2026-05-11,After\n"
  with_tool([("news", news)], () => {
    period = "--from 2026-01-07 --as-of 2026-05-10 --since 2026-05-06"
    done = run_command("- --whole --window 14 {period} --events news", input: polls)
    expect done.exit_code == 0 and done.stderr == ""

    svg = done.stdout
    expect headline_in(svg)
      == "No leader can be named: only rounding makes a lead. "
        + "Left out for lack of recent polls: Gray. No clear change since 6 May 2026."
    expect labels_in(svg) == ["44% Red ±4 (0)", "35% Blue ±4 (0)", "6% Gray on 7 Jan 2026"]
    expect all_between(svg, `<g class="event"><title>`, "<") == ["10 May 2026: Debate"]
    expect texts(svg, "note").join(" ").contains("Too few had for the latest figures. Changes are")

    // Gray's band is narrowed to fit the plot.
    expect number(all_between(svg, "class='band'", "/>")[2], "stroke-width") == 6.03
  })
}

test "a later mistake, a piped input's own file and a missing folder are all refused"
    with scenarios {
  polls = """
    pollster,start,end,sample,Red,Blue
    Acme,2026-05-04,2026-05-06,1000,44,36
    Best,2026-06-01,2026-06-03,1200,43,37\n
    """
  with_tool([("in", polls), ("bad", polls.replace("1200", "many"))], () => {
    expect run_command("bad --as-of 2026-05-31")
      == refusal(1, `bad, line 3: "many" isn't a number of people interviewed`)
    expect run_command("- --out in", input: polls) == refusal(2, "--out would overwrite in")
    expect read_file("in") == polls

    lost = run_command("in --table --out nowhere/figures.csv")
    expect lost.exit_code == 3 and lost.stdout == "" and lost.stderr.contains("table")
  })
}

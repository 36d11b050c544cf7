// Runs the command with --as-of, which gives the race as it stood.
import server/scenarios { run_command, write_file }
import ./helpers/campaign { polls }
import ./helpers/command { refusal, with_tool }
import ./helpers/samples { Day, Entries, date, file_of, header, row }
import ./helpers/viewer { all_between, texts }

test "the race as it stood has no later poll, party or event" with scenarios {
  with_tool(campaign.files, () => {
    done =
      run_command("polls.csv --as-of 2026-03-01 --events events.csv --color 'Bread, Peace=#e4003b'")
    expect done.exit_code == 0 and done.stderr == ""

    svg = done.stdout
    expect texts(svg, "verdict") == ["Red leads Blue by 6.1 points (±4.1)."]
    expect texts(svg, "note")[0] == "25 polls from 4 pollsters, 5 Jan 2026 to 1 Mar 2026."
    expect texts(svg, "party") == ["Red", "Blue", "Green", "Gray"]
    expect texts(svg, "house") == ["Acme", "Best", "Civic", "Echo"]
    expect all_between(svg, `<g class="event"><title>`, "<")
      == ["1 Mar 2026: TV debate", "20 Jan 2026: Budget"]

    // Green has the third color, since the third column had no figures yet.
    expect svg.contains(`fill="#2a8c5a">9.9% Green<`) and not svg.contains("#e4003b")
  })
}

fn events_on(days: [Day]) -> Text {
  "date,label\n" + days.map(day => "{date(day)},News {day}\n").join("")
}

test "--as-of gives the same chart and warnings as deleting what came later" (
  entries: Entries,
  news: List<Day>,
  day: Day,
) with scenarios {
  with_tool(() => {
    ended = entries.filter(entry => entry.last_day() <= day)
    write_file("all", events_on(news))
    write_file("earlier", events_on(news.filter(it => it <= day)))

    done = run_command("- --events all --as-of {date(day)}", input: file_of(entries))
    if ended.is_empty() {
      expect done == refusal(2, "no poll had ended by {date(day)}")
    } else {
      expect done.exit_code == 0
      expect done == run_command("- --events earlier", input: file_of(ended))
    }
  })
}

test "a later poll doesn't decide how a name is spelled, even from the first row" with scenarios {
  with_tool(() => {
    earlier = row("Acme", 0, 40, method: "Phone")
    later = row("ACME", 0, 40, length: 2, method: "PHONE")
    expect run_command("- --as-of {date(0)}", input: header + later + earlier)
      == run_command("-", input: header + earlier)
  })
}

test "a poll that was then the latest by far gets its warning" with scenarios {
  with_tool(() => {
    file = header + row("a", 0, 40) + row("b", 200, 40) + row("c", 201, 40)
    expect run_command("-", input: file).stderr == ""
    expect run_command("- --as-of {date(200)}", input: file).stderr.contains("comes 200 days after")
  })
}

test "a mistake in a later row, or in a later party's color, is still refused" with scenarios {
  with_tool(campaign.files, () => {
    expect run_command("- --as-of 2026-03-01", input: polls + "Z,2026-05-01,2026-05-01,0,,1,,,,\n")
      == refusal(1, `standard input, line 52: "0" isn't a number of people interviewed`)

    write_file("news", "date,label\n2026-05-01,\n")
    expect run_command("polls.csv --as-of 2026-03-01 --events news")
      == refusal(1, "news, line 2: the label is missing")

    color = each("Bread, Peace=red", "Nobody=#000")
    expect run_command("polls.csv --as-of 2026-03-01 --color '{color}'").exit_code == 2
  })
}

test "--as-of needs a real date, by which a poll had ended" with scenarios {
  with_tool(campaign.files, () => {
    expect run_command("polls.csv --as-of 2026-01-06")
      == refusal(2, "no poll had ended by 2026-01-06")
    expect run_command("polls.csv --as-of 2026-01-07").exit_code == 0

    for malformed in ["2026-02-30", "2026-3-1", "1/3/2026", "2026-03-01T00:00", "yesterday"] {
      expect run_command("polls.csv --as-of {malformed}")
        == refusal(2, "--as-of: \"{malformed}\" isn't a date such as 2026-03-01")
    }
  })
}

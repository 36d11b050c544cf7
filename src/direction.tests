// Checks that a right-to-left name doesn't reorder what's around it. By Unicode's rules, it can't
// if it's between an isolate's two marks.
import server/scenarios { run_command }
import ./campaign { with_campaign }
import ./samples { rounds }
import ./viewer { texts, without_tags }

// Shows the marks as « and ».
fn with_marks_shown(text: Str) -> Text { text.replace("\u{2068}", "«").replace("\u{2069}", "»") }

test "a Hebrew name keeps to its place in its label and the headline, and is bare in the table"
    with scenarios {
  with_campaign(() => {
    pollsters: List<Text> = ["Acme", "Best", "Civic"]
    polls = "pollster,start,end,sample,הליכוד,יש עתיד\n"
      + rounds(pollsters, 0, 7, "1500,30,28")
      + rounds(pollsters, 8, 19, "1500,38,20")
    svg = with_marks_shown(run_command("- --since 2026-02-01", input: polls).stdout)
    expect without_tags(texts(svg, "latest")[0]) == "38.0% «הליכוד» ±4.2 (+8.0)"
    expect texts(svg, "verdict")[0].starts_with("«הליכוד» leads «יש עתיד» by 18.0 points")
    expect run_command("- --table", input: polls).stdout.lines()[1]
      == "הליכוד,2026-05-15,38.0,4.2,yes"
  })
}

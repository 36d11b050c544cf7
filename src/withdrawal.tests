// Runs the command on parties that their pollsters have stopped reporting.
import server/scenarios { run_command }
import ./campaign { with_campaign }
import ./samples { header, rounds }
import ./viewer { texts, without_tags }

const regulars: List<Text> = ["Acme", "Best", "Civic"]

// Red's last poll stands on 20 February.
fn until_red_withdraws() -> Text { header + rounds(regulars, 0, 7, "1500,,45,35,15") }

test "a party that three of its pollsters have dropped is left out, even within the window"
    with scenarios {
  with_campaign(() => {
    polls = until_red_withdraws() + rounds(regulars, 8, 11, "1500,,,35,15")
    expect run_command("- --since 2026-02-21 --table", input: polls).stdout == """
      party,date,percent,margin,leader,change,uncertainty,moved
      Red,2026-02-20,45.0,2.2,no,,,
      Blue,2026-03-20,35.0,2.2,yes,0.0,3.2,no
      Green,2026-03-20,15.0,1.6,no,0.0,2.3,no\n
      """

    svg = run_command("- --since 2026-02-21", input: polls).stdout
    expect texts(svg, "verdict").join(" ")
      == "Blue leads Green by 20.0 points (±3.8). "
        + "Left out for lack of recent polls: Red. No clear change since 21 Feb 2026."
    expect without_tags(texts(svg, "latest")[0]) == "45.0% Red on 20 Feb 2026"
  })
}

test "a pollster that never reported a party isn't one of the three" with scenarios {
  with_campaign(() => {
    polls = until_red_withdraws()
      + rounds(["Acme", "Best"], 8, 9, "1500,,,35,15")
      + rounds(["Delta"], 9, 9, "1200,,,35,15")
    expect run_command("- --table", input: polls).stdout == """
      party,date,percent,margin,leader
      Red,2026-03-06,45.0,2.6,yes
      Blue,2026-03-06,35.0,2.0,no
      Green,2026-03-06,15.0,1.5,no\n
      """
  })
}

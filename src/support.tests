// Runs the command on leads that the recent polls, as they were published, may not show.
import server/scenarios { run_command }
import ./campaign { with_campaign }
import ./samples { header, rounds }
import ./viewer { texts }

const old_pollsters: List<Text> = ["Acme", "Best", "Civic", "Delta", "Echo", "Fox"]

fn headline_of(polls: Str, options: Str = "") -> Text {
  texts(run_command("- {options}", input: polls).stdout, "verdict").join(" ")
}

test "nobody leads if no recent poll has the top party ahead, and the figures stay" with scenarios {
  with_campaign(() => {
    polls = header
      + rounds(old_pollsters, 0, 25, "2000,,48,32,")
      + rounds(["Gale", "Hart"], 26, 51, "2000,,39,41,")
        .replace("Gale,2026-12-10,2026-12-12,2000,,39,41", "Gale,2026-12-10,2026-12-12,2000,,40,40")
    expect run_command("- --table", input: polls).stdout == """
      party,date,percent,margin,leader
      Red,2026-12-25,43.9,3.1,no
      Blue,2026-12-25,36.1,3.1,no\n
      """
    expect headline_of(polls, each("", "--whole", "--from 2026-12-25"))
      == "No leader can be named: no recent poll has Red ahead of Blue."
  })
}

test "one recent poll that has the top party ahead is enough" with scenarios {
  with_campaign(() => {
    polls = header
      + rounds(old_pollsters[..4], 0, 19, "2000,,48,32,")
      + rounds(["Gale"], 0, 25, "2000,,39,41,")
      + rounds(["Acme"], 23, 23, "2000,,48,32,")
    expect run_command("- --table", input: polls).stdout == """
      party,date,percent,margin,leader
      Red,2026-06-26,46.1,3.9,yes
      Blue,2026-06-26,33.9,3.9,no\n
      """
  })
}

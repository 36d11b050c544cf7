import ./archive
import ./helpers/samples { header, row, row_with, weekly }
import ./standings { Standing }
import ./trend
import ./windows { Smoothing }

fn report_on(rows: Str) -> Report {
  Report { estimates: trend.estimate(archive.read(header + rows), Smoothing.fixed(14, 40)) }
}

fn verdict_on(rows: Str) -> Text { of(report_on(rows)) }

expect verdict_on(row("a", 0, 30)) == "Blue leads Red by 20.0 points (±8.9)."

expect verdict_on(row("a", 0, 38))
  == "Too close to call: the 4.0-point gap between Red and Blue is within its uncertainty (±9.1)."

test "one interview doesn't make a leader, and nobody in a hundred doesn't rule out 3%" {
  expect verdict_on(row_with("a", 0, "100,0,", sample: 1)).starts_with("Too close to call")
  expect verdict_on(row_with("a", 0, "0,,", sample: 100)) == "Red is on 0.0% (±3.9)."
}

test "a party that trails in all six of this week's polls isn't named the leader" {
  names = ["a", "b", "c", "d", "e", "f"]
  rows = names.flat_map(name => weekly(name, 26, day => if day < 7 * 25 { 46.0 } else { 38 }))
  expect verdict_on(rows.join("")).starts_with("Too close to call")
}

test "a party that's no longer polled is left out of the race, and the verdict says so" {
  expect verdict_on(row("a", 0, 30) + row_with("a", 60, "30,,"))
    == "Red is on 30.0% (±4.3). Left out for lack of recent polls: Blue."
}

// Three polls have Red on 45, Blue on 30 and Green on 10. Each of `later` has `figures` 15 days on.
fn verdict_after_lull(later: [Text], figures: Str) -> Text {
  earlier = ["Acme", "Best", "Civic"].map(name => "{name},2026-03-01,2026-03-03,1000,,45,30,10\n")
  verdict_on(
    (earlier + later.map(name => "{name},2026-03-16,2026-03-18,1000,,{figures}\n")).join("")
  )
}

test "two polls that omit the top party don't hand the lead to the second, but three do" {
  expect verdict_after_lull(["Delta", "Echo"], ",30,10")
    == "No leader can be named. Left out for lack of recent polls: Red."
  expect verdict_after_lull(["Delta", "Echo", "Fox"], ",30,10")
    == "Blue leads Green by 20.0 points (±3.3). Left out for lack of recent polls: Red."
}

test "a small party that's left out doesn't keep a leader from being named" {
  expect verdict_after_lull(["Delta"], "45,30,")
    == "Red leads Blue by 15.0 points (±5.0). Left out for lack of recent polls: Green."
}

test "the rival that keeps the race open needn't be the second" {
  ranked: List<Standing> = [
    Standing.rounded(2, 40, 1),
    Standing.rounded(0, 35, 1),
    Standing.rounded(1, 34, 6),
  ]
  race = Race { ranked, still_rivals: [], recent_polls: [] }
  expect who_leads(race.outcome(:tenths), report_on(row_with("a", 0, "35,34,40")))
    .contains("6.0-point gap between Blue and Green")
}

// The latest figures as a table, in CSV.
import csv
import time { Date }
import ./latest
import ./trend { Estimates }

fn yes_or_no(is_so: Bool) -> Text {
  if is_so { "yes" } else { "no" }
}

// Every party has a row, in the order of the labels.
pub fn as_csv(estimates: Estimates, parties: [Text]) -> Text {
  var out = csv.Writer.for_programs(',', line_ending: :lf)
  out.write_row(["party", "date", "percent", "margin", "leader"])

  leader = latest.named_leader(estimates)
  for standing in latest.standings(estimates) {
    out.write_row([
      parties[standing.party],
      "{Date.from_day_number(latest.last_point(estimates, standing.party).day)}",
      standing.percent.text(),
      standing.margin.text(),
      yes_or_no(leader == standing.party),
    ])
  }

  out.take_text()
}

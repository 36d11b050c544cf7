// The latest figures as a table, in CSV.
import csv
import time { Date }
import ./changes { Change, Changes }
import ./latest
import ./standings { Precision }
import ./trend { Estimates }

fn yes_or_no(is_so: Bool) -> Text {
  if is_so { "yes" } else { "no" }
}

fn change_cells(change: Change?, precision: Precision) -> List<Text> {
  known = change else return ["", "", ""]
  [precision.text(known.points), precision.text(known.uncertainty), yes_or_no(known.is_move)]
}

// Every party has a row, in the order of the labels.
pub fn as_csv(
  estimates: Estimates,
  parties: [Text],
  compared: Changes?,
  precision: Precision,
) -> Text {
  var out = csv.Writer.for_programs(',', line_ending: :lf)
  var headings: List<Text> = ["party", "date", "percent", "margin", "leader"]
  if compared is not none { headings.extend(["change", "uncertainty", "moved"]) }
  out.write_row(headings)

  leader = latest.named_leader(estimates, precision)
  for standing in standings.of_all(estimates) {
    printed = standing.printed(precision)
    var cells: List<Text> = [
      parties[standing.party],
      "{Date.from_day_number(estimates.last_point(standing.party).day)}",
      precision.text(printed.percent),
      precision.text(printed.margin),
      yes_or_no(leader == standing.party),
    ]

    if compared is some(found) {
      cells.append(change_cells(found.by_party[standing.party], precision))
    }

    out.write_row(cells)
  }

  out.take_text()
}

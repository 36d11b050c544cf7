// The latest figures as a table, in CSV.
import csv
import time { Date }
import ./changes { Change }
import ./lead
import ./report { Report }
import ./standings { Precision }

fn yes_or_no(is_so: Bool) -> Text {
  if is_so { "yes" } else { "no" }
}

fn change_cells(change: Change?, precision: Precision) -> List<Text> {
  known = change else return ["", "", ""]
  [precision.text(known.points), precision.text(known.uncertainty), yes_or_no(known.is_move)]
}

// Every party has a row, in the order of the labels.
pub fn as_csv(report: Report) -> Text {
  Report { estimates, precision, changes } = report
  var out = csv.Writer.for_programs(',', line_ending: :lf)
  var headings: List<Text> = ["party", "date", "percent", "margin", "leader"]
  if changes is not none { headings.extend(["change", "uncertainty", "moved"]) }
  out.write_row(headings)

  leader = lead.named_leader(estimates, precision)
  for standing in standings.of_all(estimates) {
    printed = standing.printed(precision)
    var cells: List<Text> = [
      estimates.parties[standing.party],
      "{Date.from_day_number(estimates.last_point(standing.party).day)}",
      precision.text(printed.percent),
      precision.text(printed.margin),
      yes_or_no(leader == standing.party),
    ]

    if changes is not none {
      cells.append(change_cells(report.change_of(standing.party), precision))
    }

    out.write_row(cells)
  }

  out.take_text()
}

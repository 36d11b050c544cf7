// Words the headline.
import ./latest
import ./lead { Race, gap_uncertainty }
import ./standings { Precision }
import ./trend { Estimates }

pub fn verdict(estimates: Estimates, parties: [Text], precision: Precision) -> Text {
  race = race_summary(latest.race_of(estimates, precision), parties, precision)
  left_out =
    standings.of_all(estimates).filter(standing => not estimates.is_in_race(standing.party))
  if left_out.is_empty() { return race }

  names = left_out.map(standing => parties[standing.party]).join(", ")
  "{race} Left out for lack of recent polls: {names}."
}

fn race_summary(race: Race, parties: [Text], precision: Precision) -> Text {
  match race {
    :alone(only) => {
      (percent, margin) = (precision.text(only.percent), precision.text(only.margin))
      "{parties[only.party]} is on {percent}% (±{margin})."
    }
    :led(top, second) => {
      gap = precision.text(top.percent - second.percent)
      uncertainty = precision.text(gap_uncertainty(top, second))
      "{parties[top.party]} leads {parties[second.party]} by {gap} points (±{uncertainty})."
    }
    :withheld => "No leader can be named."
    :made_by_rounding => "No leader can be named: only rounding makes a lead."
    :denied(top, rival) => {
      ahead = "{parties[top.party]} ahead of {parties[rival.party]}"
      "No leader can be named: no recent poll has {ahead}."
    }
    :too_close(top, rival) => {
      // The two are named in the order of their columns, so that neither seems to be ahead.
      pair = "{parties[min(top.party, rival.party)]} and {parties[max(top.party, rival.party)]}"
      gap = "the {precision.text(top.percent - rival.percent)}-point gap between {pair}"
      uncertainty = precision.text(gap_uncertainty(top, rival))
      "Too close to call: {gap} is within its uncertainty (±{uncertainty})."
    }
  }
}

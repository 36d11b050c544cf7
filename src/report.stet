// The latest figures, with all that the headline, the labels, the footnote and the table need to
// give them.
import ./changes { Change, Changes }
import ./direction { isolated }
import ./standings { Precision }
import ./trend { Estimates }

// There are `changes` only with --since.
pub data Report { estimates: Estimates, precision: Precision = :tenths, changes: Changes? = none }

// A party's name as the chart gives it. The table has the bare name.
pub fn Report.name_of(self, party: Size) -> Text { isolated(@estimates.parties[party]) }

pub fn Report.change_of(self, party: Size) -> Change? {
  changes = try @changes
  changes.by_party[party]
}

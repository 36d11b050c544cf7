// The latest figures, with all that the headline, the labels, the footnote and the table need to
// give them.
import ./changes { Change, Changes }
import ./standings { Precision }
import ./trend { Estimates }

// There are `changes` only with --since.
pub data Report { estimates: Estimates, precision: Precision = :tenths, changes: Changes? = none }

pub fn Report.name_of(self, party: Size) -> Text { @estimates.parties[party] }

pub fn Report.change_of(self, party: Size) -> Change? {
  changes = try @changes
  changes.by_party[party]
}

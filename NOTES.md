# Notes

## Open questions about the spec
None.

## Rules that must always hold
1. Every dot shows a figure just as it was published, to 16 decimals, and every published figure has
   its dot, unless `--as-of` or `--from` leaves its poll out.
2. Entering the same poll twice changes nothing, and only a repeat is ever discarded. The same poll
   has the same pollster, dates, sample and figures, and either the same method or none in one
   entry. That holds for any spelling of the pollster that README.md counts as the same.
3. On every day, whatever its window, no pollster gets more than the set share of the weight when
   enough others are available. That's when enough have a poll within that day's window for their
   shares to reach 100%: three at a limit of 40%.
4. A party is named the leader only if all of these hold:
   - It's in the race: it has a poll within the latest day's window, and hasn't been dropped. It's
     dropped once three different pollsters that have reported it each have a poll on a later day
     than its last.
   - Its gap to every rival exceeds that gap's uncertainty, which is the sum of their two 95% margins.
     A party that's left out of the race is still a rival until three polls on later days have
     omitted it.
   - If any published polls within the latest day's window report both it and a rival that's in the
     race, one has it strictly ahead.
5. An interview that several rolling polls reuse counts no more than once, on average: a
   pollster's polls together never count for more interviews than it did.
6. A pollster that starts or stops publishing moves the line only by the part of its lean that isn't
   yet believed. Say that it's one of N, and the others, two or more, poll weekly throughout. If it
   polls by one method at least weekly for W weeks, it moves the line by at most
   lean ÷ N × 2 ÷ (W + 2). That's for samples of 1,000 or more, and a window of 14 to 90 days, and
   it's promised only where no pollster's polls overlap.
7. No label covers another, and no right-to-left name reorders the text around it.
8. Polls that end after a date never change the race as it stood on that date.
9. `--from` changes what's shown, and never a figure or who leads.
10. A party is said to have moved only when its change exceeds its uncertainty, and the table and the
    chart always agree.
11. With `--whole`, every gap, change and uncertainty that's printed can be worked out from the whole
    figures and margins. Rounding never makes a leader or a move: rules 4 and 10 have to hold both in
    whole numbers and to one decimal.

## Other rules
- Names are shown as they were first spelled, and the panel lists pollsters by that spelling, with
  accented letters after z. Otherwise the order of the rows makes no difference.
- In a pollster's name, a stroke is an accent, so Ø is O and Ł is L. But Æ isn't AE, and Ü isn't UE.
- Rows that differ only in sample or figures may be a typo or two published versions, so both are
  drawn, they share their interviews, and the command warns about them. If their methods differ too,
  even by one being blank, there's no warning.
- Cells may be separated by commas, semicolons, tabs or bars. A figure has a decimal point and may
  end in %, a sample may have thousands commas, and a dash in any cell counts as blank. A figure with
  more than 16 decimals is rounded to 16.
- A column with no figures is skipped, and a row with no figures is a mistake.
- Any two polls from one pollster that were in the field on the same days are taken to share those
  days' interviews, whatever their methods.
- A poll's discount falls on all of its interviews alike, so rule 5 is about the total. If two
  three-day polls share one day, that day's interviews count 1.5 times and the others 0.75.
- When too few pollsters are available, one whose nearest poll is outside the window can still have
  up to the limit until a quarter of a window later, then less and less, and none at twice the window.
  So beside two that are slightly stale, two available ones can have 40% and 21%. If the limit has to
  be raised, the available ones count equally. The footnote says that too few had polled only if some
  pollster is over the limit in a party's last figure.
- A pollster can move the line by more than its share, through the leans. If two newcomers are
  measured only against a tracker with 40% of the weight, a rise of 10 points in its recent polls
  can raise the latest figure by 7.
- The panel shows each lean from a consensus that includes that pollster. So two pollsters that are
  4 points apart are shown as about +2 and −2.
- A newcomer joins the consensus, so the whole line shifts, back to its start, by up to lean ÷ N plus
  the move in rule 6. If three weekly pollsters give 35 for half a year, and a fourth gives 41 in the
  last four weeks, the line starts at about 36 and ends 0.3 higher.
- Figures are never scaled to add up to 100. A poll whose figures exceed it by more than rounding
  explains gets a warning.
- The latest figures are for the middle of the latest poll's fieldwork, and not for today.
- Around each poll, the default window is the mean of the middle third of the waits for polls to come
  on four more days, kept from 14 to 90. The waits are over that poll's day and the 12 days with polls
  on either side, or the first or last 25. That window holds for a week either side of the poll, and
  then rises by a day every two days, and each day takes the least that any poll gives it. In a lull of
  up to 180 days it stretches to reach the nearer poll, so the line doesn't break there. It never
  changes by more than a day from one day to the next.
- The default window goes by all of the polls, and is the same for every party. A daily tracker
  shortens it, so monthly pollsters are then often not available, and it can have most of the weight.
  Rule 6 bounds what a newcomer's lean does, and not what a shorter window does.
- On a day with no poll within the window there's no line or band, just a dotted bridge.
- An event that's more than a window outside the fieldwork isn't marked, and gets a warning.
  That's the window of the first poll's day, or of the latest's.
- "Weight now" in the panel is the weight in the latest figure of the top party in the race.
- In the chart, a right-to-left name, such as Hebrew or Arabic, is put between two invisible marks,
  which come with it if it's copied. The table and the title get none.
- A name that's too long for its place ends with an ellipsis.
- The twelve default colors go by the order of the columns, and then repeat. With `--as-of`, a party
  that's polled only later takes none, so the parties after it can have other colors than today's.
- With `--from`, the panel's count of polls and the scale of its bars, the footnote and the warnings
  about polls still go by every poll that counts.
- If `--from` falls in a gap in a line, the dotted bridge starts on that day, part of the way along.
- The race as it stood on the `--since` date gets no warnings, and that date may be before `--from`.
- `--table` gives the same warnings and refusals as the chart would. A name is written as it is,
  even if a spreadsheet would take it for a formula.
- `--out` refuses to overwrite an input, even one that was piped in unchanged, or an exact copy of
  one. A run that fails leaves an earlier chart as it was.

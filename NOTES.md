# Notes

## Open questions about the spec
- **Should the latest figure follow a fast swing?** It doesn't, and lags by about half a window.
  Its margin widens instead, so that a party that has been overtaken isn't named the leader. The
  margin is the same on both sides, so a lead that's growing fast can be "too close to call" too.
  Following the slope would mend both, but could give the newest poll more weight than the limit.
- **Should the limit cover a pollster's sway over the leans?** It covers only the weights. Say that a
  daily tracker has 40% of the weight, two newcomers have one poll each, and the other pollsters
  have stopped. The newcomers' leans are measured against the tracker, so a rise of 10 points in its
  recent polls alone can raise the latest figure by 7.
- **When are "enough others available"?** Taken to mean that on the day in question, enough
  pollsters have a poll within the window for their shares to reach 100%: three at a limit of 40%.
  With fewer, those that are there count equally, which is as near to the limit as they can get,
  and the footnote says so if it affects the latest figures. A pollster whose last poll is older
  than the window takes up less and less of what the others can't, and none at twice the window.
- **What is the gap's uncertainty?** Taken to be the sum of the two parties' 95% margins, since one
  party's error is often the other's in reverse. It errs toward "too close to call".
- **Which polls reuse interviews?** The input doesn't say, so any two from one pollster that were in
  the field on the same days are taken to share those days' interviews, whatever their methods.
- **Does each reused interview count once, or all of them on average?** A poll gives only its
  totals, so its discount falls on all of its interviews alike. If two three-day polls share one
  day, that day's interviews count 1.5 times and the others 0.75. Rule 5 is taken to be about the
  total. To hold for each interview, it would have to halve both polls.
- **Who are "the rest"?** The panel shows each lean as it's corrected for, from a consensus that
  includes that pollster. So two pollsters that are 4 points apart are shown as about +2 and −2.
- **Should a newcomer revise the past?** It joins the consensus, so the whole line shifts, back to
  its start, by up to lean ÷ N plus the move in rule 6. Say that three weekly pollsters give 35 for
  half a year, and a fourth gives 41 in the last four weeks. The line then starts at about 36 and
  ends 0.3 higher. Taken to be right, since nothing says that the older three are the accurate ones.

## Rules that must always hold
1. Every dot shows a figure just as it was published, to 16 decimals, and every published figure has
   its dot.
2. Entering the same poll twice changes nothing, and only a repeat is ever dropped. The same poll has
   the same pollster, dates, sample and figures, and either the same method or none in one entry.
3. On every day, whatever its window, no pollster gets more than the set share of the weight when
   enough others are available.
4. A leader is named only when its gap to every rival exceeds that gap's uncertainty. That
   includes a party with no recent poll, until three polls on later days have omitted it.
5. An interview that several rolling polls reuse counts no more than once, on average: a
   pollster's polls together never count for more interviews than it did.
6. A pollster that starts or stops publishing moves the line only by the part of its lean that isn't
   yet believed. Say that it's one of N, and the others, two or more, poll weekly throughout. If it
   polls by one method at least weekly for W weeks, it moves the line by at most
   lean ÷ N × 2 ÷ (W + 2). That's for samples of 1,000 or more, and a window of 14 to 90 days.
7. No label covers another.

## Other rules
- Names are compared without regard to case, spaces or invisible characters, and are shown as they
  were first spelled. Otherwise the order of the rows makes no difference.
- Rows that differ only in sample or figures may be a typo or two published versions, so both are
  drawn, they share their interviews, and the command warns about them. If their methods differ too,
  even by one being blank, there's no warning.
- Cells may be separated by commas, semicolons, tabs or bars. A figure has a decimal point and may
  end in %, a sample may have thousands commas, and a dash in any cell counts as blank.
- A column with no figures is skipped, and a row with no figures is a mistake.
- Figures are never scaled to add up to 100. A poll whose figures exceed it by more than rounding
  explains gets a warning.
- The latest figures are for the middle of the latest poll's fieldwork, and not for today.
- If a party has no poll within the window of the latest poll, its line stops, its label gives the
  date, and the headline says that it's left out.
- The default window goes by all of the polls, and is the same for every party. A daily tracker
  shortens it, so monthly pollsters are then often not available, and it can have most of the weight.
- On a day with no poll within the window there's no line or band, just a dotted bridge.
- An event that's more than a window outside the fieldwork isn't marked, and gets a warning.
  That's the window of the first poll's day, or of the latest's.
- "Weight now" in the panel is the weight in the top party's latest figure.
- A name that's too long for its place is cut short with an ellipsis.
- The twelve default colors go by the order of the columns, and then repeat.
- `--out` refuses to overwrite an input, even one that was piped in unchanged, or an exact copy of
  one. A run that fails leaves an earlier chart as it was.

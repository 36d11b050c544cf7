# polltrend

Draws opinion polls as an SVG chart: the polls as dots, a running average for each party with its
95% band, the latest figures, news events, and a panel of how each pollster differs from the rest.
The average corrects for each pollster's habitual lean, discounts rolling polls that reuse
interviews, and keeps frequent publishers from dominating.

    stet build
    tmp/main example/polls.csv --events example/events.csv --out tmp/chart.svg
    tmp/main example/polls.csv --max-share 25 --title "Who would you vote for?" \
      --color "Progress=#e4003b" > tmp/chart.svg

The example's polls are made up. In a browser, hover over a dot to see its poll.

## Input

    pollster,start,end,sample,method,Union,Progress,Greens
    Northlight,2026-12-28,2026-12-31,1004,phone,33,35,
    Daily Pulse,2027-01-04,2027-01-06,1500,online,29.4,36.9,12.8

`start` and `end` are the field dates, and `method` is optional. Every other column is a party's
percentage, left blank if the poll didn't report it. One with more than 16 decimals is rounded to 16.
The events file has `date` and `label`.

A poll that's entered twice counts once. A row with no method is a repeat of a row that has one and
is otherwise the same, and the one with the method is kept. Two different methods make two polls.

Names are compared without regard to case, spaces or invisible characters. Pollsters' names are also
one if they differ in accents on Latin or Greek letters, in dotted or dotless i, or in the kind of
apostrophe or dash. Parties' and methods' aren't, so Denmark's A, Å, O and Ø stay apart. Rows with the
same dates, sample and figures that still differ in pollster or method all count, but they get one
warning that gives their names.

| Option | What it does |
|-|-|
| `POLLS` | The file of polls, or `-` for standard input. |
| `-o`, `--out FILE` | Saves the chart instead of printing it. |
| `--events FILE` | Marks news events. |
| `--max-share PERCENT` | The most of the weight that one pollster may have. It's 40 by default. |
| `--window DAYS` | How long a poll counts as recent, on every day. More is smoother and slower to react. By default each day has its own, from 14 to 90 (see below). |
| `--title TEXT` | The heading. |
| `--color PARTY=#RRGGBB` | A party's color. It can be repeated. |
| `--ignore COLUMN` | Skips a column, such as a link or the method. It can be repeated. |
| `--as-of DATE` | Gives the race as it stood on a date, such as 2026-03-01. |
| `--from DATE` | Starts the plot on a date. Earlier polls still count. |
| `--since DATE` | Says what has changed since the figures as they stood on a date. |
| `--table` | Prints or saves the latest figures as CSV, instead of the chart. |
| `--whole` | Gives the latest figures, the headline and the changes in whole numbers. |

It exits with 1 for a mistake in the data, 2 for a wrong option or a file that can't be read, and 3
if the chart or the table can't be written.

Likely typos get a warning on standard error, and the poll is still used as it stands. A date gets
one if a poll's fieldwork lasts more than 90 days, counting both ends, or if the polls on the latest
day stand more than 180 days after the poll before them. Smaller slips aren't caught, so a poll that's
typed a month late can become the whole of the latest figure. Nor is a poll that's dated too early,
or two that are dated far too late but stand on different days, within 180 of each other.

## Reporting on a period
This weekly report is for the week to 3 January. It shows the last seven weeks and says what has
changed in the last one, as a chart and then as a table. Polls that end later can be added to the
file, and it will still come out the same.

    tmp/main example/polls.csv --events example/events.csv \
      --as-of 2027-01-03 --since 2026-12-27 --from 2026-11-16 --out tmp/week.svg
    tmp/main example/polls.csv --as-of 2027-01-03 --since 2026-12-27 --table

The headline is "Progress leads Union by 5.4 points (±3.8). No clear change since 27 Dec 2026."

    party,date,percent,margin,leader,change,uncertainty,moved
    Progress,2027-01-02,35.9,1.8,yes,-0.1,2.6,no
    Union,2027-01-02,30.5,2.0,no,-0.3,2.9,no
    Homeland,2027-01-02,12.9,1.3,no,0.5,1.9,no
    Greens,2027-01-02,11.7,1.1,no,0.0,1.6,no
    Islanders,2027-01-02,4.5,0.8,no,-0.2,1.2,no

**`--as-of`** makes everything, warnings included, as if the polls whose fieldwork ended after that
date, and the events after it, had been deleted. But a mistake in any row is still refused, and
`--color` may name a party that's polled only later. Some poll has to have ended by then.

**`--from`** starts the plot on that date, unless it already starts later. The lines, bands, leans,
latest figures and headline keep their values. Only polls that stand on or after the date get dots,
and there has to be one. Earlier events get neither a mark nor a warning, and a party whose line ends
earlier has no label or panel column. The panel drops each row that has neither a dot nor any weight
now. The line of sources describes the polls shown, and says how many others count.

**`--since`** compares the latest figures with those that `--as-of` gives for that date, with the same
`--window` and `--max-share`. It can't be after `--as-of`. A party has a change only if it has a
recent poll in both. The change is the difference between the two printed figures, and its uncertainty
is the square root of the sum of the two printed margins' squares, rounded up to a tenth. The party
has *moved* only if the change, up or down, exceeds that. Its label ends with the change, which is bold
only if it moved, and the headline's last sentence lists those that did. A change isn't read off the
line, which starts to move before a swing and so shows only part of it.

**`--table`** has the columns `party,date,percent,margin,leader`, and a row for every party, in the
labels' order. `date` is the day that the figure is for, and `leader` is yes only for the party that
the headline names as leading. With `--since` it also has `change,uncertainty,moved`, which are blank
for a party with no change.

## Whole numbers
`--whole` is for a house style without decimals, and combines with every other option. With it, the
weekly report's headline is "Progress leads Union by 5 points (±4). No clear change since 27 Dec 2026."

- Each figure and margin in the labels, the headline and the table is the one-decimal number, rounded
  to the nearest whole number, with a half going up. A margin is never less than 1.
- A gap is the difference between two whole figures, and its uncertainty is the sum of their whole
  margins.
- A change is the difference between the two days' whole figures. Its uncertainty is the square root of
  the sum of the two whole margins' squares, rounded to the nearest whole number.
- The labels and the rows keep their order, and the dots, lines, bands and panel keep their precision.

**Rounding never makes a leader or a move.** Either has to hold both in whole numbers and to one
decimal. 43.5 ±4.4 against 35.4 ±4.3 is too close to call, so although the labels say 44 ±4 and 35 ±4,
the headline is "No leader can be named: only rounding makes a lead." In the same way, a change can
exceed its whole uncertainty and still not be bold, listed in the headline or `moved` in the table. The
footnote says that it has to exceed it "both before and after rounding".

**Rounding often hides a narrow lead.** 44.4 ±4.6 against 35.3 ±4.4 is a lead to one decimal, but
44 ±5 against 35 ±4 is too close to call.

## How the average is made
Each party is estimated by itself, from the polls that report it.

1. **Size.** A larger poll counts for more, but never for as much as 5,000 perfect interviews.
2. **Reuse.** One pollster's polls that overlap in the field share their interviews, so a three-day
   poll that's published daily counts a third.
3. **Date.** A poll stands at the middle of its fieldwork. Its weight fades with distance, and is
   gone at twice the window.
4. **The limit.** Each day, a pollster's weight is cut to the limit and the rest goes to the others.
   If too few have polled within the window, slightly older polls take up the rest, and the pollsters
   needn't count equally. If that's not enough, the limit is raised just as far as it has to be.
5. **Lean.** Each pollster has a lean for each of its methods, which is solved for together with the
   trend and taken out of its polls. Leans are measured from a consensus in which publishing more
   often gives little more say. With few polls, a lean is only partly believed.
6. **The band** allows for sampling error, doubt about the leans and the consensus, and opinion
   having moved since the polls. It widens where the nearest polls show a swing that the line hasn't
   caught up with. It can't allow for an error that the whole industry shares.

**The window.** Without `--window`, each day has its own, which goes by how often polls come around
that day. Every rule that speaks of the window goes by that day's, and the footnote gives the latest.
- Around each poll, it's how long polls usually take to come on four more days, from 14 to 90. That's
  the mean of the middle third of those waits, over that poll's day and the 12 days with polls on
  either side, or the first or last 25. So it's 28 for weekly polls, about 60 for two a month, and 14
  after four weeks of daily polls, even if they're all one tracker's.
- That holds for a week either side of the poll, and then rises by a day every two days. Each day
  takes the least that any poll gives it, so the window narrows gradually toward a campaign.
- In a lull of up to 180 days it stretches to reach the nearer poll, so the line doesn't break there.
  It never changes by more than a day from one day to the next.

## Who leads
A leader is named only if its gap to every rival exceeds their two margins added together.

**Some recent poll has to show the lead.** Take the published polls within the latest day's window that
report both the would-be leader and a rival that has a recent poll. If there are any, and none has it
strictly ahead, nobody leads. The headline then names the highest such rival, as in "No leader can be
named: no recent poll has Red ahead of Blue." The figures stay as they are.

That's only a last check, and one poll that has it ahead is enough. The file can't tell a lean from a
swing, so the figures can still be off when the pollsters all change. And even ten polls in the last
two days may not unseat a leader.

**A party with no recent poll** is never named. Its line stops at its last poll, its label and its row
give that day, it has no change, and the headline says that it's left out. That happens in two ways:
- It's *dropped*, even within the window, once three different pollsters that have reported it each
  have a poll on a later day than its last. It's then no rival. Pollsters that never reported it don't
  count toward the three.
- It has no poll within the latest day's window. It then stays a rival, at its last figure and margin,
  until any three polls on later days have omitted it. If only such a rival stands in the way, the
  headline says "No leader can be named."

## How far to trust the bands
They're tested on simulated campaigns, in which each pollster has a steady lean, and the
industry as a whole has none.

**While opinion only wanders,** by 0.2 to 0.4 points a day in no set direction, the bands hold the
truth on 90 to 98 days in 100. That's with 1 to 12 pollsters, who poll weekly or monthly, and
also with two years of irregular polls that end in a daily campaign.

**With one small poll,** of 1 to 300 people, the band holds the truth at least 85 times in 100,
whatever the party's size.

**In a fast swing, the latest figure lags, and its band widens.** It averages polls that are already
past, so it's really the figure of about half a window ago. With six weekly pollsters, and a party
that gains steadily for the last four weeks:

| Gain a week | They poll on | Window | The latest band holds the latest truth |
|-|-|-|-|
| 1 point | different days | 14, the default | about 90 times in 100 |
| 2 points | different days | 14, the default | about 95 times in 100 |
| 2 points | the same day | 28, the default | about 95 times in 100 |
| 2 points | different days | `--window 5` | about 95 times in 100 |

A swing that only the last few days' polls have seen can still be missed, even if there are ten of
them. The band widens on both sides, so a lead that's growing fast can be "too close to call". When a
race is moving, use a shorter window.

## What's proved, and what's only tested
The proofs hold for every input on which the program doesn't crash. They cover the rules below, and
not the estimates that those rules are applied to. So these are only tested, throughout:
- reading the rows and the options, and telling that two spellings are one name
- the figures and margins themselves, and which parties have a poll within the window
- all that's printed or drawn, including the headline's gap and uncertainty, and the table

Proved:
- **Repeats.** Once a file has been read, no poll is held twice, even with its method and without.
  Dropping repeats drops nothing else, and keeps the entry that has a method. Entering a poll again
  further down leaves the same list of polls. That the SVG is then the same is only tested.
- **The limit.** In a party's average, the weights add up to 100% on each day that has a poll of that
  party within the window. If enough pollsters have such a poll, none has more than the limit, even
  after the line's corners are rounded. Applying the weights to the figures is only tested. The limit
  doesn't cover a pollster's sway over the leans.
- **The leader.** If two or more parties have recent polls, one of them leads exactly when its gap to
  every rival exceeds their two margins, and the recent polls don't all deny it, as described above.
  With `--whole`, the gap has to hold both in whole numbers and to one decimal. So if the truth is
  within the one-decimal margins, the leader really is ahead of every party with a recent poll. A
  rival that has just gone unpolled isn't overlooked, but it's compared at its last figure. Counting
  the polls that omit it, and letting it go at the third, are only tested.
- **A dropped party.** Once three of its pollsters have dropped a party, it has no recent poll and is
  never the leader. That its line ends just at its last poll is only tested.
- **Who the headline names.** A leader is set against the second party. In a race that's too close
  to call, the top party is set against a rival that's too close. "No leader can be named" has the
  right reason. It's bare only if an unpolled rival is in the way, and blames rounding only if the
  whole numbers show a lead that the tenths don't. If it says that no recent poll has a party ahead
  of a rival, that's so, and no other such rival has a higher figure.
- **Reuse.** Two polls are taken to share interviews exactly when they have one pollster and overlap
  in the field. If they really share no more than is assumed, the discounted polls together never
  count for more interviews than were done. That's proved of the formula, in exact fractions.
  Applying it to each poll is only tested.
- **Looking back.** `--as-of` deletes exactly the rows that ended after the date, and holds no poll
  that ended later. That the chart and the warnings then match those of a file without the later polls
  and events is only tested.
- **Changes.** A party has a change exactly when it has a recent poll on both days. The change and
  its uncertainty are as described above, and it's a move exactly when it exceeds that uncertainty.
  So a move is always more than either day's one-decimal margin, and a change that's more than both
  together is always a move. With `--whole`, a move has to hold both in whole numbers and to one
  decimal, so rounding can hide one. A move is in the figures, and isn't proof that opinion moved: new
  pollsters can cause one.
- **Whole numbers.** Figures and margins are rounded as described above, and the leader and the
  changes are worked out from those rounded numbers.
- **What `--from` hides.** Every party with a recent poll is chosen for the labels and the panel, with
  its figure unchanged, so long as the latest poll is shown. The rest of `--from` is only tested.
- **Labels.** The latest figures' labels get rows that are a set distance apart and within the plot.
  Events' labels that would overlap get different rows, going by estimated widths.

Only tested (the first seven by reading the SVG back, on generated polls):
- Every published figure has one dot, at that figure, at the middle of its fieldwork and in its
  party's color.
- `--from` shows a part of the same chart, with the same lines, bands, leans, labels and headline.
  No line or band, and no dot's center, is left of the plot or off the percent axis.
- The table agrees with the chart on the figures, the leader, the changes and who has moved.
- With `--whole`, the headline and the table are those that a reader would work out from the
  one-decimal tables, and the dots, lines, bands and panel keep their values.
- Without `--whole`, the headline is the one that a reader would work out from the labels, the recent
  polls and any unpolled rival's last margin, and the labels give the ends of the lines and the bands.
- No text covers another or leaves the page, be it a heading, a date, a label or a part of the
  panel. The tests go by Arial's real widths, for ASCII and ten other characters. A wider font, or a
  script that Arial lacks, isn't tested.
- A right-to-left name is isolated from the text around it, in every label, heading and tooltip, even
  if it's cut short or wrapped. The tests read Unicode's marks for that, and don't run a browser.
- A pollster that comes or goes moves the line only a little, but not by nothing. As one of four
  weekly pollsters, it moves it by at most a twelfth of its lean if it's there for four weeks, and
  by less if it stays longer. It also shifts the whole line, since it joins the consensus. NOTES.md
  has the bound, which is promised only where no pollster's polls overlap. It's tested with 3 to 9
  pollsters over half a year, where the others' polls take one day and the newcomer's up to a week.
- The leans, the lines and the bands (see above). On simulated campaigns in which opinion only
  wanders, the leans' ranges hold the truth about 95 times in 100. A race that stays tied seldom
  gets a leader, and a party that's been overtaken is seldom named.
- How each day's window is chosen, on campaigns among quiet times of any pace.
- The panel, the axes and the messages. The largest test has 20,000 polls by 100 pollsters.

# polltrend

polltrend is a command for a newsroom that follows opinion polls. It reads a CSV file of polls and
draws an SVG chart, whose headline says who leads or why nobody can be said to.

The chart shows the polls as dots, and a running average for each party as a line with a 95% band. The
average corrects for each pollster's habitual lean, discounts rolling polls that reuse interviews, and
keeps frequent publishers from dominating. The chart also labels the latest figures, marks news events,
and has a panel that shows how each pollster differs from the rest.

## Drawing a chart
Run these commands from the top of this project. They build the program and chart some made-up polls.

    stet build
    tmp/main example/polls.csv --events example/events.csv --out tmp/chart.svg

Open tmp/chart.svg in a browser, and hover over a dot to see its poll. The headline is "Progress leads
Union by 5.2 points (±4.1)."

Your own file needs a row for each poll, like these:

    pollster,start,end,sample,method,Union,Progress,Greens
    Northlight,2026-12-28,2026-12-31,1004,phone,33,35,
    Daily Pulse,2027-01-04,2027-01-06,1500,online,29.4,36.9,12.8

`start` and `end` are the field dates, and `method` is optional. Every other column is a party's
percentage, which is left blank if the poll didn't report it. An events file has the columns `date` and
`label`. To read the polls from standard input, give `-` in place of their file.

| Option | What it does |
|-|-|
| `-o`, `--out FILE` | Saves the chart instead of printing it. |
| `--events FILE` | Marks news events. |
| `--title TEXT` | Sets the heading. |
| `--color PARTY=#RRGGBB` | Sets a party's color. It can be repeated. |
| `--ignore COLUMN` | Skips a column, such as a link or the method. It can be repeated. |
| `--max-share PERCENT` | Sets the *limit*, which is the most of the weight that one pollster may have. It's 40 by default. |
| `--window DAYS` | Sets the *window*, which is how long a poll counts as recent. More is smoother and slower to react. By default it follows the pace of polling. |
| `--as-of DATE` | Gives the race as it stood on a date, such as 2026-03-01. |
| `--from DATE` | Starts the plot on a date. Earlier polls still count. |
| `--since DATE` | Says what has changed since a date. |
| `--table` | Gives the latest figures as CSV, instead of the chart. |
| `--whole` | Gives the latest figures, the headline and the changes in whole numbers. |

The command exits with 1 for a mistake in the data, 2 for a wrong option or a file that can't be read,
and 3 if the output can't be written.

## What's proved, and what's only tested
These are proved, for every input on which the program doesn't crash. Later sections give the rules in
full.
- **Repeats.** No poll is held twice, only a repeat is discarded, and entering a poll again further
  down leaves the same list of polls. That the SVG is then the same is only tested.
- **The limit.** A party's weights add up to 100% on each day that has a poll of it within the window.
  If enough pollsters have such a poll, none has more than the limit, even after the line is smoothed.
  Applying the weights to the figures is only tested.
- **Reuse.** Two polls are taken to share interviews exactly when they have one pollster and overlap in
  the field. If they share no more than is assumed, the formula for the discount never counts more
  interviews than were done. Applying it to each poll is only tested.
- **The race.** A party is in the race exactly when it has a poll within the window and hasn't been
  dropped. Counting the polls that omit a party, and ending its line at its last poll, are only tested.
- **The leader.** The top party in the race leads exactly when it meets the five conditions under "Who
  leads". Otherwise the headline is given a true reason and the right parties to name. So if the truth
  is within the one-decimal margins, the leader really is ahead of every other party in the race.
- **Changes and whole numbers.** Figures are rounded to whole numbers, and changes and moves are worked
  out, as described below. A move is always more than either day's one-decimal margin. Without
  `--whole`, a change that's more than both together is always a move.
- **Periods.** `--as-of` deletes exactly the rows that ended after its date. `--from` leaves every
  party in the race among those to be labeled, with its figure unchanged, so long as the latest poll
  is shown. The rest of what these two options do is only tested.
- **Labels.** The latest figures' labels get rows that are a set distance apart and within the plot.
  Events' labels that would overlap get different rows, going by estimated widths.

The proofs don't cover the estimates that those rules are applied to, or what goes in and comes out. So
these are only tested:
- **The input.** Tests cover reading the rows and the options, telling that two spellings are one name,
  and the messages. The largest has 20,000 polls by 100 pollsters.
- **The estimates.** The windows, leans, lines and margins are tested on simulated campaigns, with the
  results under "How far to trust the bands". The bound in NOTES.md on how far a new pollster moves the
  line is tested with 3 to 9 pollsters over half a year, where only the newcomer's polls last more than
  a day.
- **All that's printed or drawn.** Tests read the SVG back, and expect each published figure to have
  its dot, and the lines, labels, headline and table to agree. They also expect that no text covers
  another or leaves the page, and that no right-to-left name reorders the text around it. They run no
  browser, and know only Arial's widths for ASCII and ten other characters.

To check all of it, run `stet prove --thorough` and then `stet test --thorough --scripts`.

## Known limits
- The latest figure lags a fast swing by about half a window, and can miss one that only the last few
  days' polls have seen, even ten of them. When a race is moving, use a shorter window.
- A large swing, even an old one, widens the margins. So it can hide itself from `--since`, or make a
  growing lead too close to call.
- The polls can't show an error that the whole industry shares, or tell a lean from a swing when the
  pollsters all change. New pollsters alone can make a party seem to move.
- The limit can lift a tiny poll, and it doesn't cover a pollster's sway over the leans.
- A second version of a poll, such as one with its method spelled another way, can narrow the margins.
- A head-to-head question from three pollsters can drop the other parties.
- A column such as Undecided counts as a party unless it's ignored.
- Only large slips in a date get a warning. A poll that's typed a month late can become the whole of
  the latest figure. A poll that's dated too early isn't caught, and nor are two that are far too late
  but on different days within 180 of each other.
- A long title without spaces is cut short. So are long names, and two can then get the same label.
- A second `--events` replaces the first.
- A ditto mark (`"`) is read as a quote, so two of them join their rows and a poll is lost.
- `--out` can overwrite a file whose filtered rows were piped in.

## The finer rules
NOTES.md has the rules that must always hold, and some smaller ones that aren't given here.

### Repeats and warnings
A poll that's entered twice counts once. A row with no method is a repeat of a row that has one and is
otherwise the same, and the one with the method is kept. Two different methods make two polls.

Names are compared without regard to case, spaces or invisible characters. Pollsters' names are also
one if they differ in accents on Latin or Greek letters, in dotted or dotless i, or in the kind of
apostrophe or dash. Parties' and methods' aren't, so Denmark's A, Å, O and Ø stay apart.

A likely typo gets a warning on standard error, and the poll is used as it stands. That happens when:
- Rows with the same dates, sample and figures differ in pollster or method. One warning names them all.
- A poll's fieldwork lasts more than 90 days, counting both ends.
- The polls on the latest day stand more than 180 days after the poll before them.

### How the average is made
Each party is estimated by itself, from the polls that report it.

1. **Size.** A larger poll counts for more, but never for as much as 5,000 perfect interviews.
2. **Reuse.** One pollster's polls that overlap in the field share their interviews, so a three-day
   poll that's published daily counts a third.
3. **Date.** A poll stands at the middle of its fieldwork. Its weight fades with distance, and is gone
   at twice the window.
4. **The limit.** Each day, a pollster's weight is cut to the limit and the rest goes to the others. If
   too few have polled within the window, slightly older polls take up the rest. If that's not enough,
   the limit is raised just as far as it has to be.
5. **Lean.** Each pollster has a lean for each of its methods, which is solved for together with the
   trend and taken out of its polls. Leans are measured from a consensus in which publishing more often
   gives little more say. With few polls, a lean is only partly believed.
6. **The band.** It allows for sampling error, doubt about the leans and the consensus, and opinion
   having moved since the polls. It widens on both sides where the nearest polls show a swing that the
   line hasn't caught up with.

Without `--window`, each day has its own window, of 14 to 90 days, and the footnote gives the latest.
It's about as long as polls usually take to come on four more days. So it's 28 for weekly polls, about
60 for two a month, and 14 after four weeks of daily polls. NOTES.md gives the exact rule.

### Who leads
A party is *in the race* if it has a poll within the latest day's window, unless it has been *dropped*.
It's dropped once three different pollsters that have reported it each have a poll on a later day than
its last.

Any other party is *left out*, and the headline says so. Its line stops at its last poll, and its label
and its row in the table give that day. It's *still a rival*, at its last figure and margin, until any
three polls on later days have omitted it. A dropped party is therefore no rival.

The top party in the race leads only if it meets five conditions. The first that it fails gives the
headline.

| | The condition | The headline if it fails |
|-|-|-|
| 1 | Another party is in the race. | "Red is on 44.0% (±4.5)." |
| 2 | Its gap to every other party in the race exceeds their two margins added together. | "Too close to call…" |
| 3 | So does its gap to every left-out party that's still a rival. | "No leader can be named." |
| 4 | With `--whole`, those gaps hold to one decimal as well as in whole numbers. | "No leader can be named: only rounding makes a lead." |
| 5 | For each other party in the race, if any polls within the latest day's window report both, at least one has it strictly ahead. | "No leader can be named: no recent poll has Red ahead of Blue." |

The last of those headlines names the highest such rival. The figures stay as they are in every case.

### Reporting on a period
This report is for the week to 3 January. It shows the last seven weeks and says what has changed in
the last one, as a chart and then as a table. Polls that end later can be added to the file, and it will
still come out the same.

    tmp/main example/polls.csv --events example/events.csv \
      --as-of 2027-01-03 --since 2026-12-27 --from 2026-11-16 --out tmp/week.svg
    tmp/main example/polls.csv --as-of 2027-01-03 --since 2026-12-27 --table

The headline is "Progress leads Union by 5.4 points (±3.8). No clear change since 27 Dec 2026."

    party,date,percent,margin,leader,change,uncertainty,moved
    Progress,2027-01-02,35.9,1.8,yes,-0.1,2.6,no
    Union,2027-01-02,30.5,2.0,no,-0.3,2.9,no
    Homeland,2027-01-02,12.9,1.3,no,0.5,1.9,no
    Greens,2027-01-02,11.7,1.1,no,0.0,1.6,no
    Islanders,2027-01-02,4.5,0.8,no,-0.2,1.2,no

**`--as-of`** makes everything, warnings included, as if the polls that ended after that date, and the
events after it, had been deleted. But a mistake in any row is still refused, and `--color` may name a
party that's polled only later. Some poll has to have ended by then.

**`--from`** starts the plot on that date, unless it already starts later, and changes no figure. Only
polls that stand on or after the date get dots, and there has to be one. Earlier events get neither a
mark nor a warning, and a party whose line ends earlier has no label or panel column. The panel omits
each row that has neither a dot nor any weight now. The line of sources describes the polls shown, and
says how many others count.

**`--since`** compares the latest figures with those that `--as-of` gives for that date, with the same
`--window` and `--max-share`, and not with the line. It can't be after `--as-of`. A party has a change
only if it's in the race on both days. The change is the difference between the two printed figures,
and its uncertainty is the square root of the sum of the two printed margins' squares, rounded up to a
tenth. The party has *moved* only if the change, up or down, exceeds that. Its label ends with the
change, which is bold only if it moved, and the headline's last sentence lists those that did.

**`--table`** has a row for every party, in the labels' order. `date` is the day that the figure is
for, and `leader` is yes only for the party that the headline names as leading. The last three columns
come only with `--since`, and are blank for a party with no change.

### Whole numbers
`--whole` is for a house style without decimals, and combines with every other option.
- Each figure and margin in the labels, the headline and the table is the one-decimal number, rounded
  to the nearest whole number, with a half going up. A margin is never less than 1.
- Gaps, changes and their uncertainties are worked out from those whole numbers. A change's uncertainty
  is rounded to the nearest whole number.
- A move, like a lead, has to hold both in whole numbers and to one decimal, and the footnote says so.
  So rounding can hide either, but never makes one. 44.4 ±4.6 leads 35.3 ±4.4, but 44 ±5 against 35 ±4
  is too close to call.
- The labels and the rows keep their order, and the dots, lines, bands and panel keep their precision.

### How far to trust the bands
In the simulated campaigns, each pollster has a steady lean and the industry as a whole has none.
- While opinion only wanders, by 0.2 to 0.4 points a day, the bands hold the truth on 90 to 98 days in
  100. That's with 1 to 12 pollsters who poll weekly or monthly, and also with two years of irregular
  polls that end in a daily campaign. The leans' ranges hold it about 95 times in 100.
- With one poll of 1 to 300 people, the band holds the truth at least 85 times in 100, whatever the
  party's size.
- With six weekly pollsters, and a party that gains a point a week for the last four weeks, the latest
  band holds the latest truth about 90 times in 100. At two points a week it's about 95, whether they
  poll on one day or on different days, and in the second case with `--window 5` too.
- A race that stays tied seldom gets a leader, and a party that's been overtaken is seldom named.

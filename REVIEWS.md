# Reviews

## 9 January 2027, of df3ed0e

**Tried,** on the built program:
- 4,000 random files with mixed options. None gave a panic, a NaN or broken XML. Doubling and shuffling
  the rows changed nothing, `--as-of` matched deleting rows, the table named the headline's leader, and
  no weight in the panel passed the limit unless the footnote said so.
- 5,000 campaigns against rule 6, and 5,000 swings with pollsters coming and going.
- Odd text and numbers, files cut short or joined together, `--out` through a link, and the table piped
  back in. Two charts were looked at in Chromium.
- 20,000 polls: 3 s with 100 pollsters, 11 s with 500 by three methods, and 18 s with `--window 365`.

### Bugs, worst first
**1. A poll counts twice if a Turkish name is also typed in capitals, and that can name a leader.**

    pollster,start,end,sample,Red,Blue
    Aksoy Araştırma,2026-01-01,2026-01-03,1000,44,36
    AKSOY ARAŞTIRMA,2026-01-01,2026-01-03,1000,44,36

- Right: the chart of the first row alone, which is "Too close to call" (8.0 points, ±9.1). NOTES.md
  says that names are compared without regard to case, and SPEC.md that a repeat changes nothing.
- Seen: "Red leads Blue by 8.0 points (±6.5)", four dots, and two pollsters with 50% each. There's no
  warning.

**2. A newcomer moves the line by more than rule 6 allows, if the others publish rolling polls.**
A, B and C each publish a 28-day poll every week for 26 weeks, from `A,2025-12-05,2026-01-01,1000,35` to
`A,2026-05-29,2026-06-25,1000,35`. A fourth has four weekly three-day polls, the first of which is
`New,2026-03-31,2026-04-02,1000,45`. No options are given.

- Right: a move of at most 10 ÷ 4 × 2 ÷ (4 + 2) = 0.83 points. Every condition of rule 6 is met.
- Seen: the line goes from 36.5 to 37.7 and back, which is 1.15. If the newcomer starts on 2 June, it's
  1.39. Other campaigns with 28-day polls gave several times the bound.

**3. A party's name in Hebrew scrambles its label.** Use the headings `הליכוד` and `יש עתיד`, with `--since`.

- Right: the figure, the name, the margin and then "(+7.8)". README.md says that a label ends with its
  change.
- Seen in Chromium, from the left: "37.8% (7.8+) ±4.9" and then the name. A fall is "(7.8−)".

### For the owner to decide
Each of these was seen. They look deliberate, or follow from a noted gap, but could mislead a reader.

1. **Should pollsters that stopped long ago still decide who leads?** Six poll weekly from January to
   June, all with Red 48 and Blue 32. They stop, and from the next week two others give Red 39 and Blue
   41 until December (samples of 2,000). The headline is "Red leads Blue by 7.6 points (±6.3)", though
   every poll for half a year has Blue ahead. The two groups were never in the field together, so the
   change could be a lean or a swing, and the chart doesn't say so.
2. **Should `--since` call it a move when only the pollsters have changed?** One weekly pollster always
   gives Red 35, and three that join on 4 June always give 43 (2,000 each, to late July). With
   `--since 2026-05-31` the headline says "Red up 6.0", though no pollster's figure ever moved.
3. **Should a second version of a poll narrow the margins?** One `phone` poll of 1,000, with 44.3 and 36,
   is too close to call. Enter it again as `telephone`, or with no method and a sample of 1,002, and it's
   "Red leads Blue by 8.3 points (±8.0)". There's no warning.
4. **Should three versions of one poll count as three that omit a party?** Red was on 45 a month ago, and
   the only poll since omits it. With `--window 14`, that's "No leader can be named." If that poll is
   entered with three samples, as for adults, registered and likely voters, it's "Blue leads Green by
   20.0 points". The only warning is about the versions.
5. **Should a lone latest poll get a warning?** After half a year of four weekly pollsters with Red 8
   ahead, one poll with 35 and 46, dated five weeks after the rest, gives "Blue leads Red by 11.0 points". Only
   the panel and the footnote hint at it.
6. **Should the limit lift a tiny poll, or let a tracker through?** Beside two weekly pollsters of 2,000,
   one poll of 20 people (20 to 70) gets 20% of the weight, and turns Red's lead of 8 into Blue ahead by
   3.6 (±16.7). Beside four monthly pollsters, a daily tracker gets 90%, which the footnote owns up to.
7. **Should a last line with no line break get a warning?** A file that's cut inside its last figure, so
   that 35 is 3, is charted in silence.
8. **Should `--whole` withhold a lead that a reader's sums show?** This is NOTES.md's open question. One
   poll of 1,180, with 43.5 and 35.4, has the labels 44 ±4 and 35 ±4 under "No leader can be named."
9. **Should free text in `method` be refused?** 3,000 polls of six parties, nearly all with a method of
   their own, take 68 s. `--ignore method` skips the column.

## 9 January 2027, a second review, of 6ff08aa
The code is the same as in the review above, so its bugs and questions all still stand.

**Tried,** on the built program, where that review didn't look:
- Sudden swings of 6 to 20 points, parties that start, collapse or withdraw, old typos, and mistyped years.
- The latest band, on 500 wandering campaigns of each of seven kinds: one tracker, several, a tracker
  among monthly pollsters, month-long fieldwork, a party on 3%, and tiny and huge samples. It held the
  truth 95 to 98 times in 100. In 400 files, republishing interviews as rolling polls never narrowed it.
- 200 crowded charts in seven scripts, with every text measured in Chromium. None overlapped or left the
  page. Only contrived names did, such as a row of `1️⃣` or `Ǆ`.
- Spreadsheet exports, stray quotes, ragged rows, and odd events files.
- A full disk, a write that fails halfway, six runs saving to one file, and inputs from pipes.

### Bugs, worst first
Both are small. I found no panic, and nothing new that breaks one of NOTES.md's eleven rules.

**1. A title in a language without spaces loses its end.** Use any file, and
`--title 次の衆議院選挙の比例代表でどの政党に投票したいと思いますか（全国世論調査の平均）`.

- Right: the whole heading, on two lines, as a long English title gets. NOTES.md cuts only names short.
- Seen: "次の衆議院選挙の比例代表でどの政党に投票したいと思いま…", with no warning. It's cut from 28 characters on,
  though 36 would fit on one line. A Thai title is cut too.

**2. With too few pollsters available, those that are there don't always count equally.** With `--window 14`:

    pollster,start,end,sample,Red,Blue
    A,2026-02-10,2026-02-10,3000,45,35
    B,2026-01-28,2026-01-28,500,35,45
    C,2026-01-24,2026-01-24,1000,40,40
    D,2026-01-24,2026-01-24,1000,40,40

- Right, by NOTES.md: only A and B are available, so they count equally, C and D take up only what
  those two can't, and the footnote says that too few had polled.
- Seen: weights of 40%, 21%, 20% and 20%, and no such footnote. The limit is kept, so it may be NOTES.md
  and README.md's step 4 that should change.

### For the owner to decide
Each of these was seen. In 1 and 2, six pollsters each publish a three-day poll of 1,500 on the same day
every week, from 1–3 January to 25–27 June 2026, with Red 45 and Blue 35 until the change.

1. **Should a party that has withdrawn still be named the leader?** The last four weeks' 24 polls all leave
   Red blank. The headline is "Red leads Blue by 10.0 points (±4.4)", and the table dates Red's figure
   26 June, though its last poll ended on 30 May. There's no warning. Three omissions drop a rival, but
   only once the window has passed.
2. **Should a large swing hide itself?** The margin grows with the swing, so a larger one shows no sooner.
   - If the last three weeks' 18 polls all give 25 and 55, `--since 2026-06-06` says "No clear change".
   - If the last week's all give 55 and 25, it's "Too close to call: the 14.8-point gap…", though no poll
     ever had Red less than 10 ahead. A week earlier, Red led.
3. **Should ten polls be enough to stop the old leader being named?** 35 weekly pollsters, five a day, give
   45 and 35 for 118 days (one-day polls of 1,500). The last two days' ten polls all give 39 and 41. It's
   "Red leads Blue by 8.2 points (±7.3)", and Red's band stops at 40.4. README.md warns only of a swing
   that "a poll or two" have seen.
4. **Should a poll that's repeated under another name get a warning?** The first review's bug 1 also happens
   with `Κάπα Research` and `ΚΑΠΑ RESEARCH`, since Greek capitals drop their accents. So it does with `’`
   and `'`, with `–` and `-`, and with `YouGov` and `YouGov/The Times`. Each pair has the same dates, sample
   and figures, counts twice in silence, and names a leader.
5. **Should two polls with the wrong year get a warning?** Change 2027 to 2028 in the example's last two
   rows. They become the whole of the latest figure, and "Progress leads" becomes "Too close to call". One
   such row is warned about, but two aren't. README.md names this gap.
6. **Should `--since` say how old the earlier figures are?** Polls stop on 21 February, and start again on
   3 December with Blue 10 points higher. `--since 2026-12-01` says "Since 1 Dec 2026: Blue up 10.0", for a
   change over nine months. A date after every poll is taken too: "No clear change since 1 Jan 2030."
7. **Should an old upheaval widen today's margins?** Four weekly pollsters of 1,500 have given 44 and 38 for
   94 weeks, which is "Red leads" (±3.9). If Red was on 14 in the ten weeks before those, it's "Too close to
   call" (±6.2). Likewise, one 44 typed as 4 nearly a year ago takes a margin from 2.0 to 3.4, in silence.
8. **Should these drop data in silence?**
   - With `--events a.csv --events b.csv`, only the second file is marked.
   - If two rows have a ditto mark (`"`) for the pollster, they're read as one row, and the first poll is lost.
   - `grep -v Meridian polls.csv | tmp/main - --out polls.csv` replaces the polls with the chart.
9. **Should two parties be able to look alike?** "Communist Party of Nepal (UML)" and "Communist Party of
   Nepal (Maoist Centre)" are both labeled "Communist Party of Ne…". And `--color Labour=#e4003b`, for the
   first column, leaves the second with its default #d1403a, so both lines are red.
10. **Should `--table` guard names from spreadsheets?** The party `+Europa` is written as it is, which a
    spreadsheet may take for a formula. NOTES.md names this gap.

# Reviews

## 9 January 2027, of df3ed0e

**Tried,** on the built program:
- 4,000 random files with mixed options. None gave a panic, a NaN or broken XML. Doubling and shuffling
  the rows changed nothing, `--as-of` matched deleting rows, the table named the headline's leader, and
  no weight in the panel passed the limit unless the footnote said so.
- 5,000 campaigns against rule 6, and 5,000 swings with pollsters coming and going.
- Odd text and numbers, files cut short or joined together, `--out` through a link, and the table piped
  back in. Two charts were looked at in Chromium.
- 20,000 polls: 3 s with 100 pollsters, 11 s with 500 by three methods, and 18 s with `--window 365`.

### Bugs, worst first
**1. A poll counts twice if a Turkish name is also typed in capitals, and that can name a leader.**

    pollster,start,end,sample,Red,Blue
    Aksoy Araştırma,2026-01-01,2026-01-03,1000,44,36
    AKSOY ARAŞTIRMA,2026-01-01,2026-01-03,1000,44,36

- Right: the chart of the first row alone, which is "Too close to call" (8.0 points, ±9.1). NOTES.md
  says that names are compared without regard to case, and SPEC.md that a repeat changes nothing.
- Seen: "Red leads Blue by 8.0 points (±6.5)", four dots, and two pollsters with 50% each. There's no
  warning.

**2. A newcomer moves the line by more than rule 6 allows, if the others publish rolling polls.**
A, B and C each publish a 28-day poll every week for 26 weeks, from `A,2025-12-05,2026-01-01,1000,35` to
`A,2026-05-29,2026-06-25,1000,35`. A fourth has four weekly three-day polls, the first of which is
`New,2026-03-31,2026-04-02,1000,45`. No options are given.

- Right: a move of at most 10 ÷ 4 × 2 ÷ (4 + 2) = 0.83 points. Every condition of rule 6 is met.
- Seen: the line goes from 36.5 to 37.7 and back, which is 1.15. If the newcomer starts on 2 June, it's
  1.39. Other campaigns with 28-day polls gave several times the bound.

**3. A party's name in Hebrew scrambles its label.** Use the headings `הליכוד` and `יש עתיד`, with `--since`.

- Right: the figure, the name, the margin and then "(+7.8)". README.md says that a label ends with its
  change.
- Seen in Chromium, from the left: "37.8% (7.8+) ±4.9" and then the name. A fall is "(7.8−)".

### For the owner to decide
Each of these was seen. They look deliberate, or follow from a noted gap, but could mislead a reader.

1. **Should pollsters that stopped long ago still decide who leads?** Six poll weekly from January to
   June, all with Red 48 and Blue 32. They stop, and from the next week two others give Red 39 and Blue
   41 until December (samples of 2,000). The headline is "Red leads Blue by 7.6 points (±6.3)", though
   every poll for half a year has Blue ahead. The two groups were never in the field together, so the
   change could be a lean or a swing, and the chart doesn't say so.
2. **Should `--since` call it a move when only the pollsters have changed?** One weekly pollster always
   gives Red 35, and three that join on 4 June always give 43 (2,000 each, to late July). With
   `--since 2026-05-31` the headline says "Red up 6.0", though no pollster's figure ever moved.
3. **Should a second version of a poll narrow the margins?** One `phone` poll of 1,000, with 44.3 and 36,
   is too close to call. Enter it again as `telephone`, or with no method and a sample of 1,002, and it's
   "Red leads Blue by 8.3 points (±8.0)". There's no warning.
4. **Should three versions of one poll count as three that omit a party?** Red was on 45 a month ago, and
   the only poll since omits it. With `--window 14`, that's "No leader can be named." If that poll is
   entered with three samples, as for adults, registered and likely voters, it's "Blue leads Green by
   20.0 points". The only warning is about the versions.
5. **Should a lone latest poll get a warning?** After half a year of four weekly pollsters with Red 8
   ahead, one poll with 35 and 46, dated five weeks after the rest, gives "Blue leads Red by 11.0 points". Only
   the panel and the footnote hint at it.
6. **Should the limit lift a tiny poll, or let a tracker through?** Beside two weekly pollsters of 2,000,
   one poll of 20 people (20 to 70) gets 20% of the weight, and turns Red's lead of 8 into Blue ahead by
   3.6 (±16.7). Beside four monthly pollsters, a daily tracker gets 90%, which the footnote owns up to.
7. **Should a last line with no line break get a warning?** A file that's cut inside its last figure, so
   that 35 is 3, is charted in silence.
8. **Should `--whole` withhold a lead that a reader's sums show?** This is NOTES.md's open question. One
   poll of 1,180, with 43.5 and 35.4, has the labels 44 ±4 and 35 ±4 under "No leader can be named."
9. **Should free text in `method` be refused?** 3,000 polls of six parties, nearly all with a method of
   their own, take 68 s. `--ignore method` skips the column.

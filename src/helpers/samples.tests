// Builds files of polls for the tests.
import time { Date }
import ../archive

pub const header = "pollster,start,end,sample,method,Red,Blue,Green\n"

// Day 0 is 1 January 2027.
pub fn date(day: Int) -> Date {
  Date { year: 2027, month: 1, day: 1 }.plus_days(day) else panic("the day is in range")
}

// The row that the other helpers are built on. `figures` has the parties' cells, such as "44,36,",
// and `length` is the number of days in the field.
pub fn row_with(
  pollster: Str,
  start: Int,
  figures: Str,
  sample: Int = 1000,
  length: Int = 1,
  method: Str = "",
) -> Text {
  "{pollster},{date(start)},{date(start + length - 1)},{sample},{method},{figures}\n"
}

// A poll that gives Red its figure, and Blue the rest of 80 points.
pub fn row(
  pollster: Str,
  start: Int,
  red: F64,
  sample: Int = 1000,
  length: Int = 1,
  method: Str = "",
) -> Text {
  row_with(pollster, start, "{red.to_fixed(2)},{(80 - red).to_fixed(2)},", sample, length, method)
}

// `figure` gives Red's figure for a day.
pub fn weekly(pollster: Str, weeks: Int, figure: fn(Int) -> F64) -> List<Text> {
  List.filled_by(weeks, week => row(pollster, 7 * week, figure(7 * week)))
}

// Each pollster has a three-day poll in each of these weeks. Week 0 starts on day 0.
pub fn rounds(
  pollsters: [Text],
  first_week: Int,
  last_week: Int,
  figures: Str,
  sample: Int,
) -> Text {
  var text = ""
  for week in first_week..=last_week {
    for pollster in pollsters {
      text.add(row_with(pollster, 7 * week, figures, sample, length: 3))
    }
  }

  text
}

pub type Pollster = acme | best | clio | dart | echo
pub type Method = phone | online
pub type Day = Int where 0 <= it < 90
pub type Length = Int where 1 <= it <= 12
pub type Interviews = Int where 1 <= it <= 10_000_000_000
pub type Hundredths = Decimal(2)
pub type Share = Hundredths where 0 <= it <= 100

// Brings a figure to within 30 to 42, where gaps are about as large as their uncertainties.
pub fn squeezed(share: Share) -> Share {
  Hundredths.from_float(30 + F64(share) * 0.12, :half_up) else panic("it's finite")
}

// A row for tests to generate. It has few enough choices that polls often overlap.
pub data Entry {
  pollster: Pollster,
  method: Method,
  start: Day,
  length: Length,
  sample: Interviews,
  red: Share,
  blue: Share?,
  green: Share?,
}

// The tests' own account of the day that a poll stands on, to check `Poll.day` against.
pub fn Entry.middle_day(self) -> Int { @start + @length / 2 }

pub fn Entry.last_day(self) -> Int { @start + @length - 1 }

pub type Entries = List<Entry> where it.size > 0

fn cell(share: Share?) -> Text { share.map(known => known.text()) else "" }

// Whether the file has polls of both parties in its last `window` days, and none has `party` ahead.
pub fn is_never_ahead_in(file: Str, window: Int, party: Str, rival: Str) -> Bool {
  published = archive.read(file)
  [own, other] =
    [party, rival].filter_map(name => published.parties.find(name)) else panic("both have columns")
  today = published.polls.map(poll => poll.day()).max() else panic("there's a poll")
  recent = published.polls.filter(poll => poll.day() >= today - window)
  gaps = recent.filter_map(poll => try poll.figure(own) - try poll.figure(other))
  gaps.max() is some(best) and best <= 0
}

fn Entry.row(self) -> Text {
  figures = "{@red},{cell(@blue)},{cell(@green)}"
  row_with(@pollster.name, @start, figures, @sample, @length, @method.name)
}

pub fn file_of(entries: [Entry]) -> Text { header + entries.map(entry => entry.row()).join("") }

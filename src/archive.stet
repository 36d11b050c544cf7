// Reads the newsroom's file of polls.
import decimal
import time { Date }
import ./names { key_of, pollster_key }
import ./polls { Figure, Finding, Percent, Poll, Sample }
import ./sheet { Mistake, Row, Sheet }

// Every party has a figure in some poll. The polls are sorted, by their first day and then by all
// else, so the order of the rows can't affect any sum. `pollster_names` and `method_names` give the
// first spelling of each key.
pub data Archive {
  parties: List<Text>,
  polls: List<Poll>,
  pollster_names: Map<Text, Text>,
  method_names: Map<Text, Text>,
}

data Columns {
  pollster: Size,
  start: Size,
  end: Size,
  sample: Size,
  method: Size?,
  parties: List<Size>,
}

// `name` is as it was typed.
pub data CantIgnore { name: Text, reason: Text }

// Every column that has figures and no other job is a party's, unless it's in `ignored`.
fn find_columns(table: Sheet, ignored: [Text]) -> Columns {
  claim if succeeds { table.find_column("end") == result.end }

  var columns = Columns {
    pollster: table.column("pollster"),
    start: table.column("start"),
    end: table.column("end"),
    sample: table.column("sample"),
    method: table.find_column("method"),
    parties: [],
  }

  needed: List<Size> = [columns.pollster, columns.start, columns.end, columns.sample]
  var taken = copy needed
  if columns.method is some(column) { taken.push(column) }
  for name in ignored {
    column = table.find_column(name) else fail CantIgnore { name, reason: "there's no such column" }
    if needed.has(column) {
      fail CantIgnore { name, reason: "the chart needs this column" }
    }

    if columns.method == column { columns.method = none }
    taken.push(column)
  }

  for column, heading in table.headings {
    if taken.has(column) or table.rows.all(row => row.cells[column].is_empty()) { continue }
    if heading.is_empty() {
      fail Mistake { line: 1, message: "column {column + 1} has no name" }
    }

    columns.parties.push(column)
  }

  columns
}

// Rounds to the places that a Percent has, with a half going away from zero.
fn read_rounded(number: Str) -> Percent? {
  written = try decimal.split(number)
  (digits, power) = written.significant()
  kept = digits.size + power + Percent.places
  if kept >= digits.size { return Percent.read(number) }
  if kept < 0 { return 0 }

  cut_off = try "0{digits[..kept]}".to_int()
  units = if digits[kept] < '5' { cut_off } else { try cut_off.checked_add(1) }
  Percent.units(if written.is_negative { -units } else { units })
}

fn read_figure(cell: Str) -> Figure? { Figure.of(try read_rounded(cell.trim_suffix("%").trim())) }

// Commas may separate the thousands.
fn read_sample(cell: Str) -> Sample? {
  number = try cell.replace(",", "").to_int()
  if cell.has(',') and cell != number.with_commas() { return none }
  Sample.of(number)
}

fn Columns.method_in(self, row: Row) -> Text {
  if @method is some(column) { row.cells[column] } else { "" }
}

spec fn date_in(row: Row, column: Size) -> Date? { Date.parse(try row.cells.get(column)) }

fn read_poll(row: Row, columns: Columns, parties: [Text]) -> Poll {
  claim if succeeds { date_in(row, columns.end) == result.end }

  pollster = pollster_key(row.cells[columns.pollster])
  if pollster.is_empty() { fail row.mistake("the pollster is missing") }

  start = row.date(columns.start)
  end = row.date(columns.end)
  if end < start { fail row.mistake("the fieldwork ends before it starts") }

  sample = read_sample(row.cells[columns.sample])
    else fail row.mistake("\"{row.cells[columns.sample]}\" isn't a number of people interviewed")

  var findings = List<Finding>()
  for party, column in columns.parties {
    cell = row.cells[column]
    if cell.is_empty() { continue }
    figure = read_figure(cell)
      else fail row.mistake("\"{cell}\" under \"{parties[party]}\" isn't a figure from 0 to 100")
    findings.push(Finding { party, figure })
  }

  if findings.is_empty() { fail row.mistake("the poll has no figures") }
  Poll { start, end, pollster, method: key_of(columns.method_in(row)), sample, findings }
}

fn from_sheet(table: Sheet, ignored: [Text]) -> Archive {
  claim if succeeds { polls.holds_each_once(result.polls) }
  claim if succeeds {
    table.find_column("end") is some(end) and every poll in result.polls {
      any row in table.rows { date_in(row, end) == poll.end }
    }
  }

  columns = find_columns(table, ignored)
  if table.rows.is_empty() { fail Mistake { line: 1, message: "there are no polls" } }

  parties = columns.parties.map(column => table.headings[column])
  var entered = List<Poll>(), pollster_names = Map<Text, Text>(), method_names = Map<Text, Text>()
  for row in table.rows {
    invariant every poll in entered {
      any source in table.rows { date_in(source, columns.end) == poll.end }
    }

    poll = read_poll(row, columns, parties)
    _ = pollster_names.get_or_insert(poll.pollster, row.cells[columns.pollster])
    _ = method_names.get_or_insert(poll.method, columns.method_in(row))
    entered.push(poll)
  }

  Archive { parties, polls: polls.without_repeats(entered).sorted(), pollster_names, method_names }
}

pub fn read(text: Str, ignored: [Text] = []) -> Archive {
  claim if succeeds { polls.holds_each_once(result.polls) }

  from_sheet(sheet.read(text), ignored)
}

pub data NoPollYet { date: Date }

// Deletes the rows whose date in the column `end` is after `date`.
fn ended_by(date: Date, rows: [Row], end: Size) -> List<Row> {
  claim if succeeds {
    result == rows.filter(row => date_in(row, end) is some(last) and last <= date)
  }

  rows.filter(row => row.date(end) <= date)
}

// Reads the file as if the polls that ended after `date` had been deleted, so they have no say even
// in which columns are parties or how a name is spelled. Only `read` finds the mistakes in them.
pub fn read_as_of(date: Date, text: Str, ignored: [Text] = []) -> Archive {
  claim if succeeds { polls.holds_each_once(result.polls) }
  claim if succeeds {
    every poll in result.polls { poll.end <= date }
  }

  var table = sheet.read(text)
  table.rows = ended_by(date, table.rows, table.column("end"))
  if table.rows.is_empty() { fail NoPollYet { date } }
  from_sheet(table, ignored)
}

pub fn Archive.pollster_name(self, key: Str) -> Text {
  @pollster_names.get(key) else panic("every poll's pollster has a name")
}

// Pollsters are listed by their names as they were first spelled, in which accents count.
pub fn Archive.listing_key(self, pollster: Str) -> Text { key_of(@pollster_name(pollster)) }

pub fn Archive.method_name(self, key: Str) -> Text {
  @method_names.get(key) else panic("every poll's method has a name")
}

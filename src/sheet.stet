// What the CSV files of polls and of events have in common.
import csv
import time { Date }
import unicode
import ./names { key_of }

pub data Mistake { line: Int, message: Text }

// The cells are tidied, and a row has one for each heading.
pub data Row { line: Int, cells: List<Text> }
pub data Sheet { headings: List<Text>, rows: List<Row> }

// Trims a cell, and turns each run of spaces or line breaks inside it into one space.
fn tidy(cell: Str) -> Text { unicode.words(cell).join(" ") }

// A dash counts as blank, in any column.
fn read_cell(typed: Str) -> Text {
  cell = tidy(typed)
  if cell is "-" | "–" | "—" { "" } else { cell }
}

pub fn read(text: Str) -> Sheet {
  {
    var reader = csv.named_reader(text, csv.guess_separator(text)), rows = List<Row>()
    headings = reader.names.map(name => tidy(name))
    reader.rename_columns(name => key_of(name))  // This refuses a heading that's used twice.
    while reader.next() {
      cells = reader.row.map(cell => read_cell(cell))
      if cells.any(cell => not cell.is_empty()) { rows.push(Row { line: reader.line, cells }) }
    }

    Sheet { headings, rows }
  } catch e {
    fail Mistake { line: e.line, message: "{e.kind.message()}" }
  }
}

pub fn Sheet.find_column(self, name: Str) -> Size? {
  @headings.find_where(heading => key_of(heading) == key_of(name))
}

pub fn Sheet.column(self, name: Str) -> Size {
  @find_column(name) else fail Mistake { line: 1, message: "there's no column called \"{name}\"" }
}

pub fn Row.mistake(self, message: Str) -> Mistake { Mistake { line: @line, message } }

pub fn Row.date(self, column: Size) -> Date {
  cell = @cells[column]
  Date.parse(cell) else fail @mistake("\"{cell}\" isn't a date such as 2027-01-31")
}

// What the CSV files of polls and of events have in common.
import csv
import time { Date }
import unicode

pub data Mistake { line: Int, message: Text }

// The cells are tidied, and a row has one for each heading.
pub data Row { line: Int, cells: List<Text> }
pub data Sheet { headings: List<Text>, rows: List<Row> }

// Trims a cell, and turns each run of spaces or line breaks inside it into one space.
fn tidy(cell: Str) -> Text { unicode.words(cell).join(" ") }

// A dash counts as blank, in any column.
fn read_cell(typed: Str) -> Text {
  cell = tidy(typed)
  if cell is "-" | "–" | "—" { "" } else { cell }
}

// Two names are the same if they have the same key. It leaves out spaces, and the invisible
// characters that come with text that's pasted from a web page.
pub fn key_of(name: Str) -> Text {
  visible = unicode.split_where(name, c => c.is_space() or unicode.is_default_ignorable(c))
  unicode.name_key(visible.join(""))
}

// Gives a lowercase character its plainest form. Unicode doesn't split a stroke from its letter, as
// it does other accents.
fn plain_form(c: Char) -> Char {
  match c {
    'ƀ' => 'b'
    'đ' => 'd'
    'ǥ' => 'g'
    'ħ' => 'h'
    'ı' | 'ɨ' => 'i'
    'ł' | 'ŀ' => 'l'
    'ø' => 'o'
    'ŧ' => 't'
    'ʉ' => 'u'
    'ƶ' => 'z'
    '’' | '‘' | '‛' | 'ʼ' | 'ʻ' | 'ʹ' | '`' | '´' | '΄' | '᾽' | '′' | '＇' | '՚' | '\u{5f3}' => '\''
    '−' => '-'
    else => if unicode.category(c) is :dash_punctuation { '-' } else { c }
  }
}

// A pollster's key also leaves out accents on Latin and Greek letters, the dot on an i, and the
// kind of apostrophe or dash. A party's doesn't, since Denmark has A and Å.
pub fn pollster_key(name: Str) -> Text {
  var key = "", drops_accents = false
  for c in unicode.nfd(key_of(name)).chars {
    if unicode.category(c) is not :nonspacing_mark {
      drops_accents = unicode.script(c) is :latin | :greek
    } else if drops_accents {
      continue
    }

    key.push_char(plain_form(c))
  }

  key
}

pub fn read(text: Str) -> Sheet {
  {
    var reader = csv.named_reader(text, csv.guess_separator(text)), rows = List<Row>()
    headings = reader.names.map(name => tidy(name))
    reader.rename_columns(name => key_of(name))  // This refuses a heading that's used twice.
    while reader.next() {
      cells = reader.row.map(cell => read_cell(cell))
      if cells.any(cell => not cell.is_empty()) { rows.push(Row { line: reader.line, cells }) }
    }

    Sheet { headings, rows }
  } catch e {
    fail Mistake { line: e.line, message: "{e.kind.message()}" }
  }
}

pub fn Sheet.find_column(self, name: Str) -> Size? {
  @headings.find_where(heading => key_of(heading) == key_of(name))
}

pub fn Sheet.column(self, name: Str) -> Size {
  @find_column(name) else fail Mistake { line: 1, message: "there's no column called \"{name}\"" }
}

pub fn Row.mistake(self, message: Str) -> Mistake { Mistake { line: @line, message } }

pub fn Row.date(self, column: Size) -> Date {
  cell = @cells[column]
  Date.parse(cell) else fail @mistake("\"{cell}\" isn't a date such as 2027-01-31")
}

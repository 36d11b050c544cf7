// The page's measurements, and helpers for putting numbers and text on it.
import markup
import time { Date }
import unicode
import zone
import unicode/wrapping
import ./direction

pub const page_width = 1000.0
pub const page_margin = 28.0

// A strip of the page, with the height at which the next one may start.
pub data Section { svg: Html, bottom: F64 }

// A coordinate as it's written in the SVG.
pub fn px(value: F64) -> F64 { value.round_to(2) }

pub fn date_text(pattern: Str, date: Date) -> Text { zone.format(pattern, date.start_of_day()) }

pub fn long_date(date: Date) -> Text { date_text("%-d %b %Y", date) }

pub fn signed(points: F64, places: Size = 1) -> Text {
  size = points.abs().to_fixed(places)
  if size.to_float() == 0.0 { size } else if points > 0 { "+{size}" } else { "−{size}" }
}

// A generous width in ems, which holds for Arial and Helvetica in bold too.
fn char_width(c: Char) -> F64 {
  match c {
    ' ' | '.' | ',' | '\'' | 'i' | 'j' | 'l' | 'I' => 0.28
    'f' | 't' | 'r' | '(' | ')' | '-' | ':' | ';' | '!' => 0.39
    'm' | 'M' | 'W' | '%' => 0.98
    '@' | 'Љ' | 'Њ' | '№' | '₧' | '☻' => 1.12
    'A'..='Z' | 'w' | '&' => 0.78
    ' '..='~' => 0.62
    'à'..='å' | 'ç'..='ÿ' | '±' | '–' | '·' => 0.62
    else => match unicode.char_width(c) {
      0 => 0
      1 => 1.05
      else => 1.3
    }
  }
}

// An SVG can't measure its text, so the layout goes by this estimate.
pub fn text_width(text: Str, font_size: F64) -> F64 {
  var ems = 0.0
  for c in text.chars { ems += char_width(c) }
  ems * font_size
}

// Shortens a text with an ellipsis if it's wider than `room`.
pub fn fit(text: Str, font_size: F64, room: F64) -> Text {
  if text_width(text, font_size) <= room { return text }

  var kept = "", width = text_width("…", font_size)
  for letter in unicode.graphemes(text) {
    width += text_width(letter, font_size)
    if width > room { break }
    kept.add(letter)
  }

  direction.mended("{kept.trim_end()}…", text)
}

pub table Style | font_size: F64 | class: Str {
  title         | 26             | "title"
  subtitle      | 17             | "title"
  verdict       | 17             | "verdict"
  note          | 13             | "note"
}

// Sets a text across the page, on as many lines as it needs.
pub fn paragraph(text: Str, style: Style, top: F64) -> Section {
  room = page_width - 2 * page_margin
  var lines = List<Html>(), bottom = top
  for line in wrapping.at_spaces(text, room, part => text_width(part, style.font_size)) {
    shown = direction.mended(fit(line, style.font_size, room), text)
    lines.push("""
      <text class="{style.class}" x="{page_margin}" y="{px(bottom + style.font_size)}"
        font-size="{style.font_size}">{shown}</text>\n
      """)
    bottom += style.font_size * 1.4
  }

  Section { svg: Html.join(lines), bottom }
}

expect [1.26, -0.04, -2.0].map(points => signed(points)) == ["+1.3", "0.0", "−2.0"]
expect [8.0, 0.0, -10.0].map(points => signed(points, 0)) == ["+8", "0", "−10"]
expect fit("Labour", 10, 100) == "Labour"
expect fit("Liberal Democrats", 10, 47) == "Liberal…"

test "a fitted text fits" (text: Text, room: u8) {
  expect text_width(fit(text, 10, F64(room) + 11), 10) <= F64(room) + 11.001
}

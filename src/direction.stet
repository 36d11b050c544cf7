// Keeps a right-to-left name from reordering the text around it, by putting it in one of Unicode's
// isolates. The marks at an isolate's ends are invisible, and take no room.
import unicode

const start = '\u{2068}'
const end = '\u{2069}'

fn is_isolate_mark(c: Char) -> Bool { c is '\u{2066}'..='\u{2069}' }

// The blocks that Unicode sets aside for such scripts, and the controls that turn text that way.
fn is_right_to_left(c: Char) -> Bool {
  match c {
    '\u{590}'..='\u{8ff}' | '\u{fb1d}'..='\u{fdff}' | '\u{fe70}'..='\u{fefc}' => true
    '\u{10800}'..='\u{10fff}' | '\u{1e800}'..='\u{1efff}' => true
    else => c is '\u{200f}' | '\u{202b}' | '\u{202e}' | '\u{2067}'
  }
}

fn has_right_to_left(text: Str) -> Bool { text.chars.any(c => is_right_to_left(c)) }

// Every name that's put on the chart goes through this. One with no right-to-left text is left as
// it is.
pub fn isolated(name: Str) -> Text {
  if not has_right_to_left(name) { return name }

  // Marks that were pasted with the name could end this isolate early, or keep it open.
  bare = unicode.split_where(name, c => is_isolate_mark(c)).join("")
  if has_right_to_left(bare) { "{start}{bare}{end}" } else { bare }
}

// Gives a piece that was cut from `original` the marks that it lost, if a cut fell inside an
// isolate.
pub fn mended(piece: Str, original: Str) -> Text {
  if not has_right_to_left(original) { return piece }

  marks = piece.char_list().filter(c => is_isolate_mark(c))
  before = if marks.first() == end { "{start}" } else { "" }
  after = if marks.last() == start { "{end}" } else { "" }
  "{before}{piece}{after}"
}

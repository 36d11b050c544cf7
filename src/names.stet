// Decides when two spellings are one name.
import unicode

// Two names are the same if they have the same key. It leaves out spaces, and the invisible
// characters that come with text that's pasted from a web page.
pub fn key_of(name: Str) -> Text {
  visible = unicode.split_where(name, c => c.is_space() or unicode.is_default_ignorable(c))
  unicode.name_key(visible.join(""))
}

// Gives a lowercase character its plainest form. Unicode doesn't split a stroke from its letter, as
// it does other accents.
fn plain_form(c: Char) -> Char {
  match c {
    'ƀ' => 'b'
    'đ' => 'd'
    'ǥ' => 'g'
    'ħ' => 'h'
    'ı' | 'ɨ' => 'i'
    'ł' | 'ŀ' => 'l'
    'ø' => 'o'
    'ŧ' => 't'
    'ʉ' => 'u'
    'ƶ' => 'z'
    '’' | '‘' | '‛' | 'ʼ' | 'ʻ' | 'ʹ' | '`' | '´' | '΄' | '᾽' | '′' | '＇' | '՚' | '\u{5f3}' => '\''
    '−' => '-'
    else => if unicode.category(c) is :dash_punctuation { '-' } else { c }
  }
}

// A pollster's key also leaves out accents on Latin and Greek letters, the dot on an i, and the
// kind of apostrophe or dash. A party's doesn't, since Denmark has A and Å.
pub fn pollster_key(name: Str) -> Text {
  var key = "", drops_accents = false
  for c in unicode.nfd(key_of(name)).chars {
    if unicode.category(c) is not :nonspacing_mark {
      drops_accents = unicode.script(c) is :latin | :greek
    } else if drops_accents {
      continue
    }

    key.push_char(plain_form(c))
  }

  key
}

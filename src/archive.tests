import unicode
import ./helpers/samples { date, row_with }
import ./warnings

const header = "pollster,start,end,sample,method,Red,Blue\n"
const acme = "Acme,2027-01-01,2027-01-03,1000,phone,41.25,38\n"

fn mistake_in(text: Str) -> Text {
  _ = read(text) catch Mistake(e) { return "{e.line}: {e.message}" }
  "none"
}

test "figures are read exactly, and a party may be left out" {
  found = read(header + acme + "Best,2027-01-02,2027-01-02,\"1,200\",,-,33.3333333333333333%\n")
  expect found.parties == ["Red", "Blue"]
  expect found.polls.map(poll => poll.sample) == [1000, 1200]
  expect found.polls[0].figure(0) == 41.25 and found.polls[0].figure(1) == 38
  expect found.polls[1].figure(0) is none and found.polls[1].figure(1) == 33.3333333333333333
  expect warnings.about_polls(found).is_empty()
}

fn figure_in(cell: Str) -> Figure? {
  found = read(header + acme.replace("38", cell)) catch Mistake(_) { return none }
  found.polls[0].figure(1)
}

expect figure_in("0.30000000000000004") == 0.3
expect figure_in(each("99.99999999999999995", "100.00000000000000004%")) == 100
expect figure_in(each("1e-999", "-0.00000000000000004")) == 0
expect figure_in("5.551115123125783E-17") == 0.0000000000000001

expect figure_in(each("100.00000000000000005", "-0.00000000000000005", "0.30000000000000004x"))
  is none

expect figure_in(each("922.33720368547758075", "{"9".repeat(30)}.00000000000000001")) is none

type Units = Int where 0 <= it <= 1_010_000_000_000_000_000
type Digit = Int where 0 <= it <= 9

test "a figure is the nearest with 16 decimals, however many it has and wherever its point is" (
  units: Units,
  beyond: List<Digit>,
  point: u8,
) {
  digits = units.zero_pad(19) + beyond.map(digit => "{digit}").join("")
  nearest = Figure.of(Percent.units(if (beyond.first() else 0) < 5 { units } else { units + 1 }))
  expect figure_in("{digits[..3]}.{digits[3..]}") == nearest

  at = Int(point) % digits.size
  expect figure_in("{digits[..at]}.{digits[at..]}e{3 - at}") == nearest
}

test "a poll that's entered again is held once, however it's typed" {
  again = " ACME ,2027-01-01,2027-01-03,\"1,000\",Phone,41.250,38.0%\n"
  expect read(header + acme + again + acme) == read(header + acme)
}

test "a space, an invisible character or a dash for a blank doesn't make a second poll" {
  first = "Ipsos/Reuters,2027-01-01,2027-01-03,1000,,44,36\n"
  again = each(
    first.replace("/", " / "),
    first.replace("Reuters", "Reuters\u{200b}"),
    first.replace(",,", ",-,"),
  )

  expect read(header + first + again) == read(header + first)
}

test "a poll that's entered with its method and without is held once, with it" {
  bare = acme.replace("phone", "")
  expect read(header + each(bare + acme, acme + bare)).polls == read(header + acme).polls
}

test "a poll with no method isn't a repeat if anything else differs, and two methods are two polls" {
  (bare, online) = (acme.replace("phone", ""), acme.replace("phone", "online"))
  expect read(header + bare + acme + online).polls.map(poll => poll.method) == ["online", "phone"]

  (was, now) = each(
    ("Acme", "Best"),
    ("01-01", "01-02"),
    ("01-03", "01-04"),
    ("1000", "999"),
    ("38", "39"),
    ("38", ""),
  )
  expect read(header + acme + bare.replace(was, now)).polls.size == 2
}

// Spaces of several kinds, and characters that don't show at all.
const unseen: List<Text> = [
  " ",
  "\t",
  "\u{a0}",
  "\u{3000}",
  "\u{ad}",
  "\u{200b}",
  "\u{200e}",
  "\u{2060}",
  "\u{feff}",
]

const blanks: List<Text> = ["", "-", "–", "—"]
const letters: List<Text> = ["a", "b", "é", "ж", "7", "/", "."]

// One letter of a name, and how it's typed the second time.
data Keystroke { letter: u8, is_capital: Bool, after: List<u8> }

fn pick(choices: [Text], drawn: u8) -> Text { choices[Int(drawn) % choices.size] }

fn plain(name: [Keystroke]) -> Text { name.map(key => pick(letters, key.letter)).join("") }

fn retyped(name: [Keystroke]) -> Text {
  var text = ""
  for key in name {
    letter = pick(letters, key.letter)
    text.add(if key.is_capital { unicode.upper(letter) } else { letter })
    for drawn in key.after { text.add(pick(unseen, drawn)) }
  }

  text
}

test "a name is its letters, whatever is typed between them, and any blank is the same" (
  pollster: List<Keystroke>,
  method: List<Keystroke>,
  blank: u8,
  extra: u8,
) {
  first = header + row_with("x{plain(pollster)}", 0, "44,", method: plain(method))
  (name, dash) = ("X{retyped(pollster)}", pick(blanks, blank))
  typed = if method.is_empty() { dash } else { retyped(method) }
  again = row_with(name, 0, "44,{dash}", method: typed)
  expect read(first + again) == read(first)

  // One more letter does make another pollster, or another method if there was one.
  letter = pick(letters, extra)
  others = row_with(name + letter, 0, "44,", method: retyped(method))
    + row_with(name, 0, "44,", method: retyped(method) + letter)
  expect read(first + others).polls.size == if method.is_empty() { 2 } else { 3 }
}

// Each line has the ways to spell one character of a pollster's name. In other scripts than Latin
// and Greek, a mark makes another letter.
const spellings: List<Text> = [
  "a A á À å Ą ǻ ặ a\u{301} A\u{323}\u{306}",
  "d D ď đ Đ",
  "i I ı İ í Ï i\u{307}",
  "l L ľ ł Ł",
  "o O ø Ø ǿ ő Ố",
  "s S ş Ș",
  "æ Æ ǽ",
  "α Α ά Ἄ ᾶ",
  "ι Ι ί ΐ Ϊ",
  "σ Σ ς",
  "' ’ ‘ ‛ ʼ ʻ ` ´ ′ ＇",
  "- ‐ ‑ ‒ – — ― − －",
  "и И",
  "й Й и\u{306}",
  "か",
  "が か\u{3099}",
  "क",
  "कु",
  "ا",
  "أ",
  "/",
]

// `line` picks a character, and `first` and `again` pick how it's spelled each time.
data Spelled { line: u8, first: u8, again: u8 }

fn spell(line: u8, way: u8) -> Text { pick(pick(spellings, line).words().map(it => Text(it)), way) }

test "a poll that's entered again changes nothing, however its pollster is spelled" (
  name: List<Spelled>,
) {
  first = header + row_with("x" + name.map(it => spell(it.line, it.first)).join(""), 0, "44,")
  again = row_with("x" + name.map(it => spell(it.line, it.again)).join(""), 0, "44,")
  expect read(first + again) == read(first)
}

test "two pollsters are one exactly when their letters are" {
  ways = spellings.flat_map(line => line.words().map(it => Text(it)))
  found = read(header + ways.map(way => row_with("x{way}x", 0, "44,")).join(""))
  expect found.pollster_names.values() == spellings.map(line => "x{line.cut(' ').0}x")
  expect found.polls.size == spellings.size
}

test "columns may be in any order, and some may be empty or ignored" {
  text =
    "Red;End;Link;Start;Green;Sample;Pollster;\n40;2027-01-02;x;2027-01-01;;500;Acme;\n;;;;;;;\n"
  expect read(text, ["link"]).parties == ["Red"]
  expect mistake_in(text) == `2: "x" under "Link" isn't a figure from 0 to 100`
}

fn mistake_with(good: Str, bad: Str) -> Text { mistake_in((header + acme).replace(good, bad)) }

expect mistake_in("") == `1: there's no column called "pollster"`
expect mistake_in(header) == "1: there are no polls"
expect mistake_with("Blue", "") == "1: column 7 has no name"
expect mistake_with("Blue", "RED").starts_with("1: ")
expect mistake_with(",38", "").starts_with("2: ")
expect mistake_with("Acme", each(" ", "-", "\u{200b}")) == "2: the pollster is missing"
expect mistake_with("01-03", "02-30") == `2: "2027-02-30" isn't a date such as 2027-01-31`
expect mistake_with("01-01", "01-04") == "2: the fieldwork ends before it starts"
expect mistake_with("1000", "0") == `2: "0" isn't a number of people interviewed`
expect mistake_with("1000", `"10,5"`) == `2: "10,5" isn't a number of people interviewed`
expect mistake_with("38", "100.1") == `2: "100.1" under "Blue" isn't a figure from 0 to 100`
expect mistake_with("38", "-1") == `2: "-1" under "Blue" isn't a figure from 0 to 100`
expect mistake_with("41.25,38", ",") == "2: the poll has no figures"

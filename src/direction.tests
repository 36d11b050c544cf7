// Checks that a right-to-left name doesn't reorder what's around it. By Unicode's rules, it can't
// if it's between an isolate's two marks.
import server/scenarios { run_command, write_file }
import ./helpers/command { with_tool }
import ./helpers/samples { date, rounds }
import ./helpers/viewer { all_between, texts, without_tags }

// Shows the marks as « and ».
fn with_marks_shown(text: Str) -> Text { text.replace("\u{2068}", "«").replace("\u{2069}", "»") }

test "a Hebrew name keeps to its place in its label and the headline, and is bare in the table"
    with scenarios {
  with_tool(() => {
    pollsters: List<Text> = ["Acme", "Best", "Civic"]
    polls = "pollster,start,end,sample,method,הליכוד,יש עתיד\n"
      + rounds(pollsters, 0, 7, "30,28", sample: 1500)
      + rounds(pollsters, 8, 19, "38,20", sample: 1500)
    svg = with_marks_shown(run_command("- --since 2027-02-01", input: polls).stdout)
    expect without_tags(texts(svg, "latest")[0]) == "38.0% «הליכוד» ±4.2 (+8.0)"
    expect texts(svg, "verdict")[0].starts_with("«הליכוד» leads «יש עתיד» by 18.0 points")
    expect run_command("- --table", input: polls).stdout.lines()[1]
      == "הליכוד,2027-05-15,38.0,4.2,yes"
  })
}

// Hebrew, Arabic and its ligatures and digits, Adlam, and controls that text can be pasted with.
const right_to_left: List<Text> = [
  "שלום",
  "حزب",
  "\u{fefb}",
  "\u{663}",
  "\u{1e922}",
  "\u{200f}",
  "\u{202b}",
  "\u{202e}",
  "\u{2067}",
]

// The long ones get a name cut short, or broken across lines.
const others: List<Text> = [
  "Q",
  " ",
  "7",
  "!",
  "\u{2069}",
  "\u{2068}",
  "\u{202c}",
  "Q".repeat(70),
  " QQQQ".repeat(9),
]

type Pieces = List<u8> where it.size <= 3
data Name { before: Pieces, turn: u8, after: Pieces }

fn spell(pieces: [u8], choices: [Text]) -> Text {
  pieces.map(piece => choices[Int(piece) % choices.size]).join("")
}

// `number` keeps it apart from the other names.
fn Name.text(self, number: Int) -> Text {
  pieces = others + right_to_left
  "{spell(@before, pieces)}{spell([@turn], right_to_left)}{number}{spell(@after, pieces)}"
}

// Expects all that's right-to-left to be isolated, and none of the chart's own words or figures to
// be. A text that's all one name has nothing to reorder.
fn check_isolated(text: Str) {
  in_names = (others + right_to_left).join("") + "123456…"
  if text.char_list().all(c => in_names.contains("{c}")) { return }

  var depth = 0
  for c in text.chars {
    if depth > 0 {
      expect in_names.contains("{c}")
    } else {
      expect not right_to_left.any(piece => piece.contains("{c}"))
    }

    if c is '\u{2066}'..='\u{2068}' { depth += 1 }
    if c == '\u{2069}' { depth = max(depth - 1, 0) }
  }
}

test "no right-to-left name reorders what's around it, anywhere in the chart" (names: [Name; 6])
    with scenarios {
  with_tool(() => {
    [top, second, left_out, pollster, method, event] =
      List.filled_by(6, at => names[at].text(at + 1)) else panic("there are six")
    write_file("news", "date,label\n{date(30)},{event}\n")

    // The headline and the footnote name the third party, and the panel names the method.
    figures = each("60,20", "40,40")
    write_file(
      "in",
      """
        pollster,start,end,sample,method,{top},{second},{left_out}
        {pollster},{date(0)},{date(0)},2000,,20,60,5
        {pollster},{date(60)},{date(60)},2000,{method},{figures},
        b,{date(60)},{date(60)},2000,,{figures},
        c,{date(60)},{date(60)},2000,,{figures},\n
        """,
    )

    done = run_command("in --window 14 --events news --since {date(0)}")
    expect done.exit_code == 0
    for element in all_between(done.stdout, "<text", "</text>") {
      check_isolated(without_tags(element))
    }

    for tip in all_between(done.stdout, "<title>", "</title>") { check_isolated(tip) }
  })
}

test "a chart with no right-to-left text gets no marks" with scenarios {
  with_tool(() => {
    name = each("Κάπα", "自民党", "Léger\u{200e}", "A\u{feff}B", "Long name ".repeat(20))
    polls = "pollster,start,end,sample,{name}\n{name},{date(0)},{date(0)},1000,40\n"
    svg = run_command("-", input: polls).stdout
    expect svg.ends_with("</svg>\n") and with_marks_shown(svg) == svg
  })
}

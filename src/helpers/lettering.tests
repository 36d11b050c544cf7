// Finds where each text in an SVG lands. It goes by the SVG's own style sheet and by Arial's real
// widths, and not by the estimates that the layout uses.
import html
import ./viewer { all_between, attribute, number }

// The chart's own symbols, and the widest that Arial has.
const symbols = "±…−–’ЉЊ№₧☻"

pub fn known_chars() -> List<Char> {
  List.filled_by(95, i => Char(u8(32 + i))) + symbols.char_list()
}

// In thousandths of an em, in the order of `known_chars`. They're read from Liberation Sans, which
// has the same widths as Arial.
const regular_widths: List<Int> = [
  278, 278, 355, 556, 556, 889, 667, 191, 333, 333, 389, 584, 278, 333, 278, 278, 556, 556, 556,
  556, 556, 556, 556, 556, 556, 556, 278, 278, 584, 584, 584, 556, 1015, 667, 667, 722, 722, 667,
  611, 778, 722, 278, 500, 667, 556, 833, 722, 778, 667, 778, 722, 667, 611, 722, 667, 944, 667,
  667, 611, 278, 278, 278, 469, 556, 333, 556, 556, 500, 556, 556, 278, 556, 556, 222, 222, 500,
  222, 833, 556, 556, 556, 556, 333, 500, 278, 556, 500, 722, 500, 500, 500, 334, 260, 334, 584,
  549, 1000, 584, 556, 222, 1057, 1010, 1073, 1094, 1052,
]

const bold_widths: List<Int> = [
  278, 333, 474, 556, 556, 889, 722, 238, 333, 333, 389, 584, 278, 333, 278, 278, 556, 556, 556,
  556, 556, 556, 556, 556, 556, 556, 333, 333, 584, 584, 584, 611, 975, 722, 722, 722, 722, 667,
  611, 778, 722, 278, 556, 722, 611, 833, 722, 778, 667, 778, 722, 667, 611, 722, 667, 944, 667,
  667, 611, 333, 278, 333, 584, 556, 333, 556, 611, 556, 611, 556, 333, 611, 611, 278, 278, 556,
  278, 889, 611, 611, 611, 611, 389, 556, 333, 611, 556, 778, 556, 556, 500, 389, 280, 389, 584,
  549, 1000, 584, 556, 278, 1094, 1062, 1115, 1094, 1052,
]

const ascent = 0.905
const descent = 0.212

const positions: Map<Char, Int> =
  Map.of_pairs(List.filled_by(regular_widths.size, at => (known_chars()[at], at)))

pub data Font { size: F64, is_bold: Bool = false }

pub fn Font.width(self, text: Str) -> F64 {
  widths = if @is_bold { bold_widths } else { regular_widths }
  F64(text.char_list().sum(c => widths[positions[c]])) * @size / 1000
}

// A rule of the style sheet that can apply to text.
data Rule { class: Text, property: Text, value: Text }

fn read_rules(svg: Str) -> List<Rule> {
  var rules = List<Rule>()
  for line in all_between(svg, "<style>", "</style>")[0].lines() {
    (selectors, some(body)) = line.cut('\{') else continue
    for selector in selectors.split(',') {
      class = selector.trim().trim_prefix(".poll-chart ").trim_prefix("text").trim_prefix(".")
      for declaration in body.trim_suffix("}").split(';') {
        (property, some(value)) = declaration.cut(':') else panic("it has a value")
        rules.push(Rule { class, property: property.trim(), value: value.trim().trim_suffix("px") })
      }
    }
  }

  rules
}

// The style sheet overrides an attribute.
fn style(rules: [Rule], tag: Str, property: Str) -> Text? {
  classes = attribute(tag, "class") else ""
  rule = rules.last_where(rule => rule.property == property and classes.words().has(rule.class))
  rule?.value else attribute(tag, property)
}

fn font_of(rules: [Rule], tag: Str, inherited: Font) -> Font {
  Font {
    size: style(rules, tag, "font-size")?.to_float() else inherited.size,
    is_bold: style(rules, tag, "font-weight").map(weight => weight == "bold")
      else inherited.is_bold,
  }
}

pub data Lettering { text: Text, left: F64, right: F64, top: F64, bottom: F64 }

pub fn Lettering.covers(self, other: Lettering) -> Bool {
  @left < other.right and other.left < @right and @top < other.bottom and other.top < @bottom
}

// `element` is what's between "<text" and "</text>".
fn measure(rules: [Rule], element: Str, inherited: Font) -> Lettering {
  (tag, some(contents)) = element.cut('>') else panic("the tag ends")
  font = font_of(rules, tag, inherited)
  text = html.unescape(contents.cut('<').0)
  var width = font.width(text)
  for span in all_between(contents, "<tspan", "</tspan>") {
    (span_tag, some(more)) = span.cut('>') else panic("the tag ends")
    width += font_of(rules, span_tag, font).width(html.unescape(more))
  }

  left = number(tag, "x") - match style(rules, tag, "text-anchor") else "start" {
    "middle" => width / 2
    "end" => width
    else => 0
  }

  y = number(tag, "y") + (attribute(tag, "dy")?.to_float() else 0)
  (top, bottom) = (y - ascent * font.size, y + descent * font.size)
  Lettering { text, left, right: left + width, top, bottom }
}

pub fn find_all(svg: Str) -> List<Lettering> {
  rules = read_rules(svg)
  var found = List<Lettering>(), inherited = Font { size: 16 }
  for piece in svg.split_text("</text>") {
    (above, some(element)) = piece.cut_text("<text") else break
    if above.contains("</g>") { inherited = Font { size: 16 } }
    if all_between(above, "<g", ">").last() is some(group) {
      inherited = font_of(rules, group, inherited)
    }

    found.push(measure(rules, element, inherited))
  }

  found
}

// The parties' colors.
import ./names { key_of }

pub type Color = Text where is_color(it)

fn is_color(text: Str) -> Bool {
  digits = text.strip_prefix("#") else return false
  (digits.size == 3 or digits.size == 6) and digits.bytes.all(c => c.to_digit(16) is not none)
}

const max_ink_brightness = 125.0

const palette: List<Color> = [
  "#1f6fb5", "#d1403a", "#2a8c5a", "#d98200", "#7d54b3", "#0f97a8",
  "#c2478f", "#85603a", "#7d8a12", "#55606e", "#23337a", "#7a1f2b",
]

// `request` is as it was typed.
pub data BadChoice { request: Text }

// Gives each party the color that `requests` has for it, as in "Labour=#e4003b", or else the
// palette's color for its column.
pub fn choose(parties: [Text], requests: [Text]) -> List<Color> {
  var colors = List.filled_by(parties.size, party => palette[party % palette.size])
  for request in requests {
    (name, some(color)) = request.cut_last('=') else fail BadChoice { request }
    party = parties.find_where(party => key_of(party) == key_of(name))
      else fail BadChoice { request }
    colors[party] = Color.of(color) else fail BadChoice { request }
  }

  colors
}

// Returns a color for text on white, which is this one unless it's too pale to read.
pub fn ink(color: Color) -> Text {
  channels = color[1..].bytes.chunks((color.size - 1) / 3).map(digits => {
    value = digits.parse_digits(16) else panic("a color is hexadecimal")
    F64(value) * if digits.size == 1 { 17 } else { 1 }
  })

  brightness = 0.299 * channels[0] + 0.587 * channels[1] + 0.114 * channels[2]
  if brightness <= max_ink_brightness { return color }

  darker = channels.map(value => (value * max_ink_brightness / brightness).to_int_clamped(0, 255))
  "#{darker.map(value => value.hex(2)).join("")}"
}

expect ink("#1f6fb5") == "#1f6fb5" and ink("#ff0") == "#8d8d00"
expect choose(["A", "B"], ["b=#0aF"]) == [palette[0], "#0aF"]
expect choose(["A"], [each("A", "B=#000", "A=red", "A=#12345", "A=#12g")]) fails BadChoice { .. }

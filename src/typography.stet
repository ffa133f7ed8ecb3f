// Text that's pasted from a web page has special spaces, digits and fractions. They'd hide an
// amount, which would then not be scaled.
import unicode

// Returns a line with its amounts in the characters that she'd type.
pub fn plain(line: Str) -> Text {
  var text = ""
  for c in line.chars {
    match c {
      '\0'..='~' => text.push_char(c)
      '\u{ad}' | '\u{200b}' | '\u{200e}' | '\u{200f}' | '\u{2060}' | '\u{feff}' => {}  // Invisible.
      '\u{2044}' | '\u{2215}' | '\u{ff0f}' => text.push('/')
      '⅐' => add_fraction(edit text, "1/7")
      '⅑' => add_fraction(edit text, "1/9")
      '⅒' => add_fraction(edit text, "1/10")
      _ if c.is_space() => text.push(' ')
      else => if unicode.digit_value(c) is some(digit) {
        text.add_int(digit)
      } else {
        text.push_char(c)
      }
    }
  }

  with_level_fractions(text)
}

// 1¹/₂ becomes 1 1/2. The digits in m² and H₂O are left, since they're not beside a slash.
fn with_level_fractions(line: Str) -> Text {
  var text = "", rest = line
  while rest.cut('/') is (before, some(after)) {
    (words, top) = unicode.split_suffix_where(before, c => c is '¹' | '²' | '³' | '⁰' | '⁴'..='⁹')
    (bottom, more) = unicode.split_prefix_where(after, c => c is '₀'..='₉')
    text.add(words)
    fraction = unicode.nfkc("{top}/{bottom}")
    if top.is_empty() { text.add(fraction) } else { add_fraction(edit text, fraction) }
    rest = more
  }

  text + rest
}

// A space keeps it apart from a whole number.
fn add_fraction(edit text: Text, fraction: Str) {
  if text.bytes.last() is some(byte) and byte.is_digit() { text.push(' ') }
  text.add(fraction)
}

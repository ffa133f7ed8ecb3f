import ./recipes { parse }
import ./ratio { Ratio }
import ./samples { first_mistake, scones }
import ./settings { Settings }

test "amounts that were pasted from a web page are still amounts" {
  pasted = each("300\u{a0}g", "600\u{2044}2 g", "299⅕\u{202f}g + ⅘ g")
  expect parse(scones.replace("300 g", pasted), Settings {}).portions[0] == [Ratio(280), Ratio(20)]
}

test "a raised fraction or a hair space doesn't hide an amount" {
  expect parse(scones.replace("300 g", "299¹\u{2044}₂ g + ½ g"), Settings {}).portions[0][0]
    == Ratio(280)
  expect first_mistake(scones.replace("and salt", "and 2\u{200a}tsp salt"))
    .starts_with(`13: "2 tsp" wouldn't be scaled. `)
}

// An amount is read the same in the list, and is refused the same outside braces.
fn expect_same_amount(typeset: Str, plain: Str) {
  listed = scones.replace("300 g", "300 g + @")
  expect parse(listed.replace("@", typeset), Settings {}).portions
    == parse(listed.replace("@", plain), Settings {}).portions
  expect first_mistake(scones.replace("and salt", "and {typeset} of salt"))
    .contains("wouldn't be scaled. ")
}

test "every space, digit and fraction in Unicode reads like its plain form" {
  for code in 0x80..0x20000 {
    c = Char.of(u32(code)) else continue
    if c.is_space() { expect_same_amount("1{c}1/2{c}g", "1 1/2 g") }
    if unicode.digit_value(c) is some(digit) { expect_same_amount("1{c} g", "1{digit} g") }
    if unicode.nfkc("{c}").cut_text("\u{2044}") is (top, some(bottom))
        and top is not "" | "0"
        and bottom != "" {
      expect_same_amount("1{c} g", "1 g + {top}/{bottom} g")
    }
  }
}

type Numeral = Int where 1 <= it <= 99

fn in_digits(number: Int, digits: Str) -> Text {
  "{number}".bytes.map(digit => "{digits.char_list()[digit - '0']}").join("")
}

test "a raised fraction reads like a plain one" (top: Numeral, more: Numeral) {
  (above, below) = (in_digits(top, "⁰¹²³⁴⁵⁶⁷⁸⁹"), in_digits(top + more, "₀₁₂₃₄₅₆₇₈₉"))
  for slash in "/\u{2044}\u{2215}\u{ff0f}".chars {
    for whole in ["", "2", "2 "] {
      expect_same_amount("{whole}{above}{slash}{below} g", "{whole} {top}/{top + more} g")
    }
  }
}

test "what can't be seen changes nothing" {
  unseen = each("\u{ad}", "\u{200b}", "\u{200e}", "\u{200f}", "\u{2060}", "\u{feff}")
  expect_same_amount("1{unseen}2{unseen} gr{unseen}ams", "12 grams")
}

test "her other words keep their typography" {
  words = "Bake¹ 2 hours per m², with H₂O… 👩\u{200d}🍳 ½ way"
  expect parse("{scones}\n{words}", Settings {}).steps[2] == [:words(words)]
}

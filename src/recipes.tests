import unicode
import ./quantity

const scones = """
  title: Scones
  serves: 8
  pan: 20 cm square
  sizes: 12 servings, 20 x 30 cm, 20cm square
  tolerance: 5%

  Ingredients:
  300 g plain flour
  2 large eggs
  salt, to taste

  Steps:
  Mix \{rest of the flour}, \{eggs} and salt. Cut into \{servings} pieces.
  Dust \{pan} with \{20 g flour}, and top each with \{=1 tsp} of jam. Bake for 12 minutes.
  """

test "reads a recipe" {
  recipe = parse(each(scones, "\u{feff}" + scones.replace("\n", "\r\n")), Settings {})
  expect recipe.title == "Scones"
  expect recipe.sizes.map(size => size.slug()) == ["20cm-square", "serves-12", "20x30cm"]
  expect recipe.sizes.map(size => recipe.batches_for(size).written()) == ["1", "1½", "1½"]
  expect recipe.portions[0] == [Ratio(280), Ratio(20)]
  expect recipe.steps[0][1] == :portion(0, 0) and recipe.steps[1][3] == :portion(0, 1)
  expect recipe.steps[1][5] == :words("1 tsp")
  expect recipe.nudge == 1000 and recipe.systems.size == 3
}

test "amounts that were pasted from a web page are still amounts" {
  pasted = each("300\u{a0}g", "600\u{2044}2 g", "299⅕\u{202f}g + ⅘ g")
  expect parse(scones.replace("300 g", pasted), Settings {}).portions[0] == [Ratio(280), Ratio(20)]
}

test "a raised fraction or a hair space doesn't hide an amount" {
  expect parse(scones.replace("300 g", "299¹\u{2044}₂ g + ½ g"), Settings {}).portions[0][0]
    == Ratio(280)
  expect first_mistake(scones.replace("and salt", "and 2\u{200a}tsp salt"))
    .starts_with(`13: "2 tsp" wouldn't be scaled. `)
}

// An amount is read the same in the list, and is refused the same outside braces.
fn expect_same_amount(typeset: Str, plain: Str) {
  listed = scones.replace("300 g", "300 g + @")
  expect parse(listed.replace("@", typeset), Settings {}).portions
    == parse(listed.replace("@", plain), Settings {}).portions
  expect first_mistake(scones.replace("and salt", "and {typeset} of salt"))
    .contains("wouldn't be scaled. ")
}

test "every space, digit and fraction in Unicode reads like its plain form" {
  for code in 0x80..0x20000 {
    c = Char.of(u32(code)) else continue
    if c.is_space() { expect_same_amount("1{c}1/2{c}g", "1 1/2 g") }
    if unicode.digit_value(c) is some(digit) { expect_same_amount("1{c} g", "1{digit} g") }
    if unicode.nfkc("{c}").cut_text("\u{2044}") is (top, some(bottom))
        and top is not "" | "0"
        and bottom != "" {
      expect_same_amount("1{c} g", "1 g + {top}/{bottom} g")
    }
  }
}

type Numeral = Int where 1 <= it <= 99

fn in_digits(number: Int, digits: Str) -> Text {
  "{number}".bytes.map(digit => "{digits.char_list()[digit - '0']}").join("")
}

test "a raised fraction reads like a plain one" (top: Numeral, more: Numeral) {
  (above, below) = (in_digits(top, "⁰¹²³⁴⁵⁶⁷⁸⁹"), in_digits(top + more, "₀₁₂₃₄₅₆₇₈₉"))
  for slash in "/\u{2044}\u{2215}\u{ff0f}".chars {
    for whole in ["", "2", "2 "] {
      expect_same_amount("{whole}{above}{slash}{below} g", "{whole} {top}/{top + more} g")
    }
  }
}

test "what can't be seen changes nothing" {
  unseen = each("\u{ad}", "\u{200b}", "\u{200e}", "\u{200f}", "\u{2060}", "\u{feff}")
  expect_same_amount("1{unseen}2{unseen} gr{unseen}ams", "12 grams")
}

test "her other words keep their typography" {
  words = "Bake¹ 2 hours per m², with H₂O… 👩\u{200d}🍳 ½ way"
  expect parse("{scones}\n{words}", Settings {}).steps[2] == [:words(words)]
}

test "the kitchen fills in what the recipe doesn't say" {
  kitchen = settings.parse("tolerance: 1%\nnudge: 2%\nsystems: metric")
  recipe = parse(scones, kitchen)
  expect recipe.tolerance == 500 and recipe.nudge == 200 and recipe.systems == [:metric]
  expect parse(scones.replace("tolerance: 5%", ""), kitchen).tolerance == 100
}

// What's wrong with a recipe, after the line that's at fault or a 0.
fn first_mistake(text: Str) -> Text {
  _ = parse(text, Settings {}) catch e { return "{e.line else 0}: {e.message}" }
  "none"
}

// A message's first clause says what's wrong, and the rest is advice.
test "a mistake has its line, and starts with what's wrong" {
  (before, after, clause) = each(
    ("title: Scones", "", "0: it has no title"),
    ("tolerance: 5%", "", "0: say how far amounts may be rounded"),
    ("serves: 8", "", "0: to scale by servings"),
    ("pan: 20 cm square", "", "0: to scale by pan"),
    ("Steps:", "", `0: it needs a line "ingredients:"`),
    ("serves: 8", "serves: 0", "2: expected a whole number of servings"),
    ("12 servings", "12", `4: "12" isn't a size`),
    ("5%", "5%\ncup of flour: 125 g", `0: a setting names "flour"`),
    ("rest of the", "200 g", "8: the steps use only 11/15 of the plain flour"),
    ("salt, to taste", "1 cup rye flour", `13: "flour" could be plain flour or rye flour`),
    ("12 minutes", `{12 minutes}`, `14: "minutes" isn't listed with an amount`),
    ("and salt", "and 2 tsp salt", `13: "2 tsp" wouldn't be scaled`),
    ("and salt", "and 1 large egg", `13: "1" wouldn't be scaled`),
    ("and salt", "and 1 of the eggs", `13: "1" wouldn't be scaled`),
    ("12 minutes", "12-15 minutes at 200 C, 2 inches apart", "none"),
  )
  expect first_mistake(scones.replace(before, after)).cut_text(". ").0.cut_text(", ").0 == clause
}

test "a spoon of one letter, or a count just before a mark, isn't left unscaled" {
  (before, after) = each(("and salt", "and 2 T salt"), (`{eggs}`, `1 of the {eggs}`))
  expect first_mistake(scones.replace(before, after)).contains("wouldn't be scaled. ")
}

const step_numbers = "1|2|9|1/2|1 1/2|¾|2.5"

test "no spelling of a unit is counted in the list, or left unscaled in a step" (nth: u8) {
  units = quantity.Unit.all.filter(unit => unit != :batch).map(unit => unit.spellings).join(" ")
  for unit in "{units} c C t T".words() {
    for (joint, end) in [(" ", " "), ("", ". "), (" ", "."), ("\t", "\t"), (" ", ", ")] {
      amount = pick(step_numbers, nth) + joint + unit + end
      expect first_mistake(scones.replace("and salt", "and {amount}salt"))
        .contains("wouldn't be scaled. ")

      listed = ingredients.parse(1, "{amount}salt", _ => settings.Handling {
        tolerance: 0,
        grams_per_cup: none,
        can_be_cut: true,
      }) catch _ {
        continue
      }

      expect not listed.is_counted()
    }
  }
}

test "a count outside braces is refused, whether or not the name is in them" (nth: u8) {
  for joint in [" ", " of ", " of the ", " Of The ", "  of  the  "] {
    for name in [`{eggs}`, `{2 large eggs}`, `{rest of the eggs}`, `eggs, {eggs}`] {
      count = pick(step_numbers, nth)
      expect first_mistake(scones.replace(`{eggs}`, count + joint + name))
        .contains("wouldn't be scaled. ")
      expect first_mistake(scones.replace(`{eggs}`, "\{={count}}{joint}{name}")) == "none"
    }
  }
}

test "a number that isn't an amount may stand in a step" {
  (before, after) = each(
    ("12 minutes", "12 minutes at 180c, or 10 C less, or 4°C"),
    ("12 minutes", "12 minutes with 2 T-bones"),
    (`{eggs}`, `on speed 2: {eggs}`),
    (`{eggs}`, `on speed {=2} the {eggs}`),
    (`{rest of the flour}`, `1/2 of the {rest of the flour}`),
  )
  expect first_mistake(scones.replace(before, after)) == "none"
}

const pantry = """
  title: Pantry
  tolerance: 5%
  ingredients:
  300 g flour
  3 large eggs
  4 cloves garlic
  24 M&Ms
  2 \{=9-inch} crusts
  1 batch jam
  salt, to taste
  steps:
  Mix \{rest of flour}, \{rest of eggs}, \{garlic}, \{M&Ms}, \{crusts} and \{rest of jam}.
  """

// Adds a step to the pantry. Nothing else may be wrong with it.
fn is_unscaled(step: Str) -> Bool {
  mistake = first_mistake("{pantry}\n{step}")
  expect mistake == "none"
    or (mistake.starts_with("13: ") and mistake.contains("wouldn't be scaled"))
  mistake != "none"
}

// What may follow a number and its words. A number that counts any of the first lot is an amount.
const scaled_things = `tbsp|Cups|g|fl oz|fl. oz|T|c|{=tsp}|egg|LARGE EGGS|garlic|cloves garlic|M&Ms|9-inch crusts|{=9-inch} crusts|{1 egg}|{1/3 of the eggs}`

const other_things =
  `batches|flour|salt|jam|eggplants|cupcakes|T-bones|M&Ns|{10 g flour}|{1/2 of the jam}|{350°F}`

table Filler | word: Str         | is_measure: Bool {
  more       | "more"            | false
  hyphenated | "well-beaten"     | false
  typeset    | "well\u{2011}fed" | false
  accented   | "Sautéed"         | false
  decomposed | "saute\u{301}ed"  | false
  batches    | "batches"         | false
  in_shell   | "in-shell"        | false
  marked     | `{=big}`          | false
  minutes    | "minutes"         | true
  inches     | "Inches"          | true
}

type Fillers = List<Filler> where it.size <= 4

test "a number within two words of what's scaled is refused, and no other" (
  nth: u8,
  fillers: Fillers,
) {
  number = pick(step_numbers, nth)
  words = fillers.map(filler => " {filler.word}").join("")
  is_close = fillers.size <= 2 and fillers.first()?.is_measure != true
  for thing in scaled_things.split('|') {
    expect is_unscaled("Add {number}{words} {thing}.") == is_close
    expect not is_unscaled("Add \{={number}}{words} {thing}.")
  }

  for thing in other_things.split('|') { expect not is_unscaled("Add {number}{words} {thing}.") }
}

test "punctuation ends the search, wherever it stands" {
  sign = each(",", ".", ";", ":", "!", "?", ")", " (", "—", " –", "'s", "/", "%")
  for thing in ["tbsp", "eggs", `{1 egg}`] {
    for words in ["@", " big@", " batches@", "@ big", " big@ red", " big red@"] {
      expect not is_unscaled("Add 2{words.replace("@", sign)} {thing}")
    }
  }
}

test "a time, a temperature or a length isn't an amount of what follows it" {
  times = "sec secs second seconds min mins minute Minutes h hr hrs hour HOURS day days week weeks month months"
  heats = "F C deg degree degrees Fahrenheit Celsius centigrade °F °C ºF ºC"
  lengths = "in inch inches ft foot feet mm cm m millimeters centimeter centimetres meters metre"
  for measure in "{times} {heats} {lengths}".words() {
    for joint in ["", " ", "-"] {
      expect not is_unscaled("Leave 20{joint}{measure} until eggs set")
      expect not is_unscaled("Leave 20{joint}{measure} \{1 egg}")
    }

    // Only the first word can say so.
    if measure.is_ascii() { expect is_unscaled("Leave 20 more {measure} eggs") }
  }
}

test is_unscaled {
  "Add 2 of the eggs"                   => true
  "Add 2 of the beaten eggs"            => false
  `Beat on speed 2 the {1 egg}`         => true
  "Add two more eggs"                   => false
  "Add 2 or 3 minutes until eggs set"   => false
  "Wait 5 minutes, and add 2 more eggs" => true
  `Add {=1} tbsp, then 2 {=more eggs}`  => true
  "Add 12 more c flour"                 => true
  "Add one 8-ounce package"             => true
  "Make a 3\u{2011}egg omelet"          => true
  "Cut 1-inch-thick crusts"             => false
  "Pour V8 over eggs"                   => false
}

type Heap = heaping | heaped | scant | level | rounded | generous | packed
type Adverb = firmly | lightly | loosely | tightly
type Letters = lower | upper | capital

// An amount that has such words between its number and its unit.
data Heaped { number: u8, words: HeapWords, letters: Letters, joint: u8, unit: u8 }
type HeapWords = List<(Adverb?, Heap)> where 1 <= it.size <= 2

fn pick(choices: Str, nth: u8) -> Text {
  list = choices.split('|').list()
  list[Int(nth) % list.size]
}

fn Heaped.written(self) -> Text {
  (before, within, between, after) = [
    (" ", " ", " ", " "),
    ("", "-", ", ", "  "),
    (" (", " ", " ", ") "),
    ("-", "\t", " ", "-"),
  ][Int(@joint) % 4]
  lower = @words
    .map(((adverb, heap)) => if adverb is some(a) {
      a.name + within + heap.name
    } else {
      heap.name
    })
    .join(between)
  words = match @letters {
    :lower => lower
    :upper => lower.upper_ascii()
    :capital => lower[..1].upper_ascii() + lower[1..]
  }

  units = quantity.Unit.all.filter(unit => unit != :batch).map(unit => unit.spellings).join(" ")
  unit = pick(units.replace(" ", "|") + "|Tbsp.|CUPS|fl oz|fluid ounces|c|t|T", @unit)
  pick("1|12|1/2|1 1/2|¾|2½|1.5|.5", @number) + before + words + after + unit
}

test "a heaped amount is refused wherever it stands, unless it's marked" (heaped: Heaped) {
  amount = heaped.written()
  quoted = amount.trim_suffix(".")  // The dot may be the end of her sentence.
  fits_name = not amount.has(',')   // A name ends at its line's first comma, even in braces.
  for (line, before, after, can_be_marked) in [
    (10, "salt, to taste", "@ salt", fits_name),
    (10, "salt, to taste", "salt (@)", fits_name),
    (10, "salt, to taste", "salt, about @", true),
    (8, "300 g", "300 g + @", false),
    (9, "2 large eggs", `2 large eggs, {=50 g} each, or @`, true),
    (13, "and salt", "and @ of salt", true),
    (13, "Mix", "@ of water first. Mix", true),
    (14, "of jam", "of jam and @", true),
    (14, "12 minutes.", "12 minutes, and add @", true),
    (14, "20 g flour", "@ flour", false),
  ] {
    text = scones.replace(before, after)
    expect first_mistake(text.replace("@", amount)).starts_with("{line}: \"{quoted}\" ")
    if can_be_marked {
      expect first_mistake(text.replace("@", "\{={amount}}")) == "none"
    }
  }
}

test "a heaped amount is only marked if its number is" {
  amount = each(`2 {=heaping} tbsp`, `2 heaping {=tbsp}`, `{servings} heaping tbsp`)
  mistake = first_mistake(scones.replace("of jam", "and {amount}"))
  expect mistake.starts_with("14: \"{amount.trim_suffix("}")}\" ")
}

test "those words mean nothing unless they're between a number and a unit" {
  (before, after) = each(
    ("salt, to taste", "a heaping tbsp of salt"),
    ("2 large", "2 generous large"),
    ("2 large eggs", "2 large eggs, in level cups"),
    ("300 g", "300 g firmly packed"),
    ("12 minutes", "12 generous minutes"),
    ("12 minutes", "12 minutes in 2 generous batches"),
    ("12 minutes", "12 minutes on shelf 2. Level cups help"),
    ("12 minutes", "12 minutes on shelf 2, level cups or not"),
    ("12 minutes", "12 minutes in 2 level T-tins"),
  )
  expect first_mistake(scones.replace(before, after)) == "none"
}

test "other words before a unit are no heap, so they're counted in the list" {
  cups = each("8 levelled cups", "8 firmly cups", "8 rounded paper cups")
  listed = scones.replace("salt, to taste", cups)
  expect first_mistake(listed.replace("and salt", `and {cups}`)) == "none"
  expect first_mistake(scones.replace("12 minutes", "12 minutes in {cups}"))
    .starts_with(`14: "8" wouldn't be scaled. `)
}

test "a generous batch of a smaller recipe isn't counted either" {
  expect first_mistake(scones.replace("salt, to taste", "1 generous batch jam"))
    .starts_with(`10: "1 generous batch" `)
}

test "every refusal of a pan says how to write several" {
  label =
    each("9 in oval", "9 x 2 in round", "8 x 8 in square", "9 x 13 x 2 in", "0 pans of 2 in round")
  for (line, before) in [(3, "20 cm square"), (4, "20 x 30 cm")] {
    mistake = first_mistake(scones.replace(before, label))
    expect mistake.starts_with("{line}: ") and mistake.contains(`"12 pans of 2 in round"`)
  }
}

// What a step's mark takes of an ingredient, when another takes the rest.
fn portion_for(line: Str, name: Str, mark: Str) -> Ratio {
  text = "title: Pie\ningredients:\n{line}\nsteps:\nAdd \{{mark}}, then \{rest of the {name}}."
  recipe = parse(text, settings.parse("tolerance: 5%") catch _ {
    panic("it's a setting")
  }) catch e {
    panic("{e.message}")
  }

  recipe.portions[0][0]
}

test "a fraction of \"the\" ingredient is a share of all that's listed" (
  top: Numeral,
  more: Numeral,
) {
  share = Ratio(top, top + more)
  for (line, name, listed) in [
    ("6 apples", "apples", 6),
    ("12 large eggs", "egg", 12),
    ("2 cups flour", "flour", 480),
    ("200 g 70% chocolate", "70% chocolate", 200),
    ("1 cup half and half", "half and half", 240),
    ("3 batches glaze", "glaze", 3),
  ] {
    for (words, expected) in [
      ("{top}/{top + more}", share),
      (share.written(), share),
      ("0.{top.zero_pad(2)}", Ratio(top, 100)),
      ("half", Ratio(1, 2)),
    ] {
      for joint in ["the", "of the"] {
        expect portion_for(line, name, "{words} {joint} {name}") == expected.times(Ratio(listed))
      }
    }
  }
}

test "any other number in a mark counts things" (quarters: Numeral) {
  count = Ratio(quarters, 4)
  for name in ["apples", "theobroma pods"] {
    expect portion_for("30 {name}", name, "{count.written()} {name}") == count
    if quarters >= 4 {
      expect portion_for("30 {name}", name, "{count.written()} the {name}") == count
    }
  }
}

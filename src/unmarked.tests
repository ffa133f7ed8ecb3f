import ./samples { first_mistake, pick, scones }
import ./settings

test "a spoon of one letter, or a count just before a mark, isn't left unscaled" {
  (before, after) = each(("and salt", "and 2 T salt"), (`{eggs}`, `1 of the {eggs}`))
  expect first_mistake(scones.replace(before, after)).contains("wouldn't be scaled. ")
}

const step_numbers = "1|2|9|1/2|1 1/2|¾|2.5"

test "no spelling of a unit is counted in the list, or left unscaled in a step" (nth: u8) {
  units = quantity.Unit.all.filter(unit => unit != :batch).map(unit => unit.spellings).join(" ")
  for unit in "{units} c C t T".words() {
    for (joint, end) in [(" ", " "), ("", ". "), (" ", "."), ("\t", "\t"), (" ", ", ")] {
      amount = pick(step_numbers, nth) + joint + unit + end
      expect first_mistake(scones.replace("and salt", "and {amount}salt"))
        .contains("wouldn't be scaled. ")

      listed = ingredients.parse(1, "{amount}salt", _ => settings.Handling {
        tolerance: 0,
        grams_per_cup: none,
        can_be_cut: true,
      }) catch _ {
        continue
      }

      expect not listed.is_counted()
    }
  }
}

test "a count outside braces is refused, whether or not the name is in them" (nth: u8) {
  for joint in [" ", " of ", " of the ", " Of The ", "  of  the  "] {
    for name in [`{eggs}`, `{2 large eggs}`, `{rest of the eggs}`, `eggs, {eggs}`] {
      count = pick(step_numbers, nth)
      expect first_mistake(scones.replace(`{eggs}`, count + joint + name))
        .contains("wouldn't be scaled. ")
      expect first_mistake(scones.replace(`{eggs}`, "\{={count}}{joint}{name}")) == "none"
    }
  }
}

test "a number that isn't an amount may stand in a step" {
  (before, after) = each(
    ("12 minutes", "12 minutes at 180c, or 10 C less, or 4°C"),
    ("12 minutes", "12 minutes with 2 T-bones"),
    (`{eggs}`, `on speed 2: {eggs}`),
    (`{eggs}`, `on speed {=2} the {eggs}`),
    (`{rest of the flour}`, `1/2 of the {rest of the flour}`),
  )
  expect first_mistake(scones.replace(before, after)) == "none"
}

const pantry = """
  title: Pantry
  tolerance: 5%
  ingredients:
  300 g flour
  3 large eggs
  4 cloves garlic
  24 M&Ms
  2 \{=9-inch} crusts
  1 batch jam
  salt, to taste
  steps:
  Mix \{rest of flour}, \{rest of eggs}, \{garlic}, \{M&Ms}, \{crusts} and \{rest of jam}.
  """

// Adds a step to the pantry. Nothing else may be wrong with it.
fn is_unscaled(step: Str) -> Bool {
  mistake = first_mistake("{pantry}\n{step}")
  expect mistake == "none"
    or (mistake.starts_with("13: ") and mistake.contains("wouldn't be scaled"))
  mistake != "none"
}

// What may follow a number and its words. A number that counts any of the first lot is an amount.
const scaled_things = `tbsp|Cups|g|fl oz|fl. oz|T|c|{=tsp}|egg|LARGE EGGS|garlic|cloves garlic|M&Ms|9-inch crusts|{=9-inch} crusts|{1 egg}|{1/3 of the eggs}`

const other_things =
  `batches|flour|salt|jam|eggplants|cupcakes|T-bones|M&Ns|{10 g flour}|{1/2 of the jam}|{350°F}`

table Filler | word: Str         | is_measure: Bool {
  more       | "more"            | false
  hyphenated | "well-beaten"     | false
  typeset    | "well\u{2011}fed" | false
  accented   | "Sautéed"         | false
  decomposed | "saute\u{301}ed"  | false
  batches    | "batches"         | false
  in_shell   | "in-shell"        | false
  marked     | `{=big}`          | false
  minutes    | "minutes"         | true
  inches     | "Inches"          | true
}

type Fillers = List<Filler> where it.size <= 4

test "a number within two words of what's scaled is refused, and no other" (
  nth: u8,
  fillers: Fillers,
) {
  number = pick(step_numbers, nth)
  words = fillers.map(filler => " {filler.word}").join("")
  is_close = fillers.size <= 2 and fillers.first()?.is_measure != true
  for thing in scaled_things.split('|') {
    expect is_unscaled("Add {number}{words} {thing}.") == is_close
    expect not is_unscaled("Add \{={number}}{words} {thing}.")
  }

  for thing in other_things.split('|') { expect not is_unscaled("Add {number}{words} {thing}.") }
}

test "punctuation ends the search, wherever it stands" {
  sign = each(",", ".", ";", ":", "!", "?", ")", " (", "—", " –", "'s", "/", "%")
  for thing in ["tbsp", "eggs", `{1 egg}`] {
    for words in ["@", " big@", " batches@", "@ big", " big@ red", " big red@"] {
      expect not is_unscaled("Add 2{words.replace("@", sign)} {thing}")
    }
  }
}

test "a time, a temperature or a length isn't an amount of what follows it" {
  times = "sec secs second seconds min mins minute Minutes h hr hrs hour HOURS day days week weeks month months"
  heats = "F C deg degree degrees Fahrenheit Celsius centigrade °F °C ºF ºC"
  lengths = "in inch inches ft foot feet mm cm m millimeters centimeter centimetres meters metre"
  for measure in "{times} {heats} {lengths}".words() {
    for joint in ["", " ", "-"] {
      expect not is_unscaled("Leave 20{joint}{measure} until eggs set")
      expect not is_unscaled("Leave 20{joint}{measure} \{1 egg}")
    }

    // Only the first word can say so.
    if measure.is_ascii() { expect is_unscaled("Leave 20 more {measure} eggs") }
  }
}

test is_unscaled {
  "Add 2 of the eggs"                   => true
  "Add 2 of the beaten eggs"            => false
  `Beat on speed 2 the {1 egg}`         => true
  "Add two more eggs"                   => false
  "Add 2 or 3 minutes until eggs set"   => false
  "Wait 5 minutes, and add 2 more eggs" => true
  `Add {=1} tbsp, then 2 {=more eggs}`  => true
  "Add 12 more c flour"                 => true
  "Add one 8-ounce package"             => true
  "Make a 3\u{2011}egg omelet"          => true
  "Cut 1-inch-thick crusts"             => false
  "Pour V8 over eggs"                   => false
}

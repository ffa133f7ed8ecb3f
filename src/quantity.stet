// Amounts as the cook writes them, such as "1 cup + 2 tbsp" or "250g".
import unicode
import ./dimensions
import ./exact { Fraction, fraction }
import ./prose { NumberScan }
import ./ratio { Ratio }

// Volumes are kept in milliliters, and weights in grams. A smaller recipe is used by the batch.
pub type Kind = volume | weight | count | batch

pub data Quantity { kind: Kind, amount: Ratio }

pub table Unit | kind: Kind | top: Int   | bottom: Int | spellings: Str {
  teaspoon     | :volume    | 5          | 1           | "tsp tsps teaspoon teaspoons"
  tablespoon   | :volume    | 15         | 1           | "tbsp tbsps tbs tablespoon tablespoons"
  fluid_ounce  | :volume    | 30         | 1           | "floz"
  cup          | :volume    | 240        | 1           | "cup cups"
  pint         | :volume    | 480        | 1           | "pint pints pt pts"
  quart        | :volume    | 960        | 1           | "quart quarts qt qts"
  gallon       | :volume    | 3840       | 1           | "gal gallon gallons"
  centiliter   | :volume    | 10         | 1           | "cl"
  deciliter    | :volume    | 100        | 1           | "dl"
  milliliter   | :volume    | 1          | 1           | "ml milliliter milliliters millilitre millilitres"
  liter        | :volume    | 1000       | 1           | "l liter liters litre litres"
  gram         | :weight    | 1          | 1           | "g gram grams"
  kilogram     | :weight    | 1000       | 1           | "kg kilogram kilograms"
  ounce        | :weight    | 45_359_237 | 1_600_000   | "oz ounce ounces"
  pound        | :weight    | 45_359_237 | 100_000     | "lb lbs pound pounds"
  batch        | :batch     | 1          | 1           | "batch batches"
}

pub fn Unit.size(self) -> Ratio { Ratio(@top, @bottom) }

pub fn Unit.symbol(self) -> Str { @spellings.cut(' ').0 }

fn Unit.is_metric(self) -> Bool {
  self is :milliliter | :centiliter | :deciliter | :liter | :gram | :kilogram
}

// Reads the unit that starts a text. Returns it and what follows.
pub fn parse_unit(text: Str) -> (Unit, Str)? {
  (word, rest) = split_keyword(text)
  if word == "fl" or word == "fluid" {
    (second, after) = split_keyword(rest)
    return if Unit.ounce.spellings.words().has(second) { (:fluid_ounce, after) } else { none }
  }

  (try Unit.all.first_where(unit => unit.spellings.words().has(word)), rest)
}

// Returns what follows a c, t or T that starts a text. These aren't read as units, since t and T
// differ only in case, and C may be Celsius.
pub fn after_one_letter_unit(text: Str) -> Str? {
  (word, rest) = prose.split_typed_word(text)
  if word is "c" | "C" | "t" | "T" { rest } else { none }
}

// Returns the first word in lower case, and what follows it and its period, as in "Tbsp. sugar".
fn split_keyword(text: Str) -> (Text, Str) {
  (word, rest) = prose.split_letters(text)
  (word.lower_ascii(), rest.trim_prefix(".").trim_start())
}

// Reads the quantity that starts a text. Returns it and what follows. A number with no unit counts
// things.
pub fn parse_start(text: Str) -> (Quantity, Str)? {
  (number, after_number) = try ratio.parse_start(text)
  if after_number.starts_with("%") { return none }  // It's a name, such as "70% chocolate".
  (unit, after_unit) =
    parse_unit(after_number) else return (Quantity { kind: :count, amount: number }, after_number)

  var amount = number.times(unit.size()), rest = after_unit
  loop {
    more = rest.trim_prefix("+").trim_prefix("plus ").trim_start()
    (extra, after_extra) = ratio.parse_start(more) else break
    (extra_unit, after) = parse_unit(after_extra) else break
    if extra_unit.kind != unit.kind { break }
    added = extra.times(extra_unit.size())
    has_plus = more.size < rest.size
    if not has_plus and not is_left_over(amount, unit, added, extra_unit) { break }
    amount = amount.plus(added)
    rest = after
  }

  (Quantity { kind: unit.kind, amount }, rest)
}

// Whether `extra` is the rest of an amount, as in "1 lb 12 oz", and can't be the same amount again,
// as in "225 g 8 oz".
fn is_left_over(amount: Ratio, unit: Unit, extra: Ratio, extra_unit: Unit) -> Bool {
  is_small = not amount.is_below(extra.times(Ratio(2)))
  is_part_of_unit = unit.is_metric() == extra_unit.is_metric() and extra.is_below(unit.size())
  is_small or (is_part_of_unit and amount.over(unit.size()).is_whole())
}

// Whether what follows a quantity is the rest of it, as in "1 and a half cups" or "1 dozen eggs".
pub fn goes_on_in_words(after: Str) -> Bool {
  split_keyword(after.trim_prefix("-")).0 is "and" | "dozen"
}

// Whether a quantity says what kind of thing follows, and not how much of it, as in "9 inch crust",
// "8-ounce package" or "110°F water".
pub fn is_description(found: Quantity, after: Str) -> Bool {
  (signs, rest) = unicode.split_prefix_where(after, c => not (unicode.is_letter(c) or c.is_space()))
  word = prose.split_typed_word(rest).0.lower_ascii()

  // An en dash joins them too, as in "2–quart". In a step it doesn't, since there it's punctuation.
  is_joined = signs.char_count() == 1 and signs.chars.all(c => prose.is_hyphen(c) or c == '–')
  if is_joined { return not word.is_empty() }
  if found.kind != :count { return false }

  match signs {
    "" => dimensions.is_one_in_list(word)
    "\"" | "”" | "\u{2033}" => word.is_empty()  // Before a word, it opens a quotation.
    else => signs is "°" | "℃" | "℉"
  }
}

// An amount of one kind as another, where 240 ml weigh `grams_per_cup`.
pub spec fn converted(amount: Fraction, from: Kind, to: Kind, grams_per_cup: Ratio?) -> Fraction? {
  if from == to { return amount }

  grams_per_ml = (try grams_per_cup).value().over(fraction(240, 1))
  if from == :volume and to == :weight { return amount.times(grams_per_ml) }
  if from == :weight and to == :volume { return amount.over(grams_per_ml) }
  none
}

// Returns the same quantity as another kind. Only a cup's weight links a volume to a weight.
pub fn Quantity.as_kind(self, kind: Kind, grams_per_cup: Ratio?) -> Ratio? {
  claim result?.value() == converted(@amount.value(), @kind, kind, grams_per_cup)

  if kind == @kind { return @amount }

  density = (try grams_per_cup).over(Unit.cup.size())
  match (@kind, kind) {
    (:volume, :weight) => @amount.times(density)
    (:weight, :volume) => @amount.over(density)
    else => none
  }
}

// Returns the first quantity anywhere in a text that `accepts` picks, as it's written there.
// `accepts` is given the position where it starts.
pub fn find(text: Str, accepts: fn(Int) -> Bool) -> Str? {
  var scan = NumberScan(), is_after_letter = false
  for (at, c) in unicode.char_indices(text) {
    if scan.step(c) and parse_start(text[at..]) is some((quantity, rest)) {
      is_in_name = is_after_letter and quantity.kind == :count  // As in "V8 juice".
      if not is_in_name and accepts(at) { return text[at..text.size - rest.size].trim() }
    }

    is_after_letter = unicode.is_letter(c)
  }

  none
}

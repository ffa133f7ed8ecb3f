fn described(text: Str) -> Text {
  (quantity, rest) = parse_start(text) else return "none"
  "{quantity.kind.name} {quantity.amount.written()}: {rest}"
}

test described {
  "1 1/2 cups flour"      => "volume 360: flour"
  "1 cup + 2 Tbsp. sugar" => "volume 270: sugar"
  "1 cup plus 1 tsp milk" => "volume 245: milk"
  "2 fl. oz cream"        => "volume 60: cream"
  "1 cup 2% milk"         => "volume 240: 2% milk"
  "250g butter"           => "weight 250: butter"
  "1 cup + 5 g salt"      => "volume 240: + 5 g salt"
  "3 large eggs"          => "count 3: large eggs"
  "2 gâteaux"             => "count 2: gâteaux"
  "salt"                  => "none"
}

expect parse_start("1 lb 4 oz") == parse_start("20 ounces")
expect parse_start("16 oz") == parse_start("453.59237 g")

test "a cup's weight converts both ways, and nothing converts without it" {
  half_cup = Quantity { kind: :volume, amount: Ratio(120) }
  expect half_cup.as_kind(:weight, Ratio(200)) == Ratio(100)
  expect Quantity { kind: :weight, amount: Ratio(100) }.as_kind(:volume, Ratio(200)) == Ratio(120)
  expect half_cup.as_kind(:weight, none) is none
  expect half_cup.as_kind(:count, Ratio(200)) is none
}

expect parse_start("70% chocolate") is none
expect find("Bake 12.5 minutes, add 1½ cups milk", at => at != "Bake ".size) == "1½ cups"

test "an amount that's given again in another unit isn't added to itself" {
  expect described("225g 8oz butter") == "weight 225: 8oz butter"
  expect described("1/2 cup 8 tbsp butter") == "volume 120: 8 tbsp butter"
}

type Twelfths = Int where 1 <= it <= 60

fn amount_in(number: Ratio, unit: Unit) -> Text { "{number.written()} {unit.spellings.cut(' ').0}" }

const metric: List<Unit> = [:milliliter, :centiliter, :deciliter, :liter, :gram, :kilogram]

// A cook rounds the second figure, unless it's a whole number of pounds in ounces, or the like.
test "no amount is added to itself, in any two units, unless she says so" (twelfths: Twelfths) {
  number = Ratio(twelfths, 12)
  for unit in Unit.all {
    for other in Unit.all.filter(other => other.kind == unit.kind) {
      own = number.times(unit.size())
      is_rounded = not number.is_whole() or metric.has(unit) != metric.has(other)
      for percent in [90, 100, 110].filter(percent => is_rounded or percent == 100) {
        again = own.over(other.size()).times(Ratio(percent, 100))
        (first, second) = (amount_in(number, unit), amount_in(again, other))
        expect parse_start("{first} {second}")?.0.amount == own
        expect parse_start("{first} + {second}")?.0.amount == own.plus(again.times(other.size()))
      }
    }
  }
}

test "what's left over in a smaller unit needs no plus" {
  (first, second) = each(
    ("1 lb", "15 oz"),
    ("1 kg", "250 g"),
    ("1 1/2 cups", "2 tbsp"),
    ("1/4 cup", "2 tbsp"),
    ("1 cup 2 tbsp", "1 tsp"),
  )
  expect parse_start("{first} {second}") == parse_start("{first} + {second}")
}

// These spellings are listed apart from Unit's, so that one that it lacks is noticed.
test "every US volume is read by its name and by its short form" (twelfths: Twelfths) {
  number = Ratio(twelfths, 12)
  for (teaspoons, spellings) in [
    (1, "teaspoon|teaspoons|tsp|tsps"),
    (3, "tablespoon|tablespoons|tbsp|tbsps"),
    (6, "fluid ounce|fluid ounces|fl oz"),
    (48, "cup|cups"),
    (96, "pint|pints|pt|pts"),
    (192, "quart|quarts|qt|qts"),
    (768, "gallon|gallons|gal"),
  ] {
    expected = Quantity { kind: :volume, amount: number.times(Ratio(5 * teaspoons)) }
    for unit in spellings.split('|') {
      for written in [" {unit}", "{unit}.", " {unit.upper_ascii()}"] {
        expect parse_start("{number.written()}{written} milk") == (expected, "milk")
      }
    }
  }
}

import ./mistakes { Mistake }

const kitchen_text = """
  # My kitchen
  tolerance: 2.5%
  Tolerance for salt: 20 %
  nudge: 0%
  systems: metric, cups
  cup of salt: 288 g
  cup of Flour: 4 oz
  can be cut: lemons, onion
  """

test "reads a kitchen" {
  kitchen = parse(kitchen_text)
  expect kitchen.tolerance == 250 and kitchen.nudge == 0
  expect kitchen.systems is some([:metric, :cups])
  expect handling(names.unchanging("salt"), Settings {}, kitchen, 250)
    == Handling { tolerance: 2000, grams_per_cup: Ratio(288), can_be_cut: false }
  expect handling(names.counted("lemon", is_plural: false), Settings {}, kitchen, 250)
    == Handling { tolerance: 250, grams_per_cup: none, can_be_cut: true }
}

test "a recipe's own settings come first" {
  own = parse("tolerance for salt: 1%\ncup of salt: 140 g")
  expect handling(names.unchanging("Salt"), own, parse(kitchen_text), 250)
    == Handling { tolerance: 100, grams_per_cup: Ratio(140), can_be_cut: false }
}

test "a setting finds an ingredient that's in capitals" {
  kitchen = parse("tolerance for egg: 0%\ntolerance for tomato: 0%")
  name = names.counted(each("EGGS", "Tomatoes"), is_plural: true)
  expect handling(name, Settings {}, kitchen, 500).tolerance == 0
}

test "almond flour doesn't get flour's weight" {
  found = handling(names.unchanging("almond flour"), Settings {}, parse(kitchen_text), 250)
  expect found.grams_per_cup is none
}

// Whether an ingredient can be pinched, in a recipe with these settings.
fn allows_pinch(name: Str, own: Str) -> Bool {
  kitchen = parse("Can be pinched: salt, Nutmeg")
  handling(names.unchanging(name), parse(own), kitchen, 500).can_be_pinched
}

test allows_pinch {
  "Salt", ""                       => true
  "nutmeg", "can be pinched: mace" => true
  "mace", "can be pinched: mace"   => true
  "mace", "can be cut: mace"       => false
  "sea salt", ""                   => false
}

// What one egg is when it's beaten, in a recipe with these settings.
fn one_beaten(name: Str, own: Str) -> Text {
  kitchen = parse("beaten egg: 50 g, 3 tbsp")
  found = handling(names.counted(name, is_plural: true), parse(own), kitchen, 500)
  one = found.beaten else return "whole"
  "{one.grams.written()} g, {one.milliliters.written()} ml"
}

test one_beaten {
  "Eggs", ""                                     => "50 g, 45 ml"
  "eggs", "Beaten Eggs: 0.06 kg ,3 tbsp + 2 tsp" => "60 g, 55 ml"
  "eggs", "beaten egg: no"                       => "whole"
  "eggs", "beaten eggs: No"                      => "whole"
  "large eggs", ""                               => "whole"
  "egg yolks", ""                                => "whole"
  "egg yolks", "beaten egg yolk: 18 g, 1 tbsp"   => "18 g, 15 ml"
}

test "refuses a bad setting, and gives its line" {
  line = each(
    "tolerance 5%",
    "tolerance: 5",
    "tolerance: 100%",
    "tolerance: 0.001%",
    "tolerence: 5%",
    "nudge: 5%",
    "systems:",
    "systems: furlongs",
    "cup of flour: 0 g",
    "cup of flour: 125 ml",
    "cup of flour: 125 g or so",
    "beaten: 50 g, 3 tbsp",
    "beaten egg:",
    "beaten egg: yes",
    "beaten egg: 50 g",
    "beaten egg: 50 g,",
    "beaten egg: 50 g 3 tbsp",
    "beaten egg: 3 tbsp, 50 g",
    "beaten egg: 50, 3 tbsp",
    "beaten egg: 50 g, 2 oz",
    "beaten egg: 0 g, 3 tbsp",
    "beaten egg: 50 g, 0 tbsp",
    "beaten egg: 50 g, 3 tbsp, no",
  )
  expect parse("nudge: 5%\n\n{line}") fails Mistake { line: some(3), .. }
}

test percent_text {
  0    => "0%"
  250  => "2.5%"
  1000 => "10%"
}

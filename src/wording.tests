import ./samples

const cake = """
  title: Cake
  serves: 12
  pan: 2 x 9 in round
  sizes: 24 servings, 9 x 10 in, 4 servings
  cup of sugar: 200 g
  tolerance for sugar: 8%
  ingredients:
  1 1/2 cups sugar
  3 eggs, beaten
  1 batch frosting
  sugar, for dusting
  steps:
  Beat \{eggs} with \{rest of sugar}. Pour into \{pan}, and top with \{1/4 cup sugar}.
  Bake at \{350°F} for 30 minutes. Spread \{1/3 of frosting}, then \{rest of frosting}. Cut in \{servings}.
  """

fn plain(lines: [List<Span>]) -> List<Text> {
  lines.map(
    spans => spans
      .map(span => match span.written() {
        (none, text) => text
        (some(number), of) => "[{number} {of}]"
      })
      .join("")
  )
}

// Returns what `look` finds on a dish's sheet. That's for its last size and its first system,
// unless other positions are given.
fn on_sheet<T: Owned>(dish: Dish, size: Int? = none, system: Int = 0, look: fn(Sheet) -> T) -> T {
  scaled = samples.scaled(dish, size)
  look(Sheet(dish, scaled, scaled.versions[system]))
}

fn frosted_cake() -> Dish {
  frosting = samples.recipe("cup of sugar: 200 g", "150 g sugar")
  samples.dish([("cake.recipe", cake), ("frosting.recipe", frosting)])
}

test "her own size reads as she wrote it" {
  on_sheet(frosted_cake(), size: 0, system: 0, sheet => {
    expect plain(sheet.ingredient_list(1))
      == ["[1½ cups sugar]", "[3 eggs], beaten", "[all of the frosting]", "sugar, for dusting"]
    expect plain(sheet.steps(1)) == [
      "Beat [3 eggs] with [1¼ cups sugar]. Pour into two 9-inch round pans, and top with [¼ cup sugar].",
      "Bake at 350°F for 30 minutes. Spread [⅓ of the frosting], then [⅔ of the frosting]. Cut in 12.",
    ]
    expect plain(sheet.shopping_list()) == ["[2¼ cups sugar], plus extra", "[3 eggs]"]
    expect sheet.remarks().is_empty()
    expect sheet.rounding_note().starts_with("Amounts are rounded by at most 5% (sugar 8%).")
  })
}

test "a double batch doubles the amounts and the pans, but not the heat or the time" {
  on_sheet(frosted_cake(), size: 1, system: 1, sheet => {
    expect plain(sheet.steps(1)) == [
      "Beat [6 eggs] with [500 g sugar]. Pour into four 23 cm round pans, and top with [100 g sugar].",
      "Bake at 175°C (350°F) for 30 minutes. Spread [⅓ of the frosting], then [⅔ of the frosting]. Cut in 24.",
    ]
  })
}

test "a nudge is explained" {
  on_sheet(frosted_cake(), size: 2, system: 1, sheet => {
    expect sheet.remarks()[0]
      == "The batch is 6% smaller than this size calls for, to suit whole eggs."
  })
}

test "one egg is singular, and a third of a batch gets smaller pans" {
  on_sheet(frosted_cake(), size: 3, system: 0, sheet => {
    expect plain(sheet.steps(1))[0].starts_with("Beat [1 egg] with")
    expect plain(sheet.steps(1))[0].contains("two 5-inch round pans")
  })
}

// A sample whose last step is just its pans and its servings.
fn with_yield(settings: Str, ingredients: Str) -> Text {
  samples.recipe(settings, ingredients) + "\n" + `{pan}; {servings}`
}

// That step of each part, in the dish's last size.
fn yields(dish: Dish) -> List<Text> {
  on_sheet(dish, sheet => List.filled_by(dish.parts.size, at => plain(sheet.steps(at))[1]))
}

type Batches = Int where 1 <= it <= 5
type Servings = Int where 1 <= it <= 60

// The cake has truffles, and both have praline, which is made once for the two of them.
test "each recipe's steps have the pans and servings for as much of it as is made" (
  cakes: Batches,
  truffles: Batches,
  pralines: Batches,
  serves: Servings,
) {
  size = each("{12 * cakes} servings", "{cakes} pans of 9 in round")
  cake_settings = "serves: 12; pan: 9 in round; sizes: {size}"
  dish = samples.dish([
    ("a.recipe", with_yield(cake_settings, "{truffles} batch b; 1 batch c")),
    ("b.recipe", with_yield("serves: {serves}; pan: 10 pans of 8 in square", "{pralines} batch c")),
    ("c.recipe", with_yield("serves: 7; pan: 11 pans of 5 x 3 in", "1 kg sugar")),
  ])

  made = cakes * (1 + truffles * pralines)
  rounds = ["one", "two", "three", "four", "five"][cakes - 1]
  expect yields(dish) == [
    "{11 * made} pans (5 × 3-inch); {7 * made}",
    "{10 * cakes * truffles} pans (8-inch square); {serves * cakes * truffles}",
    "{rounds} 9-inch round {if cakes == 1 { "pan" } else { "pans" }}; {12 * cakes}",
  ]
}

// The pans and servings of a smaller recipe, and then of a pie for 10 that has 3 eggs.
fn pie_yields(size: Str, batches: Str, pan: Str) -> Text {
  settings = "serves: 10; pan: 9 in round; sizes: {size}"
  dish = samples.dish([
    ("a.recipe", with_yield(settings, "3 eggs; {batches} batch b")),
    ("b.recipe", with_yield("serves: 60; pan: {pan}", "10 kg flour")),
  ])
  yields(dish).join(" | ")
}

test pie_yields {
  // A quarter of a batch has half the width.
  "10 servings", "1/4", "8 in square"         => "one 4-inch square pan; 15 | one 9-inch round pan; 10"
  // A crust shares the pie's pans, but not its servings.
  "2 x 9 in round", "1/2", "2 x 9 in round"   => "two 9-inch round pans; 60 | two 9-inch round pans; 20"
  "8 in square", "1", "9 in round"            => "one 8-inch square pan; 60 | one 8-inch square pan; 10"
  // The eggs nudge 2.1 batches to 2.
  "21 servings", "1", "10 pans of 2 in round" => "20 pans (2-inch round); 120 | one 13-inch round pan; 20"
}

test "there's a tin and a serving for each shell that's made, however it's nudged" (
  more: Servings,
) {
  size = each("{20 + more} servings", "{20 + more} x 6 in")
  dish = samples.dish([
    ("a.recipe", with_yield("serves: 10; pan: 10 x 6 in; sizes: {size}", "3 eggs; 2 batches b")),
    ("b.recipe", with_yield("serves: 30; pan: 30 pans of 2 in round", "30 shells")),
  ])
  steps = on_sheet(dish, size: 1, sheet => plain(sheet.steps(0)))
  shells = steps[0].trim_prefix("Mix [").trim_suffix(" shells].")
  expect steps[1] == "{shells} pans (2-inch round); {shells}"
}

// A cake whose last size is half of it, and its glaze, in a kitchen where an egg is 50 g.
fn half_cake(system: Str, listed: Str, steps: Str, glaze: Str) -> Dish {
  text = samples.recipe("serves: 12; sizes: 6 servings", "{listed}; 1 batch glaze", steps)
  kitchen = "tolerance: 5%\nsystems: {system}\nbeaten egg: 50 g, 3 tbsp"
  samples.dish([("cake.recipe", text), ("glaze.recipe", glaze)], kitchen)
}

// The step and the list's line for half of a cake's eggs.
fn half_of_eggs(system: Str, line: Str, step: Str) -> Text {
  dish = half_cake(system, line, "{step}; \{glaze}", samples.recipe("", "2 cups milk"))
  on_sheet(dish, sheet => "{plain(sheet.steps(1))[0]} = {plain(sheet.ingredient_list(1))[0]}")
}

test "a beaten portion has the singular name, and its line says how many to crack" {
  expect half_of_eggs("metric", "3 eggs", `{eggs}`)
    == "[75 g beaten egg] = [75 g beaten egg] (takes 2 eggs)"
  expect half_of_eggs("cups", "1 egg", `{egg}`)
    == "[4½ tsp beaten egg] = [4½ tsp beaten egg] (takes 1 egg)"
}

test "a line has whole eggs, then the beaten amounts added up, then the note" {
  expect half_of_eggs("metric", "4 eggs, cold", `{1 egg} {2 eggs} {1 egg}`)
    == "[25 g beaten egg] [1 egg] [25 g beaten egg] = [1 egg] + [50 g beaten egg] (takes 2 eggs), cold"
}

test "a line takes enough for what it shows, even if that was rounded up" {
  // 3 eggs are 5.29 oz, and 5 are 8.82 oz.
  expect half_of_eggs("ounces", "6 eggs", `{5 eggs} {1 egg}`)
    == "[4⅜ oz beaten egg] [⅞ oz beaten egg] = [5¼ oz beaten egg] (takes 3 eggs)"
  expect half_of_eggs("ounces", "10 eggs", `{5 eggs} {5 eggs}`)
    == "[4½ oz beaten egg] [4½ oz beaten egg] = [9 oz beaten egg] (takes 6 eggs)"
}

// The metric shopping list for half of a cake and its glaze.
fn half_shopping(listed: Str, glaze_settings: Str, glaze: Str) -> Text {
  dish = half_cake("metric", listed, "", samples.recipe(glaze_settings, glaze))
  on_sheet(dish, sheet => plain(sheet.shopping_list()).join("; "))
}

test half_shopping {
  // The cake's leftover egg goes in the glaze.
  "3 eggs", "", "1 egg"                            => "[100 g beaten egg] (takes 2 eggs)"

  // Each recipe's amount goes by its own setting.
  "1 egg", "beaten egg: 80 g, 5 tbsp", "1 egg"     => "[65 g beaten egg] (takes 1 egg)"
  "1 egg", "beaten egg: 20 g, 4 tsp", "5 eggs"     => "[75 g beaten egg] (takes 3 eggs)"
  "1 egg", "beaten egg: no", "4 eggs"              => "[2 eggs] + [25 g beaten egg] (takes 3 eggs)"

  "1 egg", "", "100 g egg"                         => "[50 g egg]; [25 g beaten egg] (takes 1 egg)"
  "1 egg", "", "egg, to brush"                     => "[25 g beaten egg] (takes 1 egg), plus extra"
  "2 eggs", "beaten yolk: 18 g, 1 tbsp", "3 yolks" => "[27 g beaten yolk] (takes 2 yolks); [1 egg]"
}

test "the shopping list takes enough for an egg that another recipe cuts" {
  expect half_shopping("3 eggs", "beaten egg: no; can be cut: egg", "3/2 eggs")
    == "[¾ egg] + [75 g beaten egg] (takes 3 eggs)"
}

// Lines with no amount to scale. `item` is the shopping list's, for a cake that has rum and eggs.
table Unscaled | line: Str                           | item: Str                       | is_tallied: Bool {
  cocoa        | `{=1 heaping tbsp} cocoa`           | "1 heaping tbsp cocoa"          | true
  loud_cocoa   | `{ =1 Heaping tbsp}  COCOA, sifted` | "1 heaping tbsp cocoa"          | true
  more_cocoa   | `{=2 heaping tbsp} cocoa`           | "2 heaping tbsp cocoa"          | true
  ginger       | `ginger ({=1 inch}), grated`        | "ginger (1 inch)"               | true
  vanilla      | `vanilla, {=1} pod`                 | "vanilla"                       | false
  salt         | "a pinch of salt, to taste"         | "a pinch of salt"               | false
  marked_salt  | `{=a pinch} of salt`                | "a pinch of salt"               | true
  rum          | `{=dark} rum, to flame`             | "[2 cups dark rum], plus extra" | true
  egg_wash     | `{=large} egg, for brushing`        | "[4 large eggs], plus extra"    | true
  spare_eggs   | `{=large} eggs`                     | "[4 large eggs], plus extra"    | true
  spare_egg    | "large egg, if it's dry"            | "[4 large eggs], plus extra"    | false
}

type UnscaledLines = List<Unscaled> where it.size <= 6

// The cake is doubled. It uses the glaze by itself, and through its filling too.
test "the shopping list says how many lines with \{=...} each item stands for" (
  in_cake: UnscaledLines,
  in_filling: UnscaledLines,
  in_glaze: UnscaledLines,
  batches: Batches,
) {
  cake_lines = "1 cup dark rum; 2 large eggs; {batches} batches filling; 1 batch glaze"
  dish = samples.dish([
    (
      "cake.recipe",
      with_unscaled("serves: 8; sizes: 16 servings", cake_lines, in_cake)
        .replace("\n1 cup dark rum", "\n1 cup \{=dark} rum"),
    ),
    ("filling.recipe", with_unscaled("", "{batches} batches glaze", in_filling)),
    ("glaze.recipe", with_unscaled("", "1 cup sugar", in_glaze)),
  ])
  shown = on_sheet(dish, sheet => plain(sheet.shopping_list())).map(line => names.key(line))

  drawn = in_cake + in_filling + in_glaze
  for line in drawn {
    count = drawn.count(other => other.item == line.item and other.is_tallied)
    expected = if count > 1 { "{line.item} (×{count})" } else { Text(line.item) }
    expect shown.filter(item => item.starts_with(line.item)) == [expected]
  }

  expect shown.all(item => not item.contains("×") or drawn.any(line => item.starts_with(line.item)))
}

fn with_unscaled(settings: Str, scaled: Str, unscaled: [Unscaled]) -> Text {
  samples.recipe(settings, scaled + unscaled.map(each => "; {each.line}").join(""))
}

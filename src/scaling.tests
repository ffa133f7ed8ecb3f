import ./samples { recipe }
import ./wording
import ./measures

// Scales to the last size. Returns the batch and the first system's lists, or why it's withheld.
fn outcome(settings: Str, ingredients: Str, frosting: Str = "1 g salt") -> Text {
  dish = samples.dish([
    ("cake.recipe", recipe(settings, ingredients)),
    ("frosting.recipe", recipe("serves: 1", frosting)),
  ])
  sizes = dish.main().recipe.sizes
  scaled = scale(dish, sizes[sizes.size - 1]) catch e {
    return e.reasons.map(reason => wording.explain(reason, dish)).join("\n")
  }

  lists = scaled.versions[0].parts.map(
    list => list.map(each => measures.written(each.total())).join(", ")
  )
  "{scaled.plan.batch.written()}: {lists.join("; ")}"
}

test "scales by servings, and by the area of a pan" {
  expect outcome("serves: 4; sizes: 6 servings", "1 cup milk; 2 eggs") == "1½: 1½ cups, 3"
  expect outcome("pan: 8 in square; sizes: 8 x 16 in", "1 cup milk; 2 eggs") == "2: 2 cups, 4"
}

test "the whole batch follows the eggs, and so does the frosting" {
  expect outcome(
    "serves: 10; sizes: 7 servings; systems: metric",
    "300 g flour; 3 eggs; 2 batches frosting",
    "150 g butter",
  ) == "⅔: 200 g; 200 g, 2, "
}

test "eggs in the frosting nudge the cake" {
  expect outcome(
    "serves: 10; sizes: 7 servings; systems: metric",
    "300 g flour; 1 batch frosting",
    "3 egg whites",
  ) == "⅔: 2; 200 g, "
}

test "a size is withheld with every ingredient that's in the way" {
  expect outcome("serves: 6; sizes: 1 serving", "3 eggs; 3 cups milk; 1 tsp salt") == """
    eggs (cake.recipe:5): a step needs about 0.5, and no whole number is within 5% of that
    salt (cake.recipe:7): a step needs about 0.17 tsp, and no measure in cups is within 5% of that
    """
}

test "an ingredient's own tolerance, or leave to cut it, lets the size through" {
  settings = "serves: 6; sizes: 1 serving; tolerance for salt: 25%; can be cut: lemon"
  expect outcome(settings, "3 lemons; 1 tsp salt") == "⅙: ½, ⅛ tsp"
}

test "one system's failure withholds the size" {
  expect outcome("serves: 1; systems: cups", "1/4 tsp salt; 1/8 oz yeast") == "1: ¼ tsp, ⅛ oz"
  expect outcome("serves: 1", "1/4 tsp salt; 1/8 oz yeast").starts_with("yeast")
}

// The same for a dish for 12, whose eggs may be beaten.
fn with_beating(servings: Int, settings: Str, ingredients: Str) -> Text {
  outcome(
    "serves: 12; sizes: {servings} servings; beaten egg: 50 g, 3 tbsp; {settings}",
    ingredients,
    "1 egg",
  )
}

test with_beating {
  // Whole eggs come first, even if that takes a nudge.
  4, "systems: metric", "3 eggs"                                    => "⅓: 1"
  15, "systems: metric", "3 eggs"                                   => "1⅓: 4"

  // Beaten egg is measured as a weight is, by the cup weight that its setting implies.
  6, "systems: metric", "3 eggs"                                    => "½: 75 g"
  6, "systems: ounces", "3 eggs"                                    => "½: 2⅝ oz"
  4, "systems: cups", "1 egg"                                       => "⅓: 1 tbsp"
  4, "systems: cups; cup of egg: 100 g", "1 egg"                    => "⅓: 1 tbsp"

  // It has a weight's fallbacks too.
  4, "systems: metric; tolerance: 0%", "1 egg"                      => "⅓: 1 tbsp"
  4, "systems: ounces", "1 egg"                                     => "⅓: 1 tbsp"

  // The second try is only nudged for the bananas, and 2.08 eggs are still 2.
  15, "systems: metric", "3 bananas; 1 egg"                         => "1⅓: 4, 67 g"
  5, "systems: metric; beaten yolk: 24 g, 1 tbsp", "5 eggs; 1 yolk" => "5/12: 2, 10 g"
}

test "beaten egg falls back to grams on a page in cups" {
  settings = "serves: 10; sizes: 1 serving; tolerance: 0%; beaten egg: 50 g, 3 tbsp"
  expect outcome(settings, "1 egg") == "1/10: 5 g"
}

test "a size that fails both tries has the reasons of the second" {
  expect with_beating(2, "systems: cups", "3 eggs; 1/4 tsp salt")
    == "salt (cake.recipe:8): a step needs about 0.04 tsp, and no measure in cups is within 5% of that"
  expect with_beating(1, "systems: metric; beaten yolk: 18 g, 10 ml", "1 yolk; 12 eggs")
    == "yolks (cake.recipe:8): a step needs about 1.5 g, and no measure in metric is within 5% of that"
}

test "a cake's leave to beat its eggs doesn't reach its frosting" {
  expect with_beating(6, "systems: cups", "3 eggs; 1 batch frosting")
    == "eggs (frosting.recipe:4): a step needs about 0.5, and no whole number is within 5% of that"
}

test "eggs that a nudge would suit aren't blamed, even if they can't be measured when beaten" {
  // A nudge to one egg leaves ⅓ tsp of salt. Without it, the egg is 56¼ g.
  settings =
    "serves: 8; sizes: 3 servings; systems: ounces; tolerance for egg: 0%; beaten egg: 50 g, 47 ml"
  expect outcome("nudge: 12%; {settings}", "3 eggs; 1 tsp salt")
    == "salt (cake.recipe:10): a step needs about 0.33 tsp, and no measure in ounces is within 5% of that"
  expect outcome("nudge: 10%; {settings}", "3 eggs; 1 tsp salt")
    == "eggs (cake.recipe:9): a step needs about 1.98 oz, and no measure in ounces is within 0% of that"
}

// The outcome for a dish for 16, whose salt can be pinched.
fn with_pinching(servings: Int, settings: Str, ingredients: Str) -> Text {
  outcome(
    "serves: 16; sizes: {servings} servings; can be pinched: salt; {settings}",
    ingredients,
    "1/4 tsp salt",
  )
}

test with_pinching {
  4, "", "1/4 tsp salt"                                         => "¼: 1 pinch"
  20, "", "1/4 tsp salt"                                        => "1¼: ¼ tsp + 1 pinch"
  16, "tolerance: 0%; systems: cups", "1/4 cup + 1/16 tsp salt" => "1: ¼ cup + 1 pinch"

  // Any other measure comes first, even if a pinch would be exact, and even in her own size.
  20, "tolerance: 25%", "1/4 tsp salt"                          => "1¼: ¼ tsp"
  16, "tolerance: 25%", "5/16 tsp salt"                         => "1: ¼ tsp"
  4, "cup of salt: 256 g", "4 g salt"                           => "¼: 1 g"

  2, "cup of salt: 288 g", "3 g salt"                           => "⅛: 1 pinch"
}

test "a size is still withheld if a pinch is no help" {
  expect with_pinching(2, "", "1/4 tsp salt")
    == "salt (cake.recipe:7): a step needs about 0.03 tsp, and no measure in cups is within 5% of that"
}

test "a weight can't be pinched without her cup weight" {
  expect with_pinching(2, "systems: metric", "3 g salt")
    == "salt (cake.recipe:7): a step needs about 0.38 g, and no measure in metric is within 5% of that"
}

test "a cake's leave to pinch its salt doesn't reach its frosting" {
  expect with_pinching(4, "", "1/4 tsp salt; 1 batch frosting")
    == "salt (frosting.recipe:4): a step needs about 0.06 tsp, and no measure in cups is within 5% of that"
}

test "what's counted is never pinched, even if it's beaten" {
  settings = "serves: 16; sizes: 1 serving; beaten yolk: 6 g, 1 tsp; can be pinched: yolk"
  expect outcome(settings, "1 yolk")
    == "yolks (cake.recipe:7): a step needs about 0.06 tsp, and no measure in cups is within 5% of that"
}

// A nudge to one egg leaves ⅓ tsp of salt.
const three_of_eight =
  "serves: 8; sizes: 3 servings; systems: metric; nudge: 12%; tolerance for salt: 7%"

test "a pinch lets a size have the batch that suits its eggs best" {
  (eggs, unpinched) = each(
    ("tolerance for egg: 5%", "20/57: 1, ¼ tsp + ⅛ tsp"),
    ("tolerance for egg: 1%; beaten egg: 50 g, 3 tbsp", "⅜: 56 g, ¼ tsp + ⅛ tsp"),
  )
  settings = "{three_of_eight}; {eggs}"
  expect outcome(settings, "3 eggs; 1 tsp salt") == unpinched
  expect outcome("{settings}; can be pinched: salt", "3 eggs; 1 tsp salt")
    == "⅓: 1, ¼ tsp + 1 pinch"
}

// The pans of a crust, and of the pie that it lines, in one of the pie's other sizes.
fn crust_and_pie_pans(crust_pan: Str, batches: Str, pie_pan: Str, size: Str) -> List<Text> {
  dish = samples.dish([
    ("a.recipe", recipe("serves: 16; pan: {pie_pan}; sizes: {size}", "{batches} batch b")),
    ("b.recipe", recipe("pan: {crust_pan}", "10 kg flour")),
  ])
  scaled = samples.scaled(dish)
  dish.parts.filter_map(part => scaled.pan(dish, part)).map(pan => pan.written(:inches))
}

test "two batches of crust for two pies go in the pies' pan" {
  expect crust_and_pie_pans("9 in round", "2", "2 x 9 in round", "9 x 13 in")
    == ["one 9 × 13-inch pan", "one 9 × 13-inch pan"]
}

type Pans = Int where 1 <= it <= 4
type Servings = Int where 1 <= it <= 60

test "a crust that lines the pie's pans does so in every size" (
  crusts: Pans,
  pies: Pans,
  servings: Servings,
) {
  for size in ["{servings} servings", "9 x 13 in", "3 x 20 cm square"] {
    pans =
      crust_and_pie_pans("{crusts} x 9 in round", "{pies}/{crusts}", "{pies} x 9 in round", size)
    expect pans.size == 2 and pans[0] == pans[1]
  }
}

// Labels with the same `pan` are the same pan on the shelf.
table Label      | text: Str            | pan: Int {
  oblong         | "9 x 4 in"           | 0
  turned         | "4 x 9 in"           | 0
  square         | "6 in square"        | 1
  two_sides      | "6 x 6 in"           | 1
  round          | "6 in round"         | 2
  narrow         | "3 x 12 in"          | 3
  one_side_alike | "6 x 9 in"           | 4
  metric         | "15.24 cm square"    | 5
  same_figures   | "4 x 9 cm"           | 6
  halves         | "2 pans of 6 x 3 in" | 7
  turned_halves  | "2 x 3 x 6 in"       | 7
  one_half       | "3 x 6 in"           | 8
}

test "a crust gets the dish's pans just if its own are the same, however they're written" {
  (crust, pie) = (each(Label.all), each(Label.all))
  pans = crust_and_pie_pans(crust.text, "1", pie.text, "11 x 17 in")
  expect pans[1] == "one 11 × 17-inch pan"
  expect (pans[0] == pans[1]) == (crust.pan == pie.pan)
}

test "several batches of a crust line as many pans, whichever side comes first" (pies: Pans) {
  for (crust, pie) in [("13 x 9 in", "9 x 13 in"), ("20 cm square", "20 x 20 cm")] {
    expect crust_and_pie_pans(crust, "{pies}", "{pies} pans of {pie}", "10 in round")
      == ["one 10-inch round pan", "one 10-inch round pan"]
  }
}

test "a smaller recipe with another pan keeps to its own kind" {
  expect crust_and_pie_pans("8 in square", "1", "9 in round", "2 x 9 in round")
    == ["two 8-inch square pans", "two 9-inch round pans"]
}

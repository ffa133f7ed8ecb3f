// Measures portions such as "1 cup, 2 tbsp" at 5%, and writes them.
fn measured(text: Str, cup_grams: Int?, batch: Str, system: System) -> Text {
  amounts =
    text.split(',').map(part => (quantity.parse_start(part.trim()) else panic("it's an amount")).0)
  handling = Handling {
    tolerance: 500,
    grams_per_cup: cup_grams.map(grams => Ratio(grams)),
    can_be_cut: false,
  }

  factor = ratio.parse(batch) else panic("it's a number")
  portions = measure(
    amounts[0].kind,
    amounts.map(each => each.amount),
    handling,
    factor,
    system,
  ) catch e {
    return "needs {e.need()}"
  }

  portions.map(portion => measures.written([portion.measure()])).join(", ")
}

test measured {
  // Her own size is left as she wrote it.
  "227 g", none, "1", :metric       => "227 g"
  "2 cups + 1 tsp", 125, "1", :cups => "2 cups + 1 tsp"

  // Her cup weights turn cups into weights, and back.
  "2 cups", 125, "1", :metric       => "250 g"
  "2 cups", 125, "2", :ounces       => "1 lb + 1½ oz"
  "250 g", 125, "2/3", :cups        => "1⅓ cups"

  // Without one, a volume stays a volume, and a weight a weight.
  "1 cup", none, "1/2", :metric     => "120 ml"
  "1 cup", none, "1/2", :ounces     => "½ cup"
  "200 g", none, "1", :cups         => "7 oz"
  "5 g", none, "1", :cups           => "5 g"

  // Small amounts are spooned.
  "2 tsp", 192, "3/2", :metric      => "1 tbsp"
  "1 cup, 1 tsp", 85, "2", :metric  => "170 g, 2 tsp"

  "1/2 tsp", 288, "2/3", :metric    => "needs about 0.33 tsp"
  "3", none, "1/2", :cups           => "needs about 1.5"
  "3", none, "2/3", :cups           => "2"
  "1 kg", none, "10000000", :metric => "needs more than any kitchen can measure"
}

fn needed(scale: Scale, ticks: Int) -> Text { Unmeasurable { scale, exact: Ratio(ticks) }.need() }

test needed {
  :cups, 4           => "about 0.5 tsp"
  :pinched_cups, 4   => "about 0.25 tsp"
  :ounces, 4         => "about 0.5 oz"
  :grams, 4          => "about 4 g"
  :milliliters, 4    => "about 20 ml"
  :spoons, 4         => "about 0.5 tsp"
  :pinched_spoons, 4 => "about 0.25 tsp"
  :wholes, 4         => "about 4"
  :quarters, 4       => "about 1"
}

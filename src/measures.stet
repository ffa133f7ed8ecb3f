// The measures that real kitchens own, and how to write an amount with them.
import ./ratio { Ratio }

// A way to measure. An amount is a whole number of its ticks, which are the least that it can show.
// `grains` are the multiples of a tick that are worth trying as round numbers.
pub table Scale | grains: [Int] {
  cups          | [96, 128, 24, 8, 4, 2, 1]  // A tick is ⅛ tsp.
  ounces        | [8, 4, 2, 1]               // ⅛ oz
  grams         | [10, 5, 1]                 // 1 g
  milliliters   | [5, 2, 1]                  // 5 ml
  spoons        | [24, 8, 4, 2, 1]           // ⅛ tsp, for a kitchen with no cups
  wholes        | [1]                        // one egg
  quarters      | [4, 2, 1]                  // ¼ of a lemon
}

pub fn Scale.is_counted(self) -> Bool { self is :wholes | :quarters }

pub data Measure { scale: Scale, ticks: Size }

// One use of a tool measures `ticks` on its scale, and is written as top/bottom of `unit`.
table Tool      | ticks: Int | top: Int | bottom: Int | unit: Str | units: Str {
  quarter_cup   | 96         | 1        | 4           | " cup"    | " cups"
  third_cup     | 128        | 1        | 3           | " cup"    | " cups"
  tablespoon    | 24         | 1        | 1           | " tbsp"   | " tbsp"
  quarter_spoon | 2          | 1        | 4           | " tsp"    | " tsp"
  eighth_spoon  | 1          | 1        | 8           | " tsp"    | " tsp"
  pound         | 128        | 1        | 1           | " lb"     | " lb"
  eighth_ounce  | 1          | 1        | 8           | " oz"     | " oz"
  gram          | 1          | 1        | 1           | " g"      | " g"
  jug_mark      | 1          | 5        | 1           | " ml"     | " ml"
  whole         | 1          | 1        | 1           | ""        | ""
  quarter       | 1          | 1        | 4           | ""        | ""
}

data Term { tool: Tool, count: Size }

spec fn ticks_in(terms: [Term]) -> Int { terms.sum(term => term.count * term.tool.ticks) }

// Returns how many times to use each tool. Some of the counts may be 0.
fn Measure.terms(self) -> List<Term> {
  // Breaking an amount into cups and spoons, or pounds and ounces, doesn't change it.
  claim ticks_in(result) == @ticks

  match @scale {
    :cups => {
      by_quarters = cup_terms(:quarter_cup, @ticks)
      by_thirds = cup_terms(:third_cup, @ticks)
      if used(by_thirds) < used(by_quarters) { by_thirds } else { by_quarters }
    }
    :spoons => spoon_terms(@ticks)
    :ounces => [
      Term { tool: :pound, count: @ticks / Tool.pound.ticks },
      Term { tool: :eighth_ounce, count: @ticks % Tool.pound.ticks },
    ]
    :grams => [Term { tool: :gram, count: @ticks }]
    :milliliters => [Term { tool: :jug_mark, count: @ticks }]
    :wholes => [Term { tool: :whole, count: @ticks }]
    :quarters => [Term { tool: :quarter, count: @ticks }]
  }
}

fn cup_terms(cup: Tool, ticks: Size) -> List<Term> {
  claim ticks_in(result) == ticks

  var terms = spoon_terms(ticks % cup.ticks)
  terms.insert(0, Term { tool: cup, count: ticks / cup.ticks })
  terms
}

fn spoon_terms(ticks: Size) -> List<Term> {
  claim ticks_in(result) == ticks

  // "4 tsp" is easier than "1 tbsp + 1 tsp".
  tablespoon = Tool.tablespoon.ticks
  tablespoons = if tablespoon < ticks < 2 * tablespoon { 0 } else { ticks / tablespoon }
  rest = ticks - tablespoons * tablespoon
  [
    Term { tool: :tablespoon, count: tablespoons },
    Term { tool: :quarter_spoon, count: rest / 2 },
    Term { tool: :eighth_spoon, count: rest % 2 },
  ]
}

fn used(terms: [Term]) -> Int { terms.count(term => term.count > 0) }

fn Term.written(self) -> Text {
  number = Ratio(@count * @tool.top, @tool.bottom)
  "{number.written()}{if Ratio(1).is_below(number) { @tool.units } else { @tool.unit }}"
}

// Writes measures such as "1⅓ cups + 2 tbsp".
pub fn written(measures: [Measure]) -> Text {
  terms = measures.flat_map(measure => measure.terms())
  terms.filter(term => term.count > 0).map(term => term.written()).join(" + ")
}

// How awkward it is to measure, as the error in percent that a cook would accept to avoid that.
pub fn Measure.fuss(self) -> F64 {
  match @scale {
    :cups | :spoons => {
      part_spoon = if @ticks % 8 == 0 { 0.0 } else if @ticks % 4 == 0 { 1.5 } else { 3.0 }
      4.0 * F64(used(@terms()) - 1) + part_spoon
    }
    :grams => if @ticks % 10 == 0 { 0.0 } else if @ticks % 5 == 0 { 0.3 } else { 2.0 }
    :milliliters => if @ticks % 5 == 0 { 0.0 } else if @ticks % 2 == 0 { 0.5 } else { 2.0 }
    :ounces => if @ticks % 4 == 0 { 0.0 } else if @ticks % 2 == 0 { 1.0 } else { 2.5 }
    :quarters => if @ticks % 2 == 0 { 0.0 } else { 2.0 }
    :wholes => 0.0
  }
}

pub spec fn ticks_on(scale: Scale, measures: [Measure]) -> Int {
  measures.sum(measure => if measure.scale == scale { measure.ticks } else { 0 })
}

pub spec fn is_combined(measures: [Measure]) -> Bool {
  every scale: Scale { measures.count(measure => measure.scale == scale) <= 1 }
}

// Adds up measures, giving one for each scale that they use.
pub fn add_up(measures: [Measure]) -> List<Measure> {
  // **The portions add up.** Nothing is lost, added or rounded on the way to a list.
  claim every scale: Scale { ticks_on(scale, result) == ticks_on(scale, measures) }
  claim is_combined(result)

  var totals = List<Measure>()
  for measure in measures {
    if totals.find_where(total => total.scale == measure.scale) is some(at) {
      totals[at].ticks += measure.ticks
    } else {
      totals.push(measure)
    }
  }

  totals.sort_by(total => Int(total.scale))
  totals
}

// Returns the measures that count things, and then the others.
pub fn split_counted(measures: [Measure]) -> (List<Measure>, List<Measure>) {
  claim every scale: Scale {
    ticks_on(scale, result.0) + ticks_on(scale, result.1) == ticks_on(scale, measures)
  }

  var counted = List<Measure>(), others = List<Measure>()
  for measure in measures {
    if measure.scale.is_counted() { counted.push(measure) } else { others.push(measure) }
  }

  (counted, others)
}

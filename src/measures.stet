// The measures that real kitchens own, and how to write an amount with them.
import ./quantity { Unit }
import ./ratio { Ratio }

// A way to measure. An amount is a whole number of its ticks, which are the least that it can show.
// A tick is top/bottom of `unit`, or of one thing if it has none. `grains` are the multiples of a
// tick that are worth trying as round numbers: for cups, ¼ cup (96), ⅓ cup (128), a tablespoon
// (24), and a teaspoon and its halves. The pinched scales are only for amounts that have a pinch.
pub table Scale  | top: Int | bottom: Int | unit: Unit? | grains: [Int] {
  cups           | 1        | 8           | :teaspoon   | [96, 128, 24, 8, 4, 2, 1]
  pinched_cups   | 1        | 16          | :teaspoon   | [1]
  ounces         | 1        | 8           | :ounce      | [8, 4, 2, 1]
  grams          | 1        | 1           | :gram       | [10, 5, 1]
  milliliters    | 5        | 1           | :milliliter | [5, 2, 1]
  spoons         | 1        | 8           | :teaspoon   | [24, 8, 4, 2, 1]  // for a kitchen with no cups
  pinched_spoons | 1        | 16          | :teaspoon   | [1]
  wholes         | 1        | 1           | none        | [1]        // eggs
  quarters       | 1        | 4           | none        | [4, 2, 1]  // lemons
}

pub fn Scale.is_counted(self) -> Bool { self is :wholes | :quarters }

pub data Measure { scale: Scale, ticks: Size }

pub fn Measure.has_pinch(self) -> Bool {
  @scale is :pinched_cups | :pinched_spoons and @ticks % 2 == 1
}

// What's left when any pinch is set aside, on a scale that has none.
fn Measure.without_pinch(self) -> Measure {
  match @scale {
    :pinched_cups => Measure { scale: :cups, ticks: @ticks / 2 }
    :pinched_spoons => Measure { scale: :spoons, ticks: @ticks / 2 }
    else => self
  }
}

// One use of a tool measures `ticks` of its scale, and is written as top/bottom of `unit`. For cups
// and spoons a tick is ⅛ tsp, so a pinch is less than one, and is counted apart.
table Tool      | ticks: Int | top: Int | bottom: Int | unit: Str | units: Str {
  quarter_cup   | 96         | 1        | 4           | " cup"    | " cups"
  third_cup     | 128        | 1        | 3           | " cup"    | " cups"
  tablespoon    | 24         | 1        | 1           | " tbsp"   | " tbsp"
  quarter_spoon | 2          | 1        | 4           | " tsp"    | " tsp"
  eighth_spoon  | 1          | 1        | 8           | " tsp"    | " tsp"
  pinch         | 0          | 1        | 1           | " pinch"  | " pinches"
  pound         | 128        | 1        | 1           | " lb"     | " lb"
  eighth_ounce  | 1          | 1        | 8           | " oz"     | " oz"
  gram          | 1          | 1        | 1           | " g"      | " g"
  jug_mark      | 1          | 5        | 1           | " ml"     | " ml"
  whole         | 1          | 1        | 1           | ""        | ""
  quarter       | 1          | 1        | 4           | ""        | ""
}

data Term { tool: Tool, count: Size }

spec fn ticks_in(terms: [Term]) -> Int { terms.sum(term => term.count * term.tool.ticks) }

spec fn pinches_in(terms: [Term]) -> Int {
  terms.sum(term => if term.tool == :pinch { term.count } else { 0 })
}

// Returns how many times to use each tool. Some of the counts may be 0.
fn Measure.terms(self) -> List<Term> {
  // Breaking an amount into cups and spoons, or pounds and ounces, doesn't change it.
  claim if @scale is :pinched_cups | :pinched_spoons {
    2 * ticks_in(result) + pinches_in(result) == @ticks
  } else {
    ticks_in(result) == @ticks
  }

  // **Nothing is written with two pinches.**
  claim pinches_in(result) == Int(@has_pinch())

  var terms: List<Term> = match @scale {
    :cups | :pinched_cups => {
      by_quarters = cup_terms(:quarter_cup, @without_pinch().ticks)
      by_thirds = cup_terms(:third_cup, @without_pinch().ticks)
      if used(by_thirds) < used(by_quarters) { by_thirds } else { by_quarters }
    }
    :spoons | :pinched_spoons => spoon_terms(@without_pinch().ticks)
    :ounces => [
      Term { tool: :pound, count: @ticks / Tool.pound.ticks },
      Term { tool: :eighth_ounce, count: @ticks % Tool.pound.ticks },
    ]
    :grams => [Term { tool: :gram, count: @ticks }]
    :milliliters => [Term { tool: :jug_mark, count: @ticks }]
    :wholes => [Term { tool: :whole, count: @ticks }]
    :quarters => [Term { tool: :quarter, count: @ticks }]
  }

  if @has_pinch() { terms.push(Term { tool: :pinch, count: 1 }) }
  terms
}

fn cup_terms(cup: Tool, ticks: Size) -> List<Term> {
  claim ticks_in(result) == ticks and pinches_in(result) == 0

  var terms = spoon_terms(ticks % cup.ticks)
  terms.insert(0, Term { tool: cup, count: ticks / cup.ticks })
  terms
}

fn spoon_terms(ticks: Size) -> List<Term> {
  claim ticks_in(result) == ticks and pinches_in(result) == 0

  // "4 tsp" is easier than "1 tbsp + 1 tsp".
  tablespoon = Tool.tablespoon.ticks
  tablespoons = if tablespoon < ticks < 2 * tablespoon { 0 } else { ticks / tablespoon }
  rest = ticks - tablespoons * tablespoon
  [
    Term { tool: :tablespoon, count: tablespoons },
    Term { tool: :quarter_spoon, count: rest / 2 },
    Term { tool: :eighth_spoon, count: rest % 2 },
  ]
}

fn used(terms: [Term]) -> Int { terms.count(term => term.count > 0) }

fn Term.written(self) -> Text {
  number = Ratio(@count * @tool.top, @tool.bottom)
  "{number.written()}{if Ratio(1).is_below(number) { @tool.units } else { @tool.unit }}"
}

// Writes measures such as "1⅓ cups + 2 tbsp".
pub fn written(measures: [Measure]) -> Text {
  terms = measures.flat_map(measure => measure.terms())
  terms.filter(term => term.count > 0).map(term => term.written()).join(" + ")
}

// How awkward it is to measure, as the error in percent that a cook would accept to avoid that.
pub fn Measure.fuss(self) -> F64 {
  match @scale {
    :cups | :spoons => {
      part_spoon = if @ticks % 8 == 0 { 0.0 } else if @ticks % 4 == 0 { 1.5 } else { 3.0 }
      4.0 * F64(used(@terms()) - 1) + part_spoon
    }
    :grams => if @ticks % 10 == 0 { 0.0 } else if @ticks % 5 == 0 { 0.3 } else { 2.0 }
    :milliliters => if @ticks % 5 == 0 { 0.0 } else if @ticks % 2 == 0 { 0.5 } else { 2.0 }
    :ounces => if @ticks % 4 == 0 { 0.0 } else if @ticks % 2 == 0 { 1.0 } else { 2.5 }
    :quarters => if @ticks % 2 == 0 { 0.0 } else { 2.0 }
    :wholes => 0.0
    // If no spoon will do, just one amount is within tolerance.
    :pinched_cups | :pinched_spoons => 0.0
  }
}

// Spoons and pinches make one total, so claims count both on the scale that has the smaller tick.
spec fn total_scale(scale: Scale) -> Scale {
  match scale {
    :cups => :pinched_cups
    :spoons => :pinched_spoons
    else => scale
  }
}

// What it adds to the total on a scale. ⅛ tsp is two pinches.
pub spec fn Measure.ticks_on(self, scale: Scale) -> Int {
  if total_scale(@scale) != scale { return 0 }
  if @scale is :cups | :spoons { 2 * @ticks } else { @ticks }
}

pub spec fn ticks_on(scale: Scale, measures: [Measure]) -> Int {
  measures.sum(measure => measure.ticks_on(scale))
}

pub spec fn is_combined(measures: [Measure]) -> Bool {
  every scale: Scale {
    measures.count(measure => total_scale(measure.scale) == scale) <= 1
  }
}

// Adds up measures, giving one for each way of measuring. Two pinches make ⅛ tsp.
pub fn add_up(measures: [Measure]) -> List<Measure> {
  // **The portions add up.** Nothing is lost, added or rounded on the way to a list.
  claim every scale: Scale { ticks_on(scale, result) == ticks_on(scale, measures) }
  claim is_combined(result)

  var totals = List<Measure>()
  for nth, measure in measures {
    invariant every scale: Scale { ticks_on(scale, totals) == ticks_on(scale, measures[..nth]) }
    invariant is_combined(totals)

    scale = measure.without_pinch().scale
    if totals.find_where(total => total.without_pinch().scale == scale) is some(at) {
      totals[at] = totals[at].plus(measure)
    } else {
      totals.push(measure)
    }
  }

  totals.sort_by(total => Int(total.scale))
  totals
}

// Adds two measures whose scales only differ in having a pinch, if at all.
fn Measure.plus(self, other: Measure) -> Measure {
  var sum = @without_pinch()
  sum.ticks += other.without_pinch().ticks
  match (@has_pinch(), other.has_pinch()) {
    (false, false) => sum
    (true, true) => Measure { ..sum, ticks: sum.ticks + 1 }
    (true, false) => Measure { ..self, ticks: 2 * sum.ticks + 1 }
    (false, true) => Measure { ..other, ticks: 2 * sum.ticks + 1 }
  }
}

// Returns the measures that count things, and then the others.
pub fn split_counted(measures: [Measure]) -> (List<Measure>, List<Measure>) {
  claim every scale: Scale {
    ticks_on(scale, result.0) + ticks_on(scale, result.1) == ticks_on(scale, measures)
  }

  var counted = List<Measure>(), others = List<Measure>()
  for measure in measures {
    if measure.scale.is_counted() { counted.push(measure) } else { others.push(measure) }
  }

  (counted, others)
}

// Reads a .recipe file: its settings, then "ingredients:", then "steps:".
part proofs/recipes

import ./exact
import ./heaps
import ./ingredients { Index, Ingredient }
import ./marks { Mark, Use }
import ./mistakes { Line, Mistake, Problem }
import ./ratio { Ratio }
import ./rounding { Percent }
import ./settings { Settings, System }
import ./sizes { BatchSize, Pan }
import ./temperatures { Temperature }
import ./unmarked

// A piece of a step. A portion is the `nth` use of the ingredient at that position in the list.
pub type Piece =
  | words(Text)
  | temperature(Temperature)
  | pan
  | servings
  | portion(ingredient: Int, nth: Int)

pub type Recipe {
  pub readonly title: Text,
  pub readonly serves: Ratio?,
  pub readonly pan: Pan?,
  pub readonly sizes: List<BatchSize>,  // The first is the one that it's written for.
  pub readonly tolerance: Percent,
  pub readonly nudge: Percent,
  pub readonly systems: List<System>,
  pub readonly ingredients: List<Ingredient>,
  pub readonly portions: List<List<Ratio>>,  // For each ingredient, how much each use takes.
  pub readonly steps: List<List<Piece>>,
}
  claim @portions.size == @ingredients.size
  // **An ingredient's portions add up** to the amount that she listed.
  claim every at, ingredient in @ingredients { make_up(@portions[at], ingredient) }
  // The steps use each portion once, and nothing else.
  claim every at: Int, nth: Int {
    times_used(at, nth, @steps) == Int(has_item(@portions, at, nth))
  }
  // **No brace is left** in a step's own words.
  claim every step in @steps { has_no_brace(step) }

spec fn has_no_brace(step: [Piece]) -> Bool {
  every piece in step {
    if piece is :words(words) { not marks.has_brace(words) }
  }
}

spec fn make_up(portions: [Ratio], ingredient: Ingredient) -> Bool {
  listed = ingredient.amount else return portions.is_empty()
  exact.sum(ratio.values(portions)) == listed.amount.value()
}

pub spec fn times_used(at: Int, nth: Int, steps: [List<Piece>]) -> Int {
  steps.sum(step => times_in(at, nth, step))
}

pub spec fn times_in(at: Int, nth: Int, step: [Piece]) -> Int {
  step.count(piece => piece is :portion(i, n) and i == at and n == nth)
}

pub spec fn has_item<T: Exact>(lists: [List<T>], at: Int, nth: Int) -> Bool {
  0 <= at < lists.size and 0 <= nth < lists[at].size
}

data Header {
  title: Text = "",
  serves: Ratio? = none,
  pan: Pan? = none,
  sizes: List<BatchSize> = [],
  settings: Settings = Settings {},
}

pub fn parse(text: Str, kitchen: Settings) -> Recipe {
  lines = mistakes.lines(text)
  list_at = find_heading(lines, "ingredients:")
  steps_at = list_at + find_heading(lines[list_at..], "steps:")
  header = parse_header(lines[..list_at])
  own = header.settings
  tolerance = own.tolerance
    else kitchen.tolerance
    else fail mistake(
      `say how far amounts may be rounded, as in "tolerance: 5%", here or in kitchen.txt`
    )

  list = lines[list_at + 1..steps_at].map(line => mistakes.on_line(line.number, () => {
    ingredients.parse(
      line.number,
      line.text,
      name => settings.handling(name, own, kitchen, tolerance),
    )
  }))

  if list.is_empty() { fail mistake("it has no ingredients") }
  refuse_idle_settings(own, list)

  (steps, uses) = parse_steps(lines[steps_at + 1..], header, list)
  if steps.is_empty() { fail mistake("it has no steps") }

  var portions = List<List<Ratio>>()
  for at, ingredient in list {
    invariant portions.size == at
    invariant every i in 0..at {
      make_up(portions[i], list[i]) and portions[i].size == uses[i].size
    }

    portions.push(match ingredient.amount {
      some(amount) => mistakes.on_line(ingredient.line, () => ingredient.portions(amount, uses[at]))
      none => if uses[at].is_empty() {
        []
      } else {
        panic("the index only finds what has an amount")
      }
    })
  }

  Recipe {
    title: header.title,
    serves: header.serves,
    pan: header.pan,
    sizes: all_sizes(header),
    tolerance,
    nudge: own.nudge else kitchen.nudge else settings.default_nudge,
    systems: own.systems else kitchen.systems else [:cups, :metric, :ounces],
    ingredients: list,
    portions,
    steps,
  }
}

// Fails if one of a recipe's own settings would be ignored, since it doesn't suit the list.
fn refuse_idle_settings(own: Settings, list: [Ingredient]) {
  listed = Set.of(list.flat_map(ingredient => ingredient.name.keys()))
  if own.mentioned().first_where(key => not listed.has(key)) is some(key) {
    fail mistake("a setting names \"{key}\", which isn't an ingredient's whole name")
  }

  for ingredient in list {
    has_tolerance = ingredient.name.keys().any(key => own.tolerances.has(key))
    if has_tolerance and ingredient.amount?.kind == :batch {
      fail Mistake {
        line: ingredient.line,
        message: "the {ingredient.name.one} is rounded by its own recipe, so give its tolerance there",
      }
    }
  }
}

fn mistake(message: Str) -> Mistake { Mistake { line: none, message } }

fn find_heading(lines: [Line], heading: Str) -> Int {
  lines.find_where(line => line.text.equals_no_case_ascii(heading))
    else fail mistake(`it needs a line "ingredients:", and then a line "steps:"`)
}

const pan_examples = `"9 in round", "20 cm square", "9 x 13 in" or "2 x 9 in round". Leave out a pan's depth, and give a square's side once. Write several pans as "12 pans of 2 in round" or "6 pans of 5 x 3 in"`

fn parse_header(lines: [Line]) -> Header {
  var header = Header {}, seen = Set<Text>()
  for line in lines {
    mistakes.on_line(line.number, () => {
      (key, value) = settings.split_line(line.text, edit seen)
      match key {
        "title" => header.title = value
        "serves" => header.serves = sizes.parse_count(value)
          else fail Problem { message: "expected a whole number of servings" }
        "pan" => header.pan = sizes.parse_pan(value)
          else fail Problem { message: "expected a pan, such as {pan_examples}" }
        "sizes" => for size in value.split(',') {
          header.sizes.push(sizes.parse(size.trim()) else fail Problem {
            message: "\"{size.trim()}\" isn't a size, such as \"6 servings\", {pan_examples}",
          })
        }
        else => header.settings.set(key, value)
      }
    })
  }

  if header.title.is_empty() { fail mistake("it has no title") }
  if header.serves is none and header.sizes.any(size => size is :servings(_)) {
    fail mistake(`to scale by servings, say how many it makes, as in "serves: 12"`)
  }

  if header.pan is none and header.sizes.any(size => size is :pan(_)) {
    fail mistake(`to scale by pan, say which pan it's for, as in "pan: 9 in round"`)
  }

  header
}

fn all_sizes(header: Header) -> List<BatchSize> {
  var all = List<BatchSize>()
  if header.pan is some(pan) {
    all.push(:pan(pan))
  } else if header.serves is some(count) {
    all.push(:servings(count))
  }

  for size in header.sizes { all.push_unique(size) }
  all
}

// Returns the steps, and for each ingredient, the uses that they make of it.
fn parse_steps(
  lines: [Line],
  header: Header,
  list: [Ingredient],
) -> (List<List<Piece>>, List<List<Use>>) {
  claim if succeeds { result.1.size == list.size }
  claim if succeeds {
    every step in result.0 { has_no_brace(step) }
  }

  claim if succeeds {
    every at: Int, nth: Int {
      times_used(at, nth, result.0) == Int(has_item(result.1, at, nth))
    }
  }

  index = Index(list)
  var steps = List<List<Piece>>(), uses = List.filled(list.size, List<Use>())
  for line in lines {
    steps.push(
      mistakes.on_line(line.number, () => parse_step(line.text, header, list, index, edit uses))
    )
  }

  (steps, uses)
}

fn parse_step(
  text: Str,
  header: Header,
  list: [Ingredient],
  index: Index,
  edit uses: List<List<Use>>,
) -> List<Piece> {
  claim uses.size == old uses.size
  claim if succeeds { has_no_brace(result) }
  claim if succeeds {
    every at: Int, nth: Int {
      Int(has_item(old uses, at, nth)) + times_in(at, nth, result) == Int(has_item(uses, at, nth))
    }
  }

  step = marks.parse(text)
  heaps.refuse(text, kind => kind != :batch)  // "In 2 generous batches" isn't an amount.
  var pieces = List<Piece>()
  for mark in step { pieces.push(to_piece(mark, header, list, index, edit uses)) }

  unmarked.refuse(step, list, index)
  pieces
}

fn to_piece(
  mark: Mark,
  header: Header,
  list: [Ingredient],
  index: Index,
  edit uses: List<List<Use>>,
) -> Piece {
  // Her own words, times included, are kept as they are, and so is a temperature.
  claim if succeeds and mark is :words(words) | :fixed(words) { result == :words(words) }
  claim if succeeds and mark is :temperature(heat) { result == :temperature(heat) }

  match mark {
    :words(words) | :fixed(words) => :words(words)
    :temperature(heat) => :temperature(heat)
    :pan => {
      if header.pan is none { fail Problem { message: `{pan} needs the setting "pan"` } }
      :pan
    }
    :servings => {
      if header.serves is none {
        fail Problem { message: `{servings} needs the setting "serves"` }
      }

      :servings
    }
    :ingredient(name, use) => {
      at = find_ingredient(name, list, index)
      uses[at].push(use)
      :portion(at, uses[at].size - 1)
    }
  }
}

fn find_ingredient(name: Str, list: [Ingredient], index: Index) -> Int {
  match index.find(name) {
    [at] => at
    [first, second, ..] => fail Problem {
      message: "\"{name}\" could be {list[first].name.many} or {list[second].name.many}",
    }
    else => fail Problem {
      message: "\"{name}\" isn't listed with an amount. Whatever isn't scaled needs no braces",
    }
  }
}

// How many batches of the recipe as it's written fill a size, which is one of its own.
pub fn Recipe.batches_for(self, size: BatchSize) -> Ratio {
  match size {
    :servings(count) => count.over(@serves else panic("a size in servings needs `serves`"))
    :pan(pan) => pan.area().over((@pan else panic("a size by pan needs `pan`")).area())
  }
}

// A recipe's ingredient list, and how its steps share each ingredient out.
import ./exact
import ./heaps
import ./marks { Mark, Use }
import ./measures { Scale }
import ./mistakes { Mistake, Problem }
import ./names { Name }
import ./quantity { Quantity }
import ./ratio { Ratio }
import ./settings { Handling }

// One with no amount, such as "salt, to taste", is the same in every size. It `is_fixed` if its
// name says how much, as in "{=1 heaping tbsp} cocoa".
pub data Ingredient {
  line: Int,
  name: Name,
  note: Text,
  amount: Quantity?,
  is_fixed: Bool,
  handling: Handling,
}

pub fn Ingredient.is_counted(self) -> Bool { @amount is some(amount) and amount.kind == :count }

pub fn Ingredient.stays_whole(self) -> Bool { @is_counted() and not @handling.can_be_cut }

pub fn Ingredient.can_be_beaten(self) -> Bool { @is_counted() and @handling.beaten is not none }

// Whether a portion of it on this scale is a beaten one.
pub fn Ingredient.is_beaten_on(self, scale: Scale) -> Bool {
  @is_counted() and not scale.is_counted()
}

// Ingredients with the same key are one item on the shopping list. Things that are counted stay
// apart from the same thing by weight.
pub data ItemKey { name: Text, is_counted: Bool }

pub fn ItemKey.new(name: Name, is_counted: Bool) -> ItemKey {
  ItemKey { name: names.key(name.one), is_counted }
}

pub fn Ingredient.key(self) -> ItemKey { ItemKey(@name, @is_counted()) }

// Reads a line such as "3 eggs, beaten". If it has several faults, the first refusal is reported.
pub fn parse(line: Int, text: Str, handling_for: fn(Name) -> Handling) -> Ingredient {
  start = quantity.parse_start(text)
  amount = start?.0
  rest = if start is some((_, after)) { after.trim_prefix("of ") } else { text }
  (name_marks, note_marks) = marks.cut_at_comma(marks.parse(rest))

  heaps.refuse(text, _ => true)
  if start is some((found, after)) { refuse_unclear_amount(found, after) }
  marks.refuse_first_comma_in_braces(rest)
  refuse_unscaled(name_marks)
  refuse_unscaled(note_marks)

  name = name_for(amount, plain_text(name_marks))
  ingredient = Ingredient {
    line,
    name,
    note: plain_text(note_marks),
    amount,
    is_fixed: amount is none and name_marks.any(mark => mark is :fixed(_)),
    handling: handling_for(name),
  }

  ingredient.refuse_unclear_parts()
  ingredient
}

// Her words, without their braces.
fn plain_text(line_marks: [Mark]) -> Text {
  var plain = ""
  for mark in line_marks {
    if mark is :words(words) | :fixed(words) { plain.add(words) }
  }

  plain.trim()
}

fn name_for(amount: Quantity?, written: Str) -> Name {
  if written.is_empty() { fail Problem { message: "the ingredient has no name" } }
  if amount is some(found) and found.kind == :count {
    names.counted(written, Ratio(1).is_below(found.amount))
  } else {
    names.unchanging(written)
  }
}

// Fails if the quantity that starts a line, and is followed by `after`, isn't its whole amount.
fn refuse_unclear_amount(found: Quantity, after: Str) {
  if found.amount.is_zero() { fail Problem { message: "an amount can't be 0" } }
  if found.kind == :count and quantity.after_one_letter_unit(after) is not none {
    fail Problem { message: "write the unit as cup, tbsp or tsp" }
  }

  if quantity.goes_on_in_words(after) {
    fail Problem {
      message: `its amount goes on in words, which wouldn't be scaled. Write it all in figures, as in "1 1/2 cups" or "12 eggs"`,
    }
  }

  if quantity.is_description(found, after) {
    fail Problem {
      message: `it starts with a size, a temperature or a time, which can't be scaled. Start with the amount, and mark the rest, as in "1 {=9-inch} pie crust" or "2 {=cm} ginger"`,
    }
  }
}

// A second number, as in "1 cup butter (2 sticks)", would be wrong in every other size.
fn refuse_unscaled(line_marks: [Mark]) {
  for mark in line_marks {
    match mark {
      :words(words) => if quantity.find(words, _ => true) is some(found) {
        fail Problem {
          message: "\"{found}\" wouldn't be scaled. Leave it out, or write \{={found}} if it's the same in every size",
        }
      }
      :fixed(_) => {}
      else => fail Problem { message: "only steps can have marks, apart from \{=...}" }
    }
  }
}

// Fails if her settings give two ways to use part of a counted thing, or if she lists part of one
// that can't be cut.
fn Ingredient.refuse_unclear_parts(self) {
  if @can_be_beaten() and @handling.can_be_cut {
    fail Problem {
      message: "the {@name.many} can't be both beaten and cut. Take them out of \"can be cut\", or give this recipe the setting \"beaten {@name.one}: no\"",
    }
  }

  if @stays_whole() and @amount is some(listed) and not listed.amount.is_whole() {
    fail Problem { message: "to use part of one, add the setting \"can be cut: {@name.one}\"" }
  }
}

// Finds ingredients by their names, or by the last words of them: "flour" for "bread flour".
pub type Index { exact: Map<Text, Int>, endings: Map<Text, List<Int>>, most_pieces: Int = 0 }

pub fn Index.new(ingredients: [Ingredient]) -> Index {
  var index = Index { exact: Map(), endings: Map() }
  for at, ingredient in ingredients {
    if ingredient.amount is none { continue }
    for key in ingredient.name.keys() {
      if index.exact.get_or_insert(key, at) != at {
        fail Mistake {
          line: ingredient.line,
          message: "{key} is listed twice. List the total once, and use portions of it in the steps",
        }
      }

      index.most_pieces = max(index.most_pieces, names.piece_count(key))
      var rest = key[..]
      while rest.cut(' ') is (_, some(ending)) {
        index.endings.get_or_insert(ending, []).push_unique(at)
        rest = ending
      }
    }
  }

  index
}

// Returns the positions of the ingredients with amounts that a name could mean.
pub fn Index.find(self, name: Str) -> List<Int> {
  key = names.key(name)
  if @exact.get(key) is some(at) { [at] } else { @endings.get(key) else [] }
}

// The same, for every name that a text starts with.
pub fn Index.find_at_start(self, text: Str) -> List<Int> {
  var found = List<Int>(), rest = text
  for _ in 0..@most_pieces {
    rest = names.after_piece(rest) else break
    found.extend(@find(text[..text.size - rest.size]))
  }

  found
}

// Whether a portion is what a step's mark asks for. "The rest" is whatever makes up the sum.
spec fn Ingredient.is_as_marked(self, portion: Ratio, listed: Quantity, use: Use) -> Bool {
  match use {
    :all => portion.value() == listed.amount.value()
    :rest => true
    :share(share) => portion.value() == listed.amount.value().times(share.value())
    :quantity(used) => portion.value()
      == quantity.converted(used.amount.value(), used.kind, listed.kind, @handling.grams_per_cup)
  }
}

// Returns how much each use takes, in the same kind as the list.
pub fn Ingredient.portions(self, listed: Quantity, uses: [Use]) -> List<Ratio> {
  claim if succeeds { exact.sum(ratio.values(result)) == listed.amount.value() }
  claim if succeeds {
    result.size == uses.size and every nth, use in uses { @is_as_marked(result[nth], listed, use) }
  }

  name = @name.many
  if uses.is_empty() { fail Problem { message: "no step uses the {name}" } }
  if uses.count(use => use is :rest) > 1 {
    fail Problem { message: "more than one step uses the rest of the {name}" }
  }

  var portions = List<Ratio>()
  for nth, use in uses {
    invariant portions.size == nth
    invariant every i in 0..nth { @is_as_marked(portions[i], listed, uses[i]) }
    invariant every i in 0..nth {
      if uses[i] is :rest { portions[i].value() == exact.fraction(0, 1) }
    }

    portions.push(match use {
      :all => listed.amount
      :rest => Ratio(0)  // This is filled in below.
      :share(share) => listed.amount.times(share)
      :quantity(used) => used.as_kind(listed.kind, @handling.grams_per_cup)
        else fail Problem { message: kind_problem(name, listed, used) }
    })
  }

  used = ratio.total(portions)
  share = used.over(listed.amount).written()
  left = listed.amount.minus(used)
    else fail Problem { message: "the steps use {share} times the {name} that's listed" }

  proof exact.plus_nothing(used.top.value(), used.bottom.value(), left.value())
  if uses.find_where(use => use is :rest) is some(at) {
    if left.is_zero() {
      fail Problem { message: "none of the {name} is left for \"the rest\"" }
    }

    proof exact.sum_with_gap_filled(ratio.values(portions), at, left.value())
    spec filled = ratio.values(portions).with_item_at(at, left.value())
    portions[at] = left
    prove ratio.values(portions) == filled
  } else if not left.is_zero() {
    fail Problem { message: "the steps use only {share} of the {name}" }
  }

  portions
}

fn kind_problem(name: Str, listed: Quantity, used: Quantity) -> Text {
  kinds = "the list gives the {name} by {listed.kind.name}, but a step gives it by {used.kind.name}"
  if (listed.kind, used.kind) is not (:volume, :weight) | (:weight, :volume) { return kinds }
  "{kinds}. Add a setting such as \"cup of {name}: 125 g\""
}

// Reads the marks in braces that the cook puts in her sentences.
import ./mistakes { Problem }
import ./quantity { Quantity }
import ./ratio { Ratio }
import ./temperatures { Temperature }

// How much of an ingredient a step uses. `rest` is whatever no other mark uses.
pub type Use = all | rest | share(Ratio) | quantity(Quantity)

pub type Mark =
  | words(Text)  // outside any braces
  | fixed(Text)  // {=2 tbsp}, which is the same in every size
  | temperature(Temperature)
  | pan
  | servings
  | ingredient(name: Text, use: Use)

const unclosed = `a { has no } after it`

pub spec fn has_brace(words: Str) -> Bool { words.has('{') or words.has('}') }

pub fn parse(text: Str) -> List<Mark> {
  // No brace is left in the words that a page copies.
  claim if succeeds {
    every mark in result {
      if mark is :words(words) | :fixed(words) { not has_brace(words) }
    }
  }

  var marks = List<Mark>(), rest = text
  loop {
    (words, after_open) = rest.cut('{')
    if words.has('}') { fail Problem { message: "a } has no \{ before it" } }
    if not words.is_empty() { marks.push(:words(words)) }

    (inside, after_close) = (after_open else return marks).cut('}')
    if inside.cut('{') is (start, some(_)) {
      fail Problem { message: "\"\{{start.trim_end()}\" isn't closed before the next \{" }
    }

    rest = after_close else fail Problem { message: unclosed }
    marks.push(parse_mark(inside.trim()))
  }
}

// Returns the marks before the first comma that's outside braces, and those after it.
pub fn cut_at_comma(take marks: List<Mark>) -> (List<Mark>, List<Mark>) {
  var before = List<Mark>(), after = List<Mark>()
  for mark in take marks {
    if not after.is_empty() {
      after.push(mark)
    } else if mark is :words(words) and words.cut(',') is (head, some(tail)) {
      before.push(:words(head))
      after.push(:words(tail))
    } else {
      before.push(mark)
    }
  }

  (before, after)
}

// An ingredient's name ends at its line's first comma, so one inside braces leaves them open.
pub fn refuse_first_comma_in_braces(text: Str) {
  name = text.cut(',').0
  if name.count("\{") > name.count("}") { fail Problem { message: unclosed } }
}

fn parse_mark(text: Str) -> Mark {
  if text.strip_prefix("=") is some(fixed) { return :fixed(fixed.trim()) }
  if temperatures.parse(text) is some(heat) { return :temperature(heat) }
  if text == "pan" or text == "pans" { return :pan }
  if text == "servings" { return :servings }
  if text.strip_prefix("rest of ") is some(name) { return :ingredient(bare(name), :rest) }
  if text.strip_prefix("half ") is some(name) and means_all_of_it(name) {
    return :ingredient(bare(name), :share(Ratio(1, 2)))
  }

  (amount, name) = quantity.parse_start(text) else return :ingredient(bare(text), :all)
  if amount.amount.is_zero() { fail Problem { message: "\{{text}} uses nothing" } }

  // {1/3 of the eggs} is a share of them, but {2 of the eggs} counts them.
  is_share = amount.kind == :count and means_all_of_it(name) and amount.amount.is_below(Ratio(1))
  :ingredient(bare(name), if is_share { :share(amount.amount) } else { :quantity(amount) })
}

// "Of the apples" and "the apples" are all that she listed, where "apple" is one of them.
fn means_all_of_it(name: Str) -> Bool { name.starts_with("of ") or name.starts_with("the ") }

fn bare(name: Str) -> Str { name.trim_prefix("of ").trim_prefix("the ").trim() }

// Refuses amounts such as "1 heaping tbsp", since nobody can say how much they are.
import unicode
import ./mistakes { Problem }
import ./prose { NumberScan }
import ./quantity { Kind }
import ./ratio

const heap_words = "heaping heaped scant level rounded generous packed"
const adverbs = "firmly lightly loosely tightly"

// Fails if such an amount is anywhere in a line, unless its number is inside {=...}. This reads the
// line as it's written, so that a mark or a comma in the middle of one can't hide it.
pub fn refuse(line: Str, is_amount: fn(Kind) -> Bool) {
  var is_fixed = false, scan = NumberScan()
  for (at, c) in unicode.char_indices(line) {
    if c is '{' | '}' {
      is_fixed = c == '{' and line[at + 1..].trim_start().starts_with("=")
    }

    if scan.step(c)
        and not is_fixed
        and after_number(line[at..]) is some(after)
        and parse_heaped_unit(after) is some((kind, rest))
        and is_amount(kind) {
      found = line[at..line.size - rest.size].trim().trim_suffix(".")
      fail Problem {
        message: "\"{found}\" can't be scaled, since nobody can say how much it is. List a plain amount, as in \"1 tbsp cocoa, heaping\", and write \{cocoa} in a step. If it's the same in every size, mark it, as in \{=1 heaping tbsp}",
      }
    }
  }
}

// Returns what follows the number that starts a text. {servings} is a number on the page.
fn after_number(text: Str) -> Str? {
  if text.strip_prefix("\{") is some(mark) { return mark.trim_start().strip_prefix("servings") }
  (try ratio.parse_start(text)).1
}

// Reads a text that starts like "firmly packed cups". Returns the unit's kind and what follows.
fn parse_heaped_unit(text: Str) -> (Kind, Str)? {
  var rest = try after_heap_word(text)
  while after_heap_word(rest.trim_prefix(",")) is some(after) { rest = after }

  rest = skip_gap(rest)
  if quantity.parse_unit(rest) is some((unit, after)) { return (unit.kind, after) }
  (:volume, try quantity.after_one_letter_unit(rest))
}

fn after_heap_word(text: Str) -> Str? {
  after_one_of(after_one_of(text, adverbs) else text, heap_words)
}

// Returns what follows a text's first word, if that's one of `words`.
fn after_one_of(text: Str, words: Str) -> Str? {
  (word, rest) = prose.split_letters(skip_gap(text))
  if words.words().has(word.lower_ascii()) { rest } else { none }
}

fn skip_gap(text: Str) -> Str {
  unicode.split_prefix_where(text, c => c.is_space() or c is '-' | '(' | ')' | '{' | '=' | '}').1
}

// Refuses an amount outside a step's braces, such as "2 tbsp" or "2 beaten eggs", which would be
// wrong in every other size.
import unicode
import ./dimensions
import ./ingredients { Index, Ingredient }
import ./marks { Mark }
import ./mistakes { Problem }
import ./prose
import ./quantity
import ./ratio

const most_words_between = 2

// These stand for the marks that a page fills in.
const counted_mark = `{counted}`
const other_mark = `{other}`

pub fn refuse(step: [Mark], list: [Ingredient], index: Index) {
  // A reader sees no braces, so the words after a number run on through any {=...}.
  texts = step.map(mark => match mark {
    :words(words) | :fixed(words) => words
    :ingredient(name, _) if any_counted(index.find(name), list) => counted_mark
    else => other_mark
  })

  line = texts.join("")
  var start = 0
  for nth, text in texts {
    if step[nth] is :words(_)
        and quantity.find(text, at => starts_with_amount(line[start + at..], list, index))
          is some(found) {
      fail Problem {
        message: "\"{found}\" wouldn't be scaled. Put it in braces with its ingredient, or write \{={found}} if it's the same in every size",
      }
    }

    start += text.size
  }
}

fn any_counted(found: [Int], list: [Ingredient]) -> Bool { found.any(at => list[at].is_counted()) }

// Whether a text starts with a number that's soon followed by a unit, or by something counted.
fn starts_with_amount(text: Str, list: [Ingredient], index: Index) -> Bool {
  (number, after_number) = ratio.parse_start(text) else return false
  (hyphen, words) = unicode.split_prefix_where(after_number, prose.is_hyphen)
  var rest = words.trim_start()
  for between in 0..=most_words_between {
    if rest.starts_with(counted_mark) or any_counted(index.find_at_start(rest), list) {
      return true
    }

    (word, after) = prose.split_word(rest)
    if word.is_empty() { return false }
    if between == 0 {
      // "1-inch-thick" is a length, but "2 in-shell" isn't.
      unit = if hyphen.is_empty() { word } else { prose.split_letters(word).0 }
      if dimensions.is_one_in_step(number, unit.lower_ascii()) { return false }
    }

    if starts_with_unit(rest) { return true }
    rest = after.trim_start()
  }

  false
}

// "Fry in 2 batches" isn't an amount.
fn starts_with_unit(text: Str) -> Bool {
  if quantity.parse_unit(text) is some((unit, _)) { return unit != :batch }
  quantity.after_one_letter_unit(text) is not none
}

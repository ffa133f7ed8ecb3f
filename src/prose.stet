// Tells where the words and the numbers are in what the cook writes.
import unicode

pub fn is_hyphen(c: Char) -> Bool { c is '-' | '\u{2010}' | '\u{2011}' }

// Each of the next three splits off the word that starts a text. They differ in where it ends.

// It ends at a hyphen, so that "heaping-tbsp" and "and-a-half" can't hide the word that's wanted.
pub fn split_letters(text: Str) -> (Str, Str) {
  unicode.split_prefix_where(text, c => unicode.is_letter(c))
}

// It goes on past a typed hyphen, so that "T-bone" and "in-shell" aren't taken for measures. A
// pasted hyphen or a loose accent still ends it, so `split_word` in its place would refuse less.
pub fn split_typed_word(text: Str) -> (Str, Str) {
  unicode.split_prefix_where(text, c => unicode.is_letter(c) or c == '-')
}

// It goes on past any hyphen or accent, as it does for a reader. This is for counting words.
pub fn split_word(text: Str) -> (Str, Str) {
  unicode.split_prefix_where(
    text,
    c => unicode.is_letter(c) or unicode.category(c) == :nonspacing_mark or is_hyphen(c),
  )
}

// Follows a text, so that the 5 of "12.5" and the 2 of "1/2" aren't read as numbers of their own.
pub type NumberScan { is_in_number: Bool = false }

pub fn NumberScan.new() -> NumberScan { NumberScan {} }

// Takes each of the text's characters in turn, and returns whether a number could start there.
pub fn NumberScan.step(edit self, c: Char) -> Bool {
  was_in_number = @is_in_number
  @is_in_number = c.is_digit() or (was_in_number and c is '.' | '/')
  not (was_in_number or unicode.is_letter(c) or c.is_space())
}

// The words that make a number a length, a temperature or a time, which are never scaled. Such a
// number gets an ingredient's line refused, but is left alone in a step.
import ./ratio { Ratio }

const anywhere: List<Text> = [
  "in inch mm cm centimeter centimeters centimetre centimetres",
  "f degree degrees",
  "min mins minute minutes hr hrs hour hours",
]

// The list does without these, since what it counts may start with one, as in "2 inches ginger" or
// "2 day lilies". Moving a word up would refuse such lines.
const only_in_steps: List<Text> = [
  "ins inches ft foot feet yard yards m millimeter millimeters millimetre millimetres meter meters metre metres",
  "deg degs fahrenheit celsius centigrade",
  "s sec secs second seconds h day days night nights week weeks month months year years",
]

// Whether a word, in lower case, names one in an ingredient's line.
pub fn is_one_in_list(word: Str) -> Bool {
  // This º is a letter, which is often typed for the degree sign.
  word.starts_with("º") or anywhere.any(row => row.words().has(word))
}

// The same in a step, where it follows `number`.
pub fn is_one_in_step(number: Ratio, word: Str) -> Bool {
  if word == "c" { return not number.is_below(Ratio(10)) }  // "2 C" is a volume.
  is_one_in_list(word) or only_in_steps.any(row => row.words().has(word))
}

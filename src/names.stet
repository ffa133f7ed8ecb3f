// Ingredients' names, which may need to be singular on one page and plural on another.
import unicode
import ./prose

pub data Name { one: Text, many: Text }

// The name of something that's measured and not counted, which never changes.
pub fn unchanging(text: Str) -> Name { Name { one: text, many: text } }

// Works out the other form of a counted thing's name. "bay leaf | bay leaves" gives both.
pub fn counted(text: Str, is_plural: Bool) -> Name {
  if text.cut('|') is (one, some(many)) { return Name { one: one.trim(), many: many.trim() } }

  words = text.words().list()
  at = noun_position(words) else return unchanging(text)
  var changed = words.map(word => Text(word))
  changed[at] = if is_plural { singular(words[at]) } else { plural(words[at]) }
  other = changed.join(" ")
  if is_plural { Name { one: other, many: text } } else { Name { one: text, many: other } }
}

const holders = "bunch can clove dash head jar packet pinch sheet slice sprig stalk stick"

// Finds the word that's counted: "cloves" in "cloves garlic", but "whites" in "egg whites".
fn noun_position(words: [Str]) -> Int? {
  end = words.find_where(word => word.equals_no_case_ascii("of") or word.starts_with("("))
    else words.size
  if end == 0 { return none }
  words[..end].find_where(word => holders.words().has(singular(word).lower_ascii())) else end - 1
}

// The first ending that fits is used.
const endings: List<(Text, Text)> = [
  ("leaf", "leaves"),
  ("loaf", "loaves"),
  ("half", "halves"),
  ("cookie", "cookies"),
  ("brownie", "brownies"),
  ("pie", "pies"),
  ("chili", "chilies"),
  ("chilli", "chillies"),
  ("tomato", "tomatoes"),
  ("potato", "potatoes"),
  ("mango", "mangoes"),
  ("brioche", "brioches"),
  ("ch", "ches"),
  ("sh", "shes"),
  ("x", "xes"),
  ("ss", "sses"),
  ("ay", "ays"),
  ("ey", "eys"),
  ("y", "ies"),
  ("", "s"),
]

fn plural(word: Str) -> Text {
  for (one, many) in endings {
    if swap_ending(word, one, many) is some(changed) { return changed }
  }

  word
}

fn singular(word: Str) -> Text {
  for (one, many) in endings {
    if swap_ending(word, many, one) is some(changed) { return changed }
  }

  word
}

// Swaps one ending for another, and keeps her capitals. Returns none if the word has another
// ending.
fn swap_ending(word: Str, from: Str, to: Str) -> Text? {
  if not word.lower_ascii().ends_with(from) { return none }

  var same = 0
  while same < min(from.size, to.size) and from[same] == to[same] { same += 1 }

  is_in_capitals = word.chars.all(c => unicode.is_upper(c))
  added = if is_in_capitals { to[same..].upper_ascii() } else { Text(to[same..]) }
  word[..word.size - from.size + same] + added
}

// Names that differ only in case or spacing have the same key.
pub fn key(text: Str) -> Text { unicode.words(unicode.name_key(text)).join(" ") }

pub fn Name.keys(self) -> List<Text> { [key(@one), key(@many)] }

// A name's pieces are its words and each other character but a space, so "M&Ms" has three. Returns
// what follows a text's first piece.
pub fn after_piece(text: Str) -> Str? {
  (word, rest) = prose.split_word(text.trim_start())
  if word.is_empty() { rest[(try rest.bytes.decode_char(0)).1..] } else { rest }
}

pub fn piece_count(text: Str) -> Int {
  var count = 0, rest = text
  while after_piece(rest) is some(after) {
    count += 1
    rest = after
  }

  count
}

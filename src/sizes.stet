// The sizes that a recipe comes in: a number of servings, or a pan.
import ./ratio { Ratio }

pub table Length | word: Str | top: Int | bottom: Int | spellings: Str {
  inches         | "in"      | 254      | 100         | `inches inch in "`
  centimeters    | "cm"      | 1        | 1           | "cm"
}

fn Length.in_cm(self) -> Ratio { Ratio(@top, @bottom) }

pub type Shape = round | square | rectangle

// A round or square pan has one side, which is the distance across it. A rectangle has two.
pub type Pan { count: Ratio, shape: Shape, sides: List<Ratio>, unit: Length }

pub type BatchSize = servings(Ratio) | pan(Pan)

// Reads a pan's label, or several of one pan, as in "12 pans of 2 in round".
pub fn parse_pan(text: Str) -> Pan? {
  lower = text.lower_ascii().replace("×", "x")
  words = lower.words().list()
  [count, "pan" | "pans", "of", ..] = words else return parse_label(lower)

  one = try parse_label(words[3..].join(" "))
  if one.count != Ratio(1) { return none }
  Pan { ..one, count: try parse_count(count) }
}

// Reads "9 in round", "20 cm square" or "9 x 13 in". Two pans may begin with "2 x".
fn parse_label(text: Str) -> Pan? {
  // **A label only means several pans** if there are fewer of them than any side is long.
  claim if result is some(pan) and pan.count != Ratio(1) {
    every side in pan.sides { pan.count.is_below(side) }
  }

  var numbers = List<Ratio>(), rest = text
  loop {
    (number, after) = try ratio.parse_start(rest)
    if number.is_zero() { return none }
    numbers.push(number)
    rest = after
    rest = (rest.strip_prefix("x") else break).trim_start()
  }

  (unit_word, shape_word) = rest.trim_prefix("-").cut(' ')
  unit = try Length.all.first_where(unit => unit.spellings.words().has(unit_word))
  shape = try Shape.from_name((shape_word else "rectangle").trim())
  side_count = if shape == :rectangle { 2 } else { 1 }
  if numbers.size == side_count { return Pan { count: Ratio(1), shape, sides: numbers, unit } }

  // Unless it's the least, the first number may be a side, as in "8 x 8 in square" or, with a
  // depth, "9 x 2 in round" or "9 x 4 x 4 in".
  count = numbers.remove(0)
  if numbers.size != side_count or not count.is_whole() { return none }
  if not numbers.all(side => count.is_below(side)) { return none }
  Pan { count, shape, sides: numbers, unit }
}

pub fn parse_count(text: Str) -> Ratio? {
  number = try ratio.parse(text)
  if number.is_whole() and not number.is_zero() { number } else { none }
}

// Reads "6 servings", or a pan.
pub fn parse(text: Str) -> BatchSize? {
  if text.words().list() is [number, "serving" | "servings"] {
    return :servings(try parse_count(number))
  }

  :pan(try parse_pan(text))
}

// The area of all of the pans, in square centimeters. 355/113 is pi to seven digits.
pub fn Pan.area(self) -> Ratio {
  unit_area = @unit.in_cm().times(@unit.in_cm())
  square = @sides[0].times(@sides[@sides.size - 1]).times(unit_area).times(@count)
  if @shape == :round { square.times(Ratio(355, 4 * 113)) } else { square }
}

// Whether they're the same pans on the shelf, as "9 x 13 in" and "13 x 9 in" are, or "9 x 9 in" and
// "9 in square". `==` tells those apart, since a size keeps her wording.
pub fn Pan.is_same_as(self, other: Pan) -> Bool { @normalized() == other.normalized() }

// A rectangle gets its shorter side first, or is a square if it has none.
fn Pan.normalized(self) -> Pan {
  match @sides {
    [first, second] if first == second => Pan { ..self, shape: :square, sides: [first] }
    [first, second] if second.is_below(first) => Pan { ..self, sides: [second, first] }
    else => self
  }
}

const count_words: List<Text> = ["two", "three", "four", "five", "six", "seven", "eight", "nine"]

// Describes it in a reader's unit, as in "two 23 cm round pans".
pub fn Pan.written(self, unit: Length) -> Text {
  sides = @sides.map(side => {
    if unit == @unit {
      side
    } else {
      shop_size(side.times(@unit.in_cm()).over(unit.in_cm()), unit)
    }
  })

  across = sides.map(side => side.written()).join(" × ")
  length = if unit == :inches { "{across}-inch" } else { "{across} cm" }
  kind = if @shape == :rectangle { length } else { "{length} {@shape.name}" }
  if @count == Ratio(1) { return "one {kind} pan" }
  if @count.is_below(Ratio(10)) { return "{count_words[@count.rounded_int() - 2]} {kind} pans" }
  "{@count.written()} pans ({kind})"  // "12 × 2-inch" would read as a width and a depth.
}

// Pans are sold by the half inch, or by the centimeter.
fn shop_size(side: Ratio, unit: Length) -> Ratio {
  step = if unit == :inches { Ratio(1, 2) } else { Ratio(1) }
  if side.is_below(step) { step } else { side.rounded_to(step) }
}

// Returns pans that hold `factor` batches at about the same depth: a different number of these if
// that comes out even, and otherwise wider or narrower ones.
pub fn Pan.scaled(self, factor: Ratio) -> Pan {
  count = @count.times(factor)
  if count.is_whole() { return Pan { ..self, count } }

  stretch = factor.square_root()
  Pan { ..self, sides: @sides.map(side => shop_size(side.times(stretch), @unit)) }
}

// The unit that the cook wrote it in. Any will do for servings.
pub fn BatchSize.own_unit(self) -> Length {
  if self is :pan(pan) { pan.unit } else { :inches }
}

pub fn BatchSize.written(self, unit: Length) -> Text {
  match self {
    :servings(count) => "{count.written()} {if count == Ratio(1) { "serving" } else { "servings" }}"
    :pan(pan) => pan.written(unit)
  }
}

// The size's part of a file's name, as in "2x9in-round". Different sizes have different ones.
pub fn BatchSize.slug(self) -> Text {
  match self {
    :servings(count) => "serves-{count.written()}"
    :pan(pan) => {
      count = if pan.count == Ratio(1) { "" } else { "{pan.count.written()}x" }
      sides = pan.sides.map(side => side_slug(side)).join("x")
      shape = if pan.shape == :rectangle { "" } else { "-{pan.shape.name}" }
      "{count}{sides}{pan.unit.word}{shape}"
    }
  }
}

// 8½ becomes 8_1-2.
fn side_slug(side: Ratio) -> Text {
  whole = side.floor()
  part = side.distance(whole)
  if part.is_zero() { whole.written() } else { "{whole.written()}_{part.top}-{part.bottom}" }
}

fn pan(text: Str) -> Pan { parse_pan(text) else panic("it's a pan") }

fn described(text: Str) -> Text {
  size = parse(text) else return "none"
  "{size.slug()}; {size.written(:inches)}; {size.written(:centimeters)}"
}

test described {
  "6 servings"            => "serves-6; 6 servings; 6 servings"
  "1 serving"             => "serves-1; 1 serving; 1 serving"
  "2 x 9 in round"        => "2x9in-round; two 9-inch round pans; two 23 cm round pans"
  "9x13-inch"             => "9x13in; one 9 × 13-inch pan; one 23 × 33 cm pan"
  "20cm Square"           => "20cm-square; one 8-inch square pan; one 20 cm square pan"
  `8 1/2 × 4"`            => "8_1-2x4in; one 8½ × 4-inch pan; one 22 × 10 cm pan"
  "12 pans of 2 in round" => "12x2in-round; 12 pans (2-inch round); 12 pans (5 cm round)"
}

test "refuses a size that's empty, unclear or impossible" {
  text = each(
    "",
    "0 servings",
    "2.5 servings",
    "9 in",
    "9 round",
    "0 in round",
    "1.5 x 9 in round",
    "2 x 9 x 9 in round",
    "9 in oval",
    "9 x in",
    "0 pans of 9 in round",
    "1.5 pans of 9 in round",
    "pans of 9 in round",
    "2 pans of",
    "2 pans 9 in round",
    "2 pans of 6 servings",
    "2 pans of 3 x 6 in round",
    "2 pans of 3 pans of 6 in round",
    "2 pans of 9 x 2 in round",
    "2 pans of 8 x 8 in square",
    "2 pans of 9 x 13 x 2 in",
  )
  expect parse(text) is none
}

test "area takes in the number of pans, their shape and their unit" {
  expect pan("10 x 20 cm").area() == Ratio(200)
  expect pan("3 x 10 cm square").area() == Ratio(300)
  expect pan("10 in square").area() == pan("25.4 cm square").area()
  expect pan("20 cm round").area().rounded() == Ratio(314)
}

test "a different batch gets pans that hold it" {
  expect pan("2 x 9 in round").scaled(Ratio(1, 2)) == pan("9 in round")
  expect pan("2 x 9 in round").scaled(Ratio(2)) == pan("4 x 9 in round")
  expect pan("9 x 13 in").scaled(Ratio(1, 2)) == pan("6.5 x 9 in")
}

test "a pan's second side, or its depth, isn't taken for a number of pans" {
  expect parse(each("8 x 8 in square", "9 x 13 x 2 in")) is none
}

type Side = Int where 5 <= it <= 40
type Depth = Int where 1 <= it <= 4
type PanCount = Int where 1 <= it <= 24

test "one pan, as a shop labels it, has its own area or is refused" (
  width: Side,
  length: Side,
  depth: Depth,
) {
  for (label, sides) in [
    ("{width} x {length} cm", width * length),
    ("{width} x {length} x {depth} cm", width * length),
    ("{width} x {width} cm square", width * width),
    ("{width} x {depth} cm square", width * width),
    ("{width} x {width} x {depth} cm square", width * width),
  ] {
    if parse_pan(label) is some(found) { expect found.area() == Ratio(sides) }
  }
}

test "a width and a depth are never several pans, but a count and a greater width are" {
  (shape, unit) = (each("round", "square"), each(" in", "-inch", `"`, "cm"))
  for first in 1..=30 {
    for halves in 1..=60 {
      second = "{Ratio(halves, 2).written()}{unit} {shape}"
      label = "{first} x {second}"
      expected = if halves > 2 * first { Pan { ..pan(second), count: Ratio(first) } } else { none }
      expect parse_pan(label) == expected
      if expected is none { expect parse("2 pans of {label}") is none }
    }
  }
}

test "three numbers are several pans if the first is the least, and are otherwise refused" {
  unit = each(" in", "cm")
  for first in 1..=10 {
    for width in 1..=22 {
      for length in 1..=22 {
        sides = "{Ratio(width, 2).written()} x {Ratio(length, 2).written()}{unit}"
        is_least = 2 * first < min(width, length)
        expected = if is_least { Pan { ..pan(sides), count: Ratio(first) } } else { none }
        expect parse_pan("{first} x {sides}") == expected
        if expected is none { expect parse("2 pans of {first} x {sides}") is none }
      }
    }
  }
}

test "any number of any pan can be written" (count: PanCount, a: Side, b: Side) {
  sides = "{min(a, b)} x {max(a, b)} cm"
  expect pan("{count} pans of {sides}").area() == Ratio(count * a * b)
  expect parse_pan("{count} x {sides}")?.area()
    == if count < min(a, b) { Ratio(count * a * b) } else { none }
  expect pan("{count} pans of {a} cm round").count == Ratio(count)
  if count < a {
    expect pan("{count} x {a} cm round").count == Ratio(count)
    expect pan("{count} x {a} cm square").area() == Ratio(count * a * a)
  }
}

test "pans of any shape are counted by \"pans of\"" (count: PanCount, a: Side, b: Side) {
  for (label, slug) in [
    ("{a} in round", "{a}in-round"),
    ("{a} cm square", "{a}cm-square"),
    ("{a} x {b} in", "{a}x{b}in"),
  ] {
    several = pan("{count} pans of {label}")
    expect several == Pan { ..pan(label), count: Ratio(count) }
    expect BatchSize.pan(several).slug() == if count == 1 { slug } else { "{count}x{slug}" }
  }
}

test "both ways to write several pans give one size" {
  expect pan(each("3 pans of 4 in round", "3  Pans\tOF 4-inch round")) == pan("3 x 4 in round")
  expect pan("1 pan of 8 1/2 × 4 in") == pan("8.5 x 4 in")
}

test "a reader can't take the number of pans for one of their sides" (a: Side, b: Side) {
  words = "one two three four five six seven eight nine".words().list()
  for (unit, after) in [(Length.inches, "-inch"), (:centimeters, " cm")] {
    for (label, kind) in [
      ("{a} {unit.word} round", "{a}{after} round"),
      ("{a} {unit.word} square", "{a}{after} square"),
      ("{a} x {b} {unit.word}", "{a} × {b}{after}"),
    ] {
      for count in 1..=24 {
        expect pan(label).scaled(Ratio(count)).written(unit) == match count {
          1 => "one {kind} pan"
          2..=9 => "{words[count - 1]} {kind} pans"
          else => "{count} pans ({kind})"
        }
      }
    }
  }
}

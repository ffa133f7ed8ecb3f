type Top = Int where 0 <= it <= 10_000
type Bottom = Int where 1 <= it <= 1000

test "arithmetic agrees with the school rules" (a: Top, b: Bottom, c: Top, d: Bottom) {
  left = Ratio(a, b)
  right = Ratio(c, d)
  expect left.plus(right) == Ratio(a * d + c * b, b * d)
  expect left.times(right) == Ratio(a * c, b * d)
  expect left.distance(right) == Ratio((a * d - c * b).abs(), b * d)
  expect left.is_below(right) == (a * d < c * b)
  expect (left.minus(right) is none) == (a * d < c * b)
  expect left.gcd(right) == Ratio((a * d).gcd(c * b), b * d)
  expect left.floor() == Ratio(a / b)
  if c > 0 { expect left.over(right) == Ratio(a * d, b * c) }
}

test "what's written reads back the same" (top: Top, bottom: Bottom) {
  text = "{Ratio(top, bottom).written()} cups"
  expect parse_start(text) == (Ratio(top, bottom), "cups")
}

test "reads numbers as cooks write them" {
  text = each("1 1/2 g", "1½ g", "1 ½g", "1.5g", "3/2 g", "1.50 g")
  expect parse_start(text) == (Ratio(3, 2), "g")
}

test "refuses what isn't a number" {
  expect parse(each("", "1/0", "1.", ".", "-1", "1/2/3", "1.2.3", "1,5", "x½")) is none
}

expect parse(".5") == Ratio(1, 2)
expect Ratio(17, 7).written() == "2 3/7"
expect Ratio(7, 4).written() == "1¾"
expect Ratio(5, 2).rounded() == Ratio(3)
expect Ratio(177).rounded_to(Ratio(5)) == Ratio(175)
expect Ratio(2).square_root() == Ratio(1414, 1000)

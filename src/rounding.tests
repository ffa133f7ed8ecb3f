// Rounds portions that are given in thirds of a tick, at 5%, and writes them and then their total.
fn rounded(scale: Scale, thirds: [Int], keep_total: Bool = false) -> Text {
  targets = thirds.map(n => target(scale, Ratio(n, 3), 500) else panic("it can be measured"))
  portions = round(targets, keep_total).map(portion => portion.measure())
  parts = portions.map(portion => measures.written([portion])).join(", ")
  "{parts} = {measures.written(measures.add_up(portions))}"
}

test "prefers a round amount to an exact one that's awkward" {
  expect rounded(:cups, [3 * 390]) == "1 cup = 1 cup"
  expect rounded(:cups, [3 * 430]) == "1 cup + 2 tbsp = 1 cup + 2 tbsp"
  expect rounded(:grams, [3 * 248]) == "250 g = 250 g"
  expect rounded(:grams, [3 * 12]) == "12 g = 12 g"
}

test "thirds of 100 g can still make 100 g" {
  expect rounded(:grams, [100, 100, 100], keep_total: true) == "33 g, 33 g, 34 g = 100 g"
}

test "the edge of the tolerance is inside it" {
  expect target(:wholes, Ratio(40, 21), 500) is not none
  expect target(:wholes, Ratio(40, 21), 499) is none
  expect target(:wholes, Ratio(40, 19), 500) is not none
  expect target(:wholes, Ratio(40, 19), 499) is none
}

expect target(:spoons, Ratio(1, 3), 9999) is none
expect target(:grams, Ratio(Int.max_value()), 500) is none

type Sevenths = Int where 1 <= it <= 30_000

test "the portions and their total are within tolerance" (
  scale: Scale,
  sevenths: List<Sevenths>,
  tolerance: Percent,
  keep_total: Bool,
) {
  targets = sevenths.filter_map(n => target(scale, Ratio(n, 7), tolerance))
  if targets.is_empty() { return }

  var exact_total = 0, total = 0
  for portion in round(targets, keep_total) {
    exact = portion.target.exact.times(Ratio(7)).rounded_int()
    expect (portion.ticks * 7 - exact).abs() * 10_000 <= tolerance * exact
    exact_total += exact
    total += portion.ticks
  }

  expect (total * 7 - exact_total).abs() * 10_000 <= tolerance * exact_total
}

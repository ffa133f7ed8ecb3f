// The best batch, in thousandths, for counts whose tolerance is 5%.
fn best(asked: Int, nudge: Percent, per_batch: List<Int>) -> Int {
  counts = per_batch.map(n => Count { per_batch: Ratio(n), tolerance: 500 })
  batches(Ratio(asked, 1000), nudge, counts)[0].times(Ratio(1000)).rounded_int()
}

test best {
  700, 1000, []      => 700
  700, 1000, [3]     => 667  // Two eggs.
  1400, 1000, [3]    => 1333
  700, 0, [3]        => 700
  600, 1000, [3]     => 660  // It's as near to two eggs as the nudge goes.
  500, 1000, [3]     => 500  // Nothing helps.
  500, 4000, [3]     => 333  // With two that are as near, it's the smaller.
  1050, 1000, [2, 3] => 1000
  750, 1000, [4, 7]  => 750
}

type Hundredths = Int where 10 <= it <= 400
type Eggs = Int where 1 <= it <= 12
type Allowance = Int where 0 <= it <= 30

test "if any batch within the nudge suits the eggs, one is found" (
  asked: Hundredths,
  eggs: Eggs,
  nudge: Allowance,
  tolerance: Allowance,
) {
  // Try every whole percent of nudge, with every number of eggs.
  var is_possible = false
  for percent in 100 - nudge..=100 + nudge {
    exact = eggs * asked * percent
    for whole in 1..100 {
      if (whole * 10_000 - exact).abs() * 100 <= tolerance * exact { is_possible = true }
    }
  }

  count = Count { per_batch: Ratio(eggs), tolerance: tolerance * 100 }
  found = batches(Ratio(asked, 100), nudge * 100, [count])
  if is_possible { expect found.all(batch => fits(count, batch)) }
}

test "two counts may agree only past the next whole number of each" {
  counts = [4, 5].map(n => Count { per_batch: Ratio(n), tolerance: 0 })
  expect batches(Ratio(26, 8), 1000, counts) == [Ratio(3)]
  expect batches(Ratio(22, 8), 1000, counts) == [Ratio(3)]
  expect batches(Ratio(20, 8), 1000, counts) == [Ratio(20, 8)]

  // Of all the batches that suit both, it's still the one that's nearest to whole.
  loose = [4, 5].map(n => Count { per_batch: Ratio(n), tolerance: 200 })
  expect batches(Ratio(10, 8), 2500, loose)[0] == Ratio(1)
}

type Strictness = Int where 0 <= it <= 3

test "if any batch within the nudge suits several counts, one is found" (
  asked: Hundredths,
  eggs: [(Eggs, Strictness); 3],
  nudge: Allowance,
) {
  // Try every batch in 600ths, which has halves, thirds, quarters, fifths and sixths.
  is_possible = any batch in 1..=3200 {
    (batch * 100 - asked * 600).abs() * 100 <= nudge * asked * 600
      and eggs.all(((n, tolerance)) => {
        min(n * batch % 600, 600 - n * batch % 600) * 100 <= tolerance * n * batch
      })
  }

  counts = eggs.map(((n, tolerance)) => Count { per_batch: Ratio(n), tolerance: tolerance * 100 })
  found = batches(Ratio(asked, 100), nudge * 100, counts)
  if is_possible {
    expect found.all(batch => counts.all(count => fits(count, batch)))
  }
}

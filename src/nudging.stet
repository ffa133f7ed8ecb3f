// Nudges a batch so that eggs, and other things that can't be cut, come out whole.
import big { Nat }
import ./ratio { Ratio }
import ./rounding { Percent }

// How many of something a step uses in one batch.
pub data Count { per_batch: Ratio, tolerance: Percent }

// Whether `batch` differs from `asked` by no more than `nudge` of `asked`.
pub spec fn is_within(batch: Ratio, asked: Ratio, nudge: Int) -> Bool {
  scaled = batch.top.value() * asked.bottom.value() * 10_000
  unit = asked.top.value() * batch.bottom.value()
  unit * (10_000 - nudge) <= scaled <= unit * (10_000 + nudge)
}

// Returns the batches to try, best first. If none suits the counts, it's just the one asked for.
pub fn batches(asked: Ratio, nudge: Percent, counts: [Count]) -> List<Ratio> {
  // **The nudge has a limit.**
  claim every batch in result { is_within(batch, asked, nudge) }
  claim result.size > 0

  if counts.all(count => count.per_batch.times(asked).is_whole()) { return [asked] }

  var found = suitable(proposals(asked, nudge, counts), asked, nudge, counts)
  if found.is_empty() {
    // Two counts may only agree further off than the next whole number of either.
    nearest = Direction.all.filter_map(direction => nearest_fit(asked, nudge, counts, direction))
    found = suitable(nearest.flat_map(batch => proposals(batch, 0, counts)), asked, nudge, counts)
  }

  if found.is_empty() { return [asked] }

  found.sort_by(batch => (total_error(batch, counts).to_float(), batch.distance(asked).to_float()))
  found
}

fn suitable(proposed: [Ratio], asked: Ratio, nudge: Percent, counts: [Count]) -> List<Ratio> {
  claim every batch in result { is_within(batch, asked, nudge) }

  proposed.filter(batch => {
    is_allowed(batch, asked, nudge) and counts.all(count => fits(count, batch))
  })
}

// The batches at which a count is whole, or just within its tolerance, and the limits of the nudge.
fn proposals(asked: Ratio, nudge: Percent, counts: [Count]) -> List<Ratio> {
  var found: List<Ratio> = [asked]
  if nudge > 0 {
    found.append([asked.times(less(nudge)), asked.times(more(nudge))])
  }

  for count in counts {
    below = count.per_batch.times(asked).floor()
    for whole in [below, below.plus(Ratio(1))] {
      exact = whole.over(count.per_batch)
      found.push_unique(exact)
      found.push_unique(exact.over(less(count.tolerance)))
      found.push_unique(exact.over(more(count.tolerance)))
    }
  }

  found
}

type Direction = down | up

// Moves away from `asked` until every count fits, by skipping each stretch where one doesn't.
fn nearest_fit(asked: Ratio, nudge: Percent, counts: [Count], direction: Direction) -> Ratio? {
  merged = merge_exact(counts)
  var batch = asked
  while is_allowed(batch, asked, nudge) {
    count = merged.first_where(count => not fits(count, batch)) else return batch
    below = count.per_batch.times(batch).floor()
    if not below.is_below(Ratio(rounding.max_ticks)) { return none }
    batch = match direction {
      :down => below.over(count.per_batch).over(less(count.tolerance))
      :up => below.plus(Ratio(1)).over(count.per_batch).over(more(count.tolerance))
    }
  }

  none
}

// Counts with no tolerance are all whole just when their greatest common divisor is. Taking them as
// one saves a step for each of their whole numbers, of which there could be millions.
fn merge_exact(counts: [Count]) -> List<Count> {
  var merged = counts.filter(count => count.tolerance > 0), divisor = Ratio(0)
  for count in counts {
    if count.tolerance == 0 { divisor = divisor.gcd(count.per_batch) }
  }

  if not divisor.is_zero() { merged.insert(0, Count { per_batch: divisor, tolerance: 0 }) }
  merged
}

fn less(percent: Percent) -> Ratio { Ratio(10_000 - percent, 10_000) }

fn more(percent: Percent) -> Ratio { Ratio(10_000 + percent, 10_000) }

fn is_allowed(batch: Ratio, asked: Ratio, nudge: Percent) -> Bool {
  claim result == is_within(batch, asked, nudge)

  scaled = batch.top.mul(asked.bottom).mul(Nat.from_u64(10_000))
  unit = asked.top.mul(batch.bottom)
  unit.mul(Nat.from_u64(u64(10_000 - nudge))).compare(scaled) <= 0
    and scaled.compare(unit.mul(Nat.from_u64(u64(10_000 + nudge)))) <= 0
}

fn fits(count: Count, batch: Ratio) -> Bool {
  rounding.target(:wholes, count.per_batch.times(batch), count.tolerance) is not none
}

// How far the counts are from whole numbers, each as a share of itself.
fn total_error(batch: Ratio, counts: [Count]) -> Ratio {
  ratio.total(counts.map(count => {
    exact = count.per_batch.times(batch)
    exact.distance(exact.rounded()).over(exact)
  }))
}

// Nudges a batch so that eggs, and other things that can't be cut, come out whole.
import big { Nat }
import ./ratio { Ratio }
import ./rounding { Percent }

// How many of something a step uses in one batch.
pub data Count { per_batch: Ratio, tolerance: Percent }

// Whether `batch` differs from `asked` by no more than `nudge` of `asked`.
pub spec fn is_within(batch: Ratio, asked: Ratio, nudge: Int) -> Bool {
  scaled = batch.top.value() * asked.bottom.value() * 10_000
  unit = asked.top.value() * batch.bottom.value()
  unit * (10_000 - nudge) <= scaled <= unit * (10_000 + nudge)
}

// Returns the batches to try, best first. If none suits the counts, it's just the one asked for.
pub fn batches(asked: Ratio, nudge: Percent, counts: [Count]) -> List<Ratio> {
  // **The nudge has a limit.**
  claim every batch in result { is_within(batch, asked, nudge) }
  claim result.size > 0

  if counts.all(count => count.per_batch.times(asked).is_whole()) { return [asked] }

  var found = proposals(asked, nudge, counts).filter(batch => {
    is_allowed(batch, asked, nudge) and counts.all(count => fits(count, batch))
  })

  if found.is_empty() { return [asked] }

  found.sort_by(batch => (total_error(batch, counts).to_float(), batch.distance(asked).to_float()))
  found
}

// The batches at which a count is whole, or just within its tolerance, and the limits of the nudge.
fn proposals(asked: Ratio, nudge: Percent, counts: [Count]) -> List<Ratio> {
  var found: List<Ratio> = [asked, asked.times(less(nudge)), asked.times(more(nudge))]
  for count in counts {
    below = count.per_batch.times(asked).floor()
    for whole in [below, below.plus(Ratio(1))] {
      exact = whole.over(count.per_batch)
      found.push_unique(exact)
      found.push_unique(exact.over(less(count.tolerance)))
      found.push_unique(exact.over(more(count.tolerance)))
    }
  }

  found
}

fn less(percent: Percent) -> Ratio { Ratio(10_000 - percent, 10_000) }

fn more(percent: Percent) -> Ratio { Ratio(10_000 + percent, 10_000) }

fn is_allowed(batch: Ratio, asked: Ratio, nudge: Percent) -> Bool {
  claim result == is_within(batch, asked, nudge)

  scaled = batch.top.mul(asked.bottom).mul(Nat.from_u64(10_000))
  unit = asked.top.mul(batch.bottom)
  unit.mul(Nat.from_u64(u64(10_000 - nudge))).compare(scaled) <= 0
    and scaled.compare(unit.mul(Nat.from_u64(u64(10_000 + nudge)))) <= 0
}

fn fits(count: Count, batch: Ratio) -> Bool {
  rounding.target(:wholes, count.per_batch.times(batch), count.tolerance) is not none
}

// How far the counts are from whole numbers, each as a share of itself.
fn total_error(batch: Ratio, counts: [Count]) -> Ratio {
  ratio.total(counts.map(count => {
    exact = count.per_batch.times(batch)
    exact.distance(exact.rounded()).over(exact)
  }))
}

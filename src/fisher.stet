// Fisher's exact test of two groups, from their counts or the ranges that percentages stand for.
import ./interval { Interval, hull_of }
import ./share { Share }
import ./tails { Tails, with_margin }

// The work grows faster than the number of cases, since a percentage then allows more counts.
const max_cases = 100_000

// Tables are taken to be equally likely if they differ by no more than floating-point error.
const tie = 1e-11

// Beside the likeliest table, those below this add nothing that a p-value could show.
const negligible = 1e-310

// Returns none if there are too many cases.
pub fn p_values(a: Share, b: Share) -> Tails? {
  if a.size + b.size > max_cases { return none }

  // Among tables with the same totals, p rises toward the likeliest, so three of them bound it.
  var both = List<Interval>()
  for events in a.fewest + b.fewest..=a.most + b.most {
    tables = Tables.of(a.size, b.size, events)
    (fewest, most) = (max(a.fewest, events - b.most), min(a.most, events - b.fewest))
    counts = [fewest, tables.likeliest.clamp(fewest, most), most]
    both.push(hull_of(counts.map(count => tables.no_likelier_than(count))))
  }

  (left, right) = (lower_tail(a, b), lower_tail(b, a))
  Tails {
    both: hull_of(both),
    near: Interval { low: min(left.low, right.low), high: min(left.high, right.high) },
    far: Interval { low: max(left.low, right.low), high: max(left.high, right.high) },
  }
}

// The chance of so few events in the first group. It rises with its count and falls with the other.
fn lower_tail(a: Share, b: Share) -> Interval {
  hull_of([(a.fewest, b.most), (a.most, b.fewest)].map(((own, other)) => {
    Tables.of(a.size, b.size, own + other).chance((count, _) => count <= own)
  }))
}

// The tables that have the same totals, known by the first group's count. The weights start at
// `first`, and say how likely each is beside the likeliest.
data Tables { first: Int, likeliest: Int, weights: List<F64> }

fn Tables.of(size: Int, other_size: Int, events: Int) -> Tables {
  likeliest = (size + 1) * (events + 1) / (size + other_size + 2)
  below = weights_above(other_size, size, events, events - likeliest)
  weights = below.reversed() + [1.0] + weights_above(size, other_size, events, likeliest)
  Tables { first: likeliest - below.size, likeliest, weights }
}

fn weights_above(size: Int, other_size: Int, events: Int, start: Int) -> List<F64> {
  var weights = List<F64>(), weight = 1.0
  for count in start..min(size, events) {
    other = events - count
    weight *= F64((size - count) * other) / F64((count + 1) * (other_size - other + 1))
    if weight < negligible { break }
    weights.push(weight)
  }

  weights
}

fn Tables.no_likelier_than(self, count: Int) -> Interval {
  own = @weights.get(count - @first) else 0.0
  @chance((_, weight) => weight <= own * (1.0 + tie))
}

fn Tables.chance(self, is_counted: fn(Int, F64) -> Bool) -> Interval {
  var counted = 0.0, total = 0.0
  for i, weight in @weights {
    total += weight
    if is_counted(@first + i, weight) { counted += weight }
  }

  with_margin(counted / total, counted / total)
}

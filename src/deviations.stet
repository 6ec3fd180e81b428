// Whether whole-number scores could have a reported standard deviation or standard error.
//
// The work is done on a sample's *scatter*: its size times the sum of its squares, less the square
// of its total. That's a whole number, and it equals the variance times n(n - 1).
import big { Integer }
import ./exact { Span, Whole, floor_div, floor_mod, larger, smaller }
import ./figure { Figure, Rounding }
import ./spread { Spread }

part proofs/deviations

// With more totals than this, only the least and the greatest scatter are checked.
const max_totals_tried = 1000

// What's known of a sample of whole-number scores. `allowed` is the scores that one person can get.
pub data Sample { size: Int, totals: Span, allowed: Span? } where size >= 2

// Returns the scatters that give `spread`, where each score is divided by its number of items.
pub fn scatters_behind(spread: Spread, size: Int, items: Int, rounding: Rounding) -> Span {
  require size >= 2 and items >= 1
  spec count = (size - 1) * size * items * items * spread.variance_factor(size)
  claim every scatter: Whole {
    if spread.figure.stands_for_root_of(scatter.value, count, rounding) {
      result.has(scatter.value)
    }
  } by {
    has_same_roots(spread.figure, rounding, scatter.value, count)
  }

  for_variance = Integer.from_int(size).sub_int(1).mul_int(size).mul_int(items).mul_int(items)
  divisor = for_variance.mul_int(spread.variance_factor(size))
  spread.figure.values(rounding).signed_squares().numerators_over(divisor)
}

pub spec fn Sample.describes(self, scores: [Int]) -> Bool {
  scores.size == @size
    and @totals.has(scores.sum())
    and if @allowed is some(span) {
      every score in scores { span.has(score) }
    }
}

pub spec fn scatter_of(scores: [Int]) -> Int {
  scores.size * scores.sum(score => score * score) - scores.sum() * scores.sum()
}

// Returns false only if no such sample has one of these scatters. It may return true without there
// being one, since the conditions that it tests are necessary but not sufficient.
pub fn Sample.may_have(self, scatters: Span) -> Bool {
  claim every scores: List<Int> {
    if @describes(scores) and scatters.has(scatter_of(scores)) { result }
  }

  gap = @totals.last.sub(@totals.first).to_int()
  if gap is some(last) and last < max_totals_tried {
    for offset in 0..last + 1 {
      invariant every scores: List<Int> {
        if @describes(scores) and scatters.has(scatter_of(scores)) {
          scores.sum() >= @totals.first.value() + offset
        }
      }

      if @may_have_with_total(@totals.first.add_int(offset), scatters) { return true }
    }

    return false
  }

  @may_have_with_any_total(scatters)
}

fn Sample.may_have_with_total(self, total: Integer, scatters: Span) -> Bool {
  claim every scores: List<Int> {
    if @describes(scores) and scores.sum() == total.value() and scatters.has(scatter_of(scores)) {
      result
    }
  } by {
    rises_from_least(scores)
    lowest = hump(scores.sum(), @size)
    first_step_is_least(
      lowest,
      max(lowest, scatters.first.value()),
      2 * @size,
      steps(scores, scores.sum().floor_div(@size)),
    )
    if @allowed is some(span) { stays_below_greatest(scores, span) }
  }

  size = Integer.from_int(@size)
  least = least_scatter(total, size)

  // A number and its square are both odd or both even, so the scatter goes up in steps of 2n.
  start = larger(least, scatters.first)
  candidate = start.add(floor_mod(least.sub(start), size.mul_int(2)))
  if candidate.compare(scatters.last) > 0 { return false }

  allowed = @allowed else return true
  candidate.compare(greatest_scatter(total, size, allowed)) <= 0
}

fn Sample.may_have_with_any_total(self, scatters: Span) -> Bool {
  claim every scores: List<Int> {
    if @describes(scores) and scatters.has(scatter_of(scores)) { result }
  } by {
    rises_from_least(scores)
    (first, last) = (@totals.first.value(), @totals.last.value())
    if first.floor_div(@size) == last.floor_div(@size) {
      hump_is_lowest_at_an_end(first, scores.sum(), last, @size)
    }

    if @allowed is some(span) { stays_within_room(scores, @totals, span) }
  }

  size = Integer.from_int(@size)

  // Between two whole means, the least scatter rises and then falls, so it's lowest at one end.
  if floor_div(@totals.first, size).compare(floor_div(@totals.last, size)) == 0 {
    least = smaller(least_scatter(@totals.first, size), least_scatter(@totals.last, size))
    if scatters.last.compare(least) < 0 { return false }
  }

  allowed = @allowed else return true
  room_below = @totals.last.sub(size.mul(allowed.first))
  room_above = size.mul(allowed.last).sub(@totals.first)
  scatters.first.compare(room_below.mul(room_above)) <= 0
}

// The scatter when every score is one of the two whole numbers on either side of the mean.
fn least_scatter(total: Integer, size: Integer) -> Integer {
  proved require size.value() > 0
  claim result.value() == hump(total.value(), size.value())

  higher_scores = floor_mod(total, size)
  higher_scores.mul(size.sub(higher_scores))
}

// The scatter when every score but one is at an end of the scale.
fn greatest_scatter(total: Integer, size: Integer, allowed: Span) -> Integer {
  claim result.value() == greatest_for(total.value(), size.value(), allowed)

  width = allowed.last.sub(allowed.first)
  if width.sign() <= 0 { return Integer.from_int(0) }

  room_below = total.sub(size.mul(allowed.first))
  room_above = size.mul(allowed.last).sub(total)
  odd_one_out = floor_mod(room_below, width)
  room_below.mul(room_above).sub(size.mul(odd_one_out).mul(width.sub(odd_one_out)))
}

// Whether whole-number scores could have a reported standard deviation.
//
// The work is done on a sample's *scatter*: its size times the sum of its squares, less the square
// of its total. That's a whole number, and it equals the variance times n(n - 1).
import big { Integer }
import ./exact { Span, floor_div, floor_mod, larger, smaller }
import ./figure { Figure, Rounding }

// With more totals than this, only the least and the greatest scatter are checked.
const max_totals_tried = 1000

// What's known of a sample of whole-number scores. `allowed` is the scores that one person can get.
pub data Sample { size: Int, totals: Span, allowed: Span? } where size >= 2

// Returns the scatters that give `deviation`, where each score is divided by its number of items.
pub fn scatters_behind(deviation: Figure, size: Int, items: Int, rounding: Rounding) -> Span {
  divisor = Integer.from_int(size).sub_int(1).mul_int(size).mul_int(items).mul_int(items)
  deviation.values(rounding).signed_squares().numerators_over(divisor)
}

// Returns false only if no such sample has one of these scatters. It may return true without there
// being one, since the conditions that it tests are necessary but not sufficient.
pub fn Sample.may_have(self, scatters: Span) -> Bool {
  gap = @totals.last.sub(@totals.first).to_int()
  if gap is some(last) and last < max_totals_tried {
    for offset in 0..=last {
      if @may_have_with_total(@totals.first.add_int(offset), scatters) { return true }
    }

    return false
  }

  @may_have_with_any_total(scatters)
}

fn Sample.may_have_with_total(self, total: Integer, scatters: Span) -> Bool {
  size = Integer.from_int(@size)
  least = least_scatter(total, size)

  // A number and its square are both odd or both even, so the scatter goes up in steps of 2n.
  start = larger(least, scatters.first)
  candidate = start.add(floor_mod(least.sub(start), size.mul_int(2)))
  if candidate.compare(scatters.last) > 0 { return false }

  allowed = @allowed else return true
  candidate.compare(greatest_scatter(total, size, allowed)) <= 0
}

fn Sample.may_have_with_any_total(self, scatters: Span) -> Bool {
  size = Integer.from_int(@size)

  // Between two whole means, the least scatter rises and then falls, so it's lowest at one end.
  if floor_div(@totals.first, size).compare(floor_div(@totals.last, size)) == 0 {
    least = smaller(least_scatter(@totals.first, size), least_scatter(@totals.last, size))
    if scatters.last.compare(least) < 0 { return false }
  }

  allowed = @allowed else return true
  room_below = @totals.last.sub(size.mul(allowed.first))
  room_above = size.mul(allowed.last).sub(@totals.first)
  scatters.first.compare(room_below.mul(room_above)) <= 0
}

// The scatter when every score is one of the two whole numbers on either side of the mean.
fn least_scatter(total: Integer, size: Integer) -> Integer {
  proved require size.value() > 0

  higher_scores = floor_mod(total, size)
  higher_scores.mul(size.sub(higher_scores))
}

// The scatter when every score but one is at an end of the scale.
fn greatest_scatter(total: Integer, size: Integer, allowed: Span) -> Integer {
  width = allowed.last.sub(allowed.first)
  if width.sign() <= 0 { return Integer.from_int(0) }

  room_below = total.sub(size.mul(allowed.first))
  room_above = size.mul(allowed.last).sub(total)
  odd_one_out = floor_mod(room_below, width)
  room_below.mul(room_above).sub(size.mul(odd_one_out).mul(width.sub(odd_one_out)))
}

// The odds ratios and risk ratios that two groups' counts can give, in exact arithmetic.
import big { Integer }
import ./estimate { Measure }
import ./exact { Fractions }
import ./share { Share }

part proofs/ratios

// Two groups that each have some cases with the outcome, and some without.
pub data Ratio { measure: Measure, a: Share, b: Share }
  where a.fewest > 0 and a.most < a.size and b.fewest > 0 and b.most < b.size

// Returns none if a cell may be zero.
pub fn Ratio.between(measure: Measure, a: Share, b: Share) -> Ratio? {
  if [a, b].any(share => share.fewest == 0 or share.most == share.size) { return none }
  Ratio { measure, a, b }
}

// What a group's count is divided by, to give its odds or its risk.
pub fn base(measure: Measure, count: Int, size: Int) -> Int {
  if measure is :odds_ratio { size - count } else { size }
}

// The ratio rises with the first group's count, and falls with the second's.
fn Ratio.at(self, first: Int, second: Int) -> Fractions {
  Fractions.at(
    Integer.from_int(first).mul_int(base(@measure, second, @b.size)),
    Integer.from_int(second).mul_int(base(@measure, first, @a.size)),
  )
}

// Returns the range from the least ratio to the greatest.
pub fn Ratio.range(self) -> Fractions {
  (least, greatest) = (@at(@a.fewest, @b.most), @at(@a.most, @b.fewest))
  Fractions {
    low: least.low.mul(greatest.denominator),
    high: greatest.high.mul(least.denominator),
    denominator: least.denominator.mul(greatest.denominator),
    includes_ends: true,
  }
}

// Whether some whole counts give one of these values.
pub fn Ratio.reaches(self, values: Fractions) -> Bool {
  proved require values.denominator.value() > 0
  claim result == any x in @a.fewest..=@a.most {
    any y in @b.fewest..=@b.most { @gives(x, y, values) }
  }

  // A first count that gives too little does so with any later second count, and the other way
  // round.
  var first = @a.fewest, second = @b.fewest
  while first <= @a.most and second <= @b.most {
    invariant first >= @a.fewest and second >= @b.fewest

    // No counts that have been passed over give one of the values.
    invariant every x in @a.fewest..=@a.most {
      every y in @b.fewest..=@b.most {
        if @gives(x, y, values) { x >= first and y >= second }
      }
    }

    if @is_short(first, second, values) {
      first = leap(first, @a.most, count => @is_short(count, second, values)) + 1
      proof so_do_fewer(self, first - 1, second, values)
    } else if @is_over(first, second, values) {
      second = leap(second, @b.most, count => @is_over(first, count, values)) + 1
      proof so_do_more(self, first, second - 1, values)
    } else {
      return true
    }
  }

  false
}

fn Ratio.is_short(self, first: Int, second: Int, values: Fractions) -> Bool {
  claim result == @gives_less(first, second, values)

  @at(first, second).is_below(values)
}

fn Ratio.is_over(self, first: Int, second: Int, values: Fractions) -> Bool {
  claim result == @gives_more(first, second, values)

  values.is_below(@at(first, second))
}

// Returns `start`, or a later count that misses too. Its strides double, to get through billions.
fn leap(start: Int, last: Int, misses: fn(Int) -> Bool) -> Int {
  claim result == start or (start < result <= last and misses(result))

  var reached = start, stride = 1
  while reached + stride <= last and misses(reached + stride) {
    reached += stride
    stride *= 2
  }

  reached
}

// Which whole totals could lie behind a mean of whole-number answers, or behind a percentage.
import big { Integer }
import ./exact { Fractions, Span, Whole }
import ./figure { Figure, Rounding }

// The lowest and the highest answer that a question allows.
pub data Scale { lowest: Int, highest: Int } where lowest < highest

// Returns what `count` answers on this scale can add up to.
pub fn Scale.totals(self, count: Integer) -> Span {
  Span { first: count.mul_int(@lowest), last: count.mul_int(@highest) }
}

// Returns every total of `count` whole-number answers whose average may be printed as `mean`.
pub fn totals_behind(mean: Figure, count: Integer, scale: Scale?, rounding: Rounding) -> Span {
  claim every total: Whole {
    result.has(total.value)
      == (mean.stands_for(total.value, count.value(), rounding)
        and can_add_up_to(total.value, count.value(), scale))
  }

  totals = mean.totals(count, rounding)
  ends = scale else return totals
  totals.overlap(ends.totals(count))
}

pub spec fn can_add_up_to(total: Int, count: Int, scale: Scale?) -> Bool {
  if scale is some(ends) { count * ends.lowest <= total <= count * ends.highest } else { true }
}

// Returns every number of cases out of `size` whose share may be printed as `percent`. If the
// manuscript states the number too, no other will do.
pub fn counts_behind(percent: Figure, size: Int, stated: Int?, rounding: Rounding) -> Span {
  claim every count: Whole {
    result.has(count.value)
      == (0 <= count.value <= size
        and percent.stands_for(100 * count.value, size, rounding)
        and if stated is some(only) { count.value == only })
  }

  percentages = percent.values(rounding)
  shares = Fractions { ..percentages, denominator: percentages.denominator.mul_int(100) }
  counts = shares.numerators_over(Integer.from_int(size)).overlap(Span.of(0, size))
  if stated is some(only) { counts.overlap(Span.of(only, only)) } else { counts }
}

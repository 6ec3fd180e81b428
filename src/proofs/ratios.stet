// Why the search in ratios.stet passes over no counts that give a figure.
part of ratios

// The ratio of two counts is `above / below`, as a textbook defines it.
spec fn Ratio.above(self, x: Int, y: Int) -> Int {
  if @measure is :odds_ratio { x * (@b.size - y) } else { x * @b.size }
}

spec fn Ratio.below(self, x: Int, y: Int) -> Int {
  if @measure is :odds_ratio { y * (@a.size - x) } else { y * @a.size }
}

spec fn Ratio.allows(self, x: Int, y: Int) -> Bool {
  @a.fewest <= x <= @a.most and @b.fewest <= y <= @b.most
}

spec fn Ratio.gives(self, x: Int, y: Int, values: Fractions) -> Bool {
  values.has(@above(x, y), @below(x, y))
}

spec fn Ratio.gives_less(self, x: Int, y: Int, values: Fractions) -> Bool {
  (scaled, end) = (@above(x, y) * values.denominator.value(), values.low.value() * @below(x, y))
  if values.includes_ends { scaled < end } else { scaled <= end }
}

spec fn Ratio.gives_more(self, x: Int, y: Int, values: Fractions) -> Bool {
  (scaled, end) = (@above(x, y) * values.denominator.value(), values.high.value() * @below(x, y))
  if values.includes_ends { scaled > end } else { scaled >= end }
}

proof fn so_do_fewer(ratio: Ratio, first: Int, second: Int, values: Fractions) {
  require ratio.allows(first, second)
    and values.denominator.value() > 0
    and ratio.gives_less(first, second, values)
  claim every x in ratio.a.fewest..=first {
    every y in second..=ratio.b.most { not ratio.gives(x, y, values) }
  }
}

proof fn so_do_more(ratio: Ratio, first: Int, second: Int, values: Fractions) {
  require ratio.allows(first, second)
    and values.denominator.value() > 0
    and ratio.gives_more(first, second, values)
  claim every x in first..=ratio.a.most {
    every y in ratio.b.fewest..=second { not ratio.gives(x, y, values) }
  }
}

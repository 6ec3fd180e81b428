// Why the search in ratios.stet passes over no counts that give a figure.
part of ratios

// The ratio of two counts is `above / below`, as a textbook defines it.
spec fn Ratio.above(self, x: Int, y: Int) -> Int {
  if @measure is :odds_ratio { x * (@b.size - y) } else { x * @b.size }
}

spec fn Ratio.below(self, x: Int, y: Int) -> Int {
  if @measure is :odds_ratio { y * (@a.size - x) } else { y * @a.size }
}

spec fn Ratio.allows(self, x: Int, y: Int) -> Bool {
  @a.fewest <= x <= @a.most and @b.fewest <= y <= @b.most
}

spec fn Ratio.gives(self, x: Int, y: Int, values: Fractions) -> Bool {
  values.has(@above(x, y), @below(x, y))
}

spec fn Ratio.gives_less(self, x: Int, y: Int, values: Fractions) -> Bool {
  (scaled, end) = (@above(x, y) * values.denominator.value(), values.low.value() * @below(x, y))
  if values.includes_ends { scaled < end } else { scaled <= end }
}

spec fn Ratio.gives_more(self, x: Int, y: Int, values: Fractions) -> Bool {
  (scaled, end) = (@above(x, y) * values.denominator.value(), values.high.value() * @below(x, y))
  if values.includes_ends { scaled > end } else { scaled >= end }
}

proof fn so_do_fewer(ratio: Ratio, first: Int, second: Int, values: Fractions) {
  require ratio.allows(first, second)
    and values.denominator.value() > 0
    and ratio.gives_less(first, second, values)
  claim every x in ratio.a.fewest..=first {
    every y in second..=ratio.b.most { not ratio.gives(x, y, values) }
  } by {
    rises(ratio, x, y, first, second, values)
  }
}

proof fn so_do_more(ratio: Ratio, first: Int, second: Int, values: Fractions) {
  require ratio.allows(first, second)
    and values.denominator.value() > 0
    and ratio.gives_more(first, second, values)
  claim every x in first..=ratio.a.most {
    every y in ratio.b.fewest..=second { not ratio.gives(x, y, values) }
  } by {
    rises(ratio, first, second, x, y, values)
  }
}

proof fn rises(ratio: Ratio, x: Int, y: Int, more: Int, fewer: Int, values: Fractions) {
  require ratio.allows(x, y) and ratio.allows(more, fewer) and x <= more and fewer <= y
  require values.denominator.value() > 0
  claim if ratio.gives_less(more, fewer, values) { ratio.gives_less(x, y, values) }
  claim if ratio.gives_more(x, y, values) { ratio.gives_more(more, fewer, values) }

  prove 0 < ratio.above(x, y) <= ratio.above(more, fewer)
  prove 0 < ratio.below(more, fewer) <= ratio.below(x, y)

  scaling_keeps_order(ratio.above(x, y), ratio.above(more, fewer), values.denominator.value())
  prove if values.low.value() >= 0 {
    values.low.value() * ratio.below(more, fewer) <= values.low.value() * ratio.below(x, y)
  }

  prove if values.high.value() >= 0 {
    values.high.value() * ratio.below(more, fewer) <= values.high.value() * ratio.below(x, y)
  }
}

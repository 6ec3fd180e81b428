fn between(a: i16, b: i16) -> Interval { Interval.of(a).hull(Interval.of(b)) }

test "a range holds the true value, where a float would miss it" {
  tenth = Interval.of(1).over(Interval.of(10))
  expect tenth.plus(tenth).plus(tenth).times(Interval.of(10)).has(3.0)
  expect Interval.of(2).sqrt().squared().has(2.0)
}

test "a result holds that of any two values" (a: [i16; 3], b: [i16; 3]) {
  xs = a.sorted()
  ys = b.sorted()
  (left, x) = (between(xs[0], xs[2]), F64(xs[1]))
  (right, y) = (between(ys[0], ys[2]), F64(ys[1]))
  expect left.plus(right).has(x + y)
  expect left.minus(right).has(x - y)
  expect left.squared().has(x * x)
  expect left.abs().times(right.abs()).has((x * y).abs())
  if y != 0.0 { expect left.abs().over(right.abs()).has((x / y).abs()) }
}

test "the size of a range across zero starts at zero" {
  expect between(-3, 2).abs() == between(0, 3)
  expect between(-3, -2).abs() == between(2, 3)
}

test "ranges that touch overlap" {
  expect between(1, 2).overlap(between(2, 3)) == Interval.of(2)
  expect between(1, 2).overlap(between(3, 4)) is none
}

test "dividing by what may be zero has no upper limit" {
  expect between(0, each(0, 1)).over(between(0, 1)).high == F64.infinity()
}

test "a logarithm and a power undo each other" (a: u16) {
  number = Interval.of(Int(a) + 1)
  expect number.ln().exp().has(number.low)
}

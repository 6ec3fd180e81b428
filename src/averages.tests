import decimal
import ./helpers { printed }

fn describe(span: Span) -> Text {
  if span.is_empty() { "none" } else { "{span.first} to {span.last}" }
}

fn totals(mean: Str, count: Int, scale: Scale? = none, rounding: Rounding = :nearest) -> Text {
  describe(totals_behind(printed(mean), Integer.from_int(count), scale, rounding))
}

fn counts(percent: Str, size: Int, rounding: Rounding = :nearest) -> Text {
  describe(counts_behind(printed(percent), size, none, rounding))
}

test "28 whole answers can average 5.18 or 5.21, but not 5.19" {
  expect totals("5.18", 28) == "145 to 145"
  expect totals("5.19", 28) == "none"
  expect totals("5.21", 28) == "146 to 146"
}

test "a trailing zero can make a mean unattainable" {
  expect totals("5.2", 28) == "145 to 147"
  expect totals("5.20", 28) == "none"
}

test "a tie may go either way, even where a float would tip it" {
  expect totals(each("1.00", "1.01"), 200).contains("201")
  expect totals(each("2.67", "2.68"), 40) == "107 to 107"
  expect totals(each("-2.67", "-2.68"), 40) == "-107 to -107"
  expect counts(each("6.2", "6.3"), 16) == "1 to 1"
}

test "a mean has to lie on its scale" {
  scale = Scale { lowest: 1, highest: 7 }
  expect totals("7.0", 100, scale) == "695 to 700"
  expect totals(each("0.9", "7.1"), 100, scale) == "none"
}

test "a percentage has to be a count between nobody and everyone" {
  expect counts("33.3", 40) == "none"
  expect counts("0", 1000) == "0 to 5"
  expect counts("100", 1000) == "995 to 1000"
  expect counts(each("-10", "110"), 10) == "none"
}

test "cutting digits off takes any rounding" {
  expect counts("66.6", 3) == "none"
  expect counts("66.6", 3, :any) == "2 to 2"
  expect counts("50.1", 2, :any) == "none"
}

type FewPlaces = Int where 0 <= it <= 6

test "a mean of real answers leads back to their total" (
  first: i16,
  others: List<i16>,
  places: FewPlaces,
  mode: Round,
) {
  total = others.sum(answer => Int(answer)) + first
  count = others.size + 1
  units = total.mul_div(Int(10).pow(places), count, mode) else panic("it's small")
  rounding: Rounding = if mode is :half_up | :half_down | :half_even { :nearest } else { :any }
  found =
    totals_behind(printed(decimal.text(units, places)), Integer.from_int(count), none, rounding)
  expect found.first.sub_int(total).sign() <= 0 <= found.last.sub_int(total).sign()
}

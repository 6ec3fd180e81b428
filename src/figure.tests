import ./helpers { printed }

// Returns the first and last number of thousandths that a figure stands for.
fn thousandths(text: Str, rounding: Rounding = :nearest) -> Text {
  totals = printed(text).totals(Integer.from_int(1000), rounding)
  if totals.is_empty() { "none" } else { "{totals.first} to {totals.last}" }
}

test "trailing zeros count as precision" {
  expect thousandths("3") == "2500 to 3500"
  expect thousandths("3.0") == "2950 to 3050"
  expect thousandths("3.00") == "2995 to 3005"
  expect thousandths("3.000") == "3000 to 3000"
}

test "any rounding reaches up to the next figure, but not as far as it" {
  expect thousandths("3.50", :any) == "3491 to 3509"
  expect thousandths("-3.50", :any) == "-3509 to -3491"
}

test "signs, bare points and exponents" {
  expect thousandths(".05") == "45 to 55"
  expect thousandths("-0.00") == "-5 to 5"
  expect thousandths("-1.2") == "-1250 to -1150"
  expect thousandths("5.0e-2") == "50 to 50"
  expect thousandths("1.2e3") == "1150000 to 1250000"
  expect thousandths("2.2e-16") == "none"
}

test "digits beyond a float's are kept" {
  expect thousandths("3.000000000000000000000000") == "3000 to 3000"
  expect thousandths("3.000000000000000000000001") == "none"
}

type Digit = Int where 0 <= it <= 9
type Digits = List<Digit> where it.size <= 20

// The claims on Figure say what a figure is once it's read, but not that any text is read.
test "any number within the limits is read" (whole: Digits, fraction: Digits, exponent: i8?) {
  digits = (whole + fraction).map(digit => "{digit}").join("") + each("0", "5", "000")
  ending = if exponent is some(power) { "{each("e", "E")}{power / 2}" } else { "" }
  text = "{each("", "-", "+")}{digits[..whole.size]}.{digits[whole.size..]}{ending}"
  expect Figure.read(text) is some(figure) and figure.float() == text.to_float()
}

test "what isn't a figure" {
  expect Figure.read(each("", ".", "-", "1,5", "1 2", "nan", "inf", "1e100", "1e-5001")) is none
  expect Figure.read(each("1e99999999999999999999", "1e-99999999999999999999")) is none
}

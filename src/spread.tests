import big { Integer }
import ./helpers { is_near, printed, standard_error }
import ./summary { PositiveCount }

test "a standard error's SD is shown to the same places" {
  expect standard_error("0.22").row_text(30) == "SE = 0.22 (SD 1.20)"
  expect standard_error("1.2").row_text(12) == "SE = 1.2 (SD 4.2)"
  expect standard_error(".240").row_text(25) == "SE = .240 (SD 1.200)"
  expect standard_error("2").row_text(2) == "SE = 2 (SD 3)"
  expect standard_error("0.00").row_text(30) == "SE = 0.00 (SD 0.00)"
  expect standard_error("2.2e-3").row_text(30) == "SE = 2.2e-3 (SD 0.0120)"
  expect standard_error("2e2").row_text(30) == "SE = 2e2 (SD 1095)"
}

test "a standard error with no sample size is shown alone" {
  expect standard_error("0.22").row_text(none) == "SE = 0.22"
}

test "the SD is right beyond a float's digits" {
  expect standard_error("1.{"0".repeat(30)}")
    .row_text(2)
    .ends_with("(SD 1.414213562373095048801688724210)")
}

test "the SD that's shown is less than half a digit from SE × √n" (
  units: u32,
  size: PositiveCount,
) {
  row = standard_error("{units}e-3").row_text(size)
  shown = printed((row.cut_text("(SD ").1 else "").trim_suffix(")"))
  square = Integer.from_int(units).pow(2).mul_int(size)
  squares = shown.values(:nearest).signed_squares().numerators_over(Integer.from_int(1_000_000))
  expect shown.places == 3 and squares.nearest_to(square) == square
}

test "a standard error's rounding is multiplied along with it" {
  expect is_near(standard_error("0.2").deviations(100, :nearest), 1.5, 2.5)
  expect is_near(standard_error("0.20").deviations(100, :nearest), 1.95, 2.05)
  expect is_near(standard_error("0.2").deviations(100, :any), 1.0, 3.0)
  expect is_near(standard_error("0.0").deviations(100, :nearest), 0.0, 0.5)
}

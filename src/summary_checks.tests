import ./helpers { queries, verdicts }
import ./clauses { Line }

fn checked(text: Str, rounding: Rounding = :nearest) -> List<Finding> {
  check_summary(Summary.read(Line.read(text)), rounding)
}

test "an unattainable mean is queried, with the nearest attainable ones" {
  expect queries(checked("n = 28, M = 5.19, whole 1 to 7"))
    == "We could not reproduce M = 5.19 from n = 28, with whole-number answers on a scale of 1 to 7. "
      + "The nearest attainable mean is 5.18 or 5.21. "
      + "Could you please check the mean and the number of answers behind it?"
  expect queries(checked("n = 28, M = -0.02, whole")).contains("mean is -0.04 or 0.00.")
  expect queries(checked("n = 28, M = 7.5, whole 1 to 7")).contains("mean is 7.0.")
}

test "more items make more means attainable" {
  expect verdicts(checked("n = 28, M = 5.19, whole, items = 3")) == "consistent"
}

test "a deviation is checked along with its mean" {
  expect verdicts(checked("n = 5, M = 3.00, SD = 0.71, whole")) == "consistent, consistent"
  expect verdicts(checked("n = 5, M = 3.00, SD = 0.87, whole")) == "consistent, none_seen"
  expect verdicts(checked("n = 5, M = 3.01, SD = 0.71, whole")) == "none_seen, mean_queried"
  expect verdicts(checked("n = 5, SD = 0.87, whole")) == "no_mean"
  expect verdicts(checked("n = 1, M = 3, SD = 0, whole")) == "consistent, too_few_cases"
}

test "a deviation is queried if it suits neither the scale nor any of the mean's totals" {
  expect verdicts(checked("n = 10, M = 3.00, SD = 2.16, whole")) == "consistent, consistent"
  expect verdicts(checked("n = 10, M = 3.00, SD = 2.16, whole 1 to 5")) == "consistent, none_seen"

  // Five answers that aren't all the same have an SD of at least 0.447.
  expect verdicts(checked("n = 5, M = 3, SD = 0.30, whole")) == "consistent, none_seen"
}

test "a standard error is checked as a deviation is" {
  // The answers 2 3 3 3 4 have an SE of 0.316, and 2 2 3 4 4 have 0.447.
  expect verdicts(checked("n = 5, M = 3.00, SE = 0.32, whole")) == "consistent, consistent"
  expect verdicts(checked("n = 5, M = 3.00, SE = 0.31, whole")) == "consistent, none_seen"
  expect verdicts(checked("n = 5, M = 3.00, SE = 0.31, whole", :any)) == "consistent, consistent"
  expect verdicts(checked("n = 5, M = 3.01, SE = 0.32, whole")) == "none_seen, mean_queried"
  expect verdicts(checked("n = 5, SE = 0.31, whole")) == "no_mean"
  expect verdicts(checked("n = 1, M = 3, SE = 0, whole")) == "consistent, too_few_cases"
  expect verdicts(checked("M = 3, SE = 50, whole 1 to 7")) == "no_sample_size, no_sample_size"
}

test "a standard error that's a tie may be rounded either way" {
  // The answers 1 1 1 2 have an SE of exactly 0.25.
  expect verdicts(checked("n = 4, M = 1.25, SE = {each("0.2", "0.3")}, whole 1 to 2"))
    == "consistent, consistent"
  expect verdicts(checked("n = 4, M = 1.25, SE = {each("0.1", "0.20", "0.4")}, whole 1 to 2"))
    == "consistent, none_seen"
}

test "a query names the kind of spread that was reported" {
  (name, full_name) = each(("SD", "sample standard deviation"), ("SE", "standard error"))
  expect queries(checked("n = 5, M = 3.00, {name} = 0.10, whole"))
    == "We could not reproduce {name} = 0.10 from n = 5, with whole-number answers. "
      + "We found no such answers with both M = 3.00 and that {full_name}. "
      + "Could you please check the {name} and how it was calculated?"
}

test "percentages, with and without a count" {
  expect verdicts(checked("n = 40, 32.5%, count = 13")) == "consistent"
  expect queries(checked("n = 40, 33.3%")).contains("percentage is 32.5% or 35.0%.")
  expect queries(checked("n = 40, 35%, count = 13")).contains("count, 13, gives 33%.")
  expect queries(checked("n = 10, 130%, count = 13")).contains("count, 13, is larger than n.")
}

test "a measurement isn't held to whole numbers" {
  expect verdicts(checked("n = 28, M = 5.19, SD = 0.01")) == "not_whole, not_whole"
}

test "without a sample size, even a figure off its scale is unchecked" {
  expect verdicts(checked("M = 9.99, SD = 50, whole 1 to 7, 120%"))
    == "no_sample_size, no_sample_size, no_sample_size"
}

type Answer = Int where -2 <= it <= 4
type FewPlaces = Int where 0 <= it <= 4

test "a true summary of real answers is never queried" (
  first_two: [[Answer; 3]; 2],
  others: List<[Answer; 3]>,
  places: FewPlaces,
) {
  items = each(1, 3)
  copies = each(1, 100_000)
  people = others + first_two
  scores = people.map(answers => F64(answers[..items].sum()) / F64(items))
  size = scores.size * copies
  mean = scores.sum() / F64(scores.size)
  deviation = (F64(copies) * scores.sum(score => (score - mean).powi(2)) / F64(size - 1)).sqrt()
  (name, spread) = each(("SD", deviation), ("SE", deviation / F64(size).sqrt()))
  figures = "M = {mean.to_fixed(places)}, {name} = {spread.to_fixed(places)}"
  expect verdicts(checked("n = {size}, {figures}, whole -2 to 4, items = {items}"))
    == "consistent, consistent"
}

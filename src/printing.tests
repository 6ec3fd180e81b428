import ./helpers { printed }

test "a statistic gets one more place than was reported" {
  expect statistic_range(Interval { low: 2.31649, high: 2.4 }, printed("2.50")) == "2.316 to 2.400"
  expect statistic_range(Interval.around(4.0, 4.0), printed("1")) == "4.00"
  expect statistic_range(Interval { low: 3.0, high: F64.infinity() }, printed("1"))
    == "3.00 or more"
}

test "a small p-value keeps its digits" {
  expect p_range(Interval { low: 0.000123, high: 1.0 }, printed(".05")) == ".000123 to 1.00"
  expect p_range(Interval.at(0.123456), printed(".1234")) == ".12346"
  expect p_range(Interval.at(6.5103e-121), printed(".05")) == "6.51e-121"
  expect p_range(Interval.at(0.0), printed(".05")) == "at most 1.00e-290"
}

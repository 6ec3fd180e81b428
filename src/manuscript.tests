import ./helpers { mistakes }

test "comments and blank lines are passed over, and still counted" {
  entries = read_entries("\u{feff}# Study 1\r\n\r\nGroup #1: n = 28\r\n  # end")
  expect entries.map(entry => "{entry.line_number} {entry.label}") == ["3 Group #1"]
}

test "every line that can't be read is reported" {
  expect mistakes("x\nn = 3\ny") == "1: can't read \"x\"\n3: can't read \"y\""
}

import ./helpers { mistakes }

test "comments and blank lines are passed over, and still counted" {
  entries = read_entries("\u{feff}# Study 1\r\n\r\nGroup #1: n = 28\r\n  # end")
  expect entries.map(entry => "{entry.line_number} {entry.label}") == ["3 Group #1"]
}

test "every line that can't be read is reported" {
  expect mistakes("x\nn = 3\ny") == "1: can't read \"x\"\n3: can't read \"y\""
}

test "neither a comment nor a label runs past any kind of line break" {
  line_break = each("\n", "\r\n", "\r", "\u{b}", "\u{c}", "\u{85}", "\u{2028}", "\u{2029}")
  entries = read_entries("# Table 1{line_break}33.3%{line_break}A: n = 40, 35%{line_break}")
  expect entries.map(entry => "{entry.line_number} {entry.label}") == ["2 ", "3 A"]
}

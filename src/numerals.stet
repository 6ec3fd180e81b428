// What the text of a number such as -3.50e2 means. Only claims use these.

// Returns the digits that it shows, as one whole number with its sign: -350.
pub spec fn signed_digits(text: [u8]) -> Int {
  size = value_of_digits(before_point(text) + after_point(text), 10)
  if text.starts_with("-") { -size } else { size }
}

// Returns the power of ten that its last digit is worth, even if that digit is a zero.
pub spec fn last_place(text: [u8]) -> Int { exponent(text) - after_point(text).size }

pub spec fn before_point(text: [u8]) -> [u8] { mantissa(text).cut('.').0 }

pub spec fn after_point(text: [u8]) -> [u8] { mantissa(text).cut('.').1 else [] }

pub spec fn exponent(text: [u8]) -> Int {
  at = text.find_where(byte => byte is 'e' | 'E') else return 0
  parsed_int(text[at + 1..]) else 0
}

// Returns what's between the sign and the exponent.
spec fn mantissa(text: [u8]) -> [u8] {
  start = Int(text.starts_with("-") or text.starts_with("+"))
  text[start..text.find_where(byte => byte is 'e' | 'E') else text.size]
}

pub proof fn one_more_zero(text: [u8]) {
  require text.has('.') and not text.has('e') and not text.has('E')
  claim signed_digits(text + ['0']) == 10 * signed_digits(text)
  claim last_place(text + ['0']) == last_place(text) - 1 and last_place(text) <= 0
}

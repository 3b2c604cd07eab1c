// Says what a number is worth, in exact arithmetic. Only claims use this, so it's never run.

pub spec fn ten_to(power: Int) -> Int { Int(10).power(power) }

// The value of 10^exponent. Values are counted in units of 10^-(2^63), which is so small that every
// number in a file is a whole count of them.
pub spec fn scale(exponent: Int) -> Int {
  opaque

  claim result >= 1

  ten_to(exponent + (1 << 63))
}

pub proof fn scale_up(low: Int, high: Int) {
  require -(1 << 63) <= low <= high
  claim scale(high) == scale(low) * ten_to(high - low)

  power_of_sum(10, low + (1 << 63), high - low)
}

pub proof fn scales_multiply(a: Int, b: Int) {
  require -(1 << 63) <= min(min(a, b), a + b)
  claim scale(a + b) * scale(0) == scale(a) * scale(b)

  if b >= 0 {
    scale_up(a, a + b)
    scale_up(0, b)
  } else {
    scale_up(a + b, a)
    scale_up(b, 0)
  }
}

pub spec fn sign_of(token: [u8]) -> Int {
  if token.first() == '-' { -1 } else { 1 }
}

pub spec fn unsigned(token: [u8]) -> [u8] {
  if token.first() is some('+' | '-') { token[1..] } else { token }
}

// Just digits, after any sign.
pub spec fn is_integer(token: [u8]) -> Bool {
  unsigned(token).size > 0 and every byte in unsigned(token) { byte.is_digit() }
}

pub spec fn integer_value(token: [u8]) -> Int {
  sign_of(token) * value_of_digits(unsigned(token), 10)
}

// The mantissa of -1.25e7 is 1.25, and its suffix is e7.
pub spec fn mantissa(token: [u8]) -> [u8] {
  rest = unsigned(token)
  rest[..rest.find_where(byte => byte is 'e' | 'E') else rest.size]
}

pub spec fn suffix(token: [u8]) -> [u8] { unsigned(token)[mantissa(token).size..] }

pub spec fn digits_in(text: [u8]) -> [u8] { text.filter(byte => byte.is_digit()) }

pub spec fn written_exponent(token: [u8]) -> Int {
  if suffix(token).size == 0 { 0 } else { integer_value(suffix(token)[1..]) }
}

// Digits, with at most one point among them.
pub spec fn is_mantissa(text: [u8]) -> Bool {
  digits_in(text).size > 0 and every at, byte in text { byte.is_digit() or text.find('.') == at }
}

pub spec fn is_number(token: [u8]) -> Bool {
  is_mantissa(mantissa(token))
    and (suffix(token).size == 0 or is_integer(suffix(token)[1..]))
    and written_exponent(token).abs() < 1_000_000_000_000_000_000
}

// A number that has no exponent, and no digit after its point.
pub spec fn is_whole(token: [u8]) -> Bool {
  is_number(token) and suffix(token).size == 0 and last_power(token) == 0
}

// The power of ten that the mantissa's last digit counts.
pub spec fn last_power(token: [u8]) -> Int {
  places = if mantissa(token).find('.') is some(point) {
    mantissa(token).size - point - 1
  } else {
    0
  }

  written_exponent(token) - places
}

pub spec fn value_of(token: [u8]) -> Int {
  opaque

  sign_of(token) * value_of_digits(digits_in(mantissa(token)), 10) * scale(last_power(token))
}

// Whether a value is within half a unit of the last digit that the expected token writes.
pub spec fn rounds_to(expected: [u8], found: Int) -> Bool {
  2 * (found - value_of(expected)).abs() <= scale(last_power(expected))
}

// All four arguments are values, so the product of two has an extra factor of `scale(0)`.
pub spec fn is_within(expected: Int, found: Int, absolute: Int, relative: Int) -> Bool {
  error = (found - expected).abs()
  error <= absolute or error * scale(0) <= relative * expected.abs()
}

// Reads numbers, and compares them exactly. No float is involved, so an error that's just at the
// limit is always allowed. Short numbers use machine integers, and the rest use long decimals.
import ./long_decimals { LongDecimal, sign_of_sum }

const head_digits = 18
const max_exponent = 999_999_999_999_999_999
const wide_digits = 37  // This many always fit in an i128.
const powers_of_ten: List<i128> = list_powers_of_ten()

fn list_powers_of_ten() -> List<i128> {
  var powers: List<i128> = [1]
  for power in 0..wide_digits { powers.push(powers[power] * 10) }
  powers
}

// The value significand * 10^exponent. The significand is 0, or has exactly `head_digits` digits.
pub type ShortDecimal { significand: Int = 0, exponent: Int = 0 }

pub type Number {
  text: [u8],
  head: ShortDecimal,           // the leading digits
  has_tail: Bool,               // whether any digit after those isn't 0
  pub readonly is_whole: Bool,  // whether it's written with no point and no exponent
}

// Returns 1 or -1, and what follows the sign.
inline fn cut_sign(text: [u8]) -> (Int, [u8]) {
  match text.first() {
    some('-') => (-1, text[1..])
    some('+') => (1, text[1..])
    else => (1, text)
  }
}

// Reads what follows a number's digits, such as "e-7".
fn parse_exponent(text: [u8]) -> Int? {
  if text.first() is not some('e' | 'E') { return none }
  (sign, digits) = cut_sign(text[1..])
  size = try digits.parse_digits(10)
  if size <= max_exponent { sign * Int(size) } else { none }
}

// Reads a token such as 7, -0.25, .5, 3. or +1.5E-9.
pub fn Number.parse(text: [u8]) -> Number? {
  (sign, unsigned) = cut_sign(text)
  var significand = 0, significant_digits = 0, has_tail = false, point: Int? = none, size = 0
  for byte in unsigned {
    if byte.is_digit() {
      if significant_digits < head_digits {
        significand = significand * 10 + Int(byte - '0')
      } else if byte != '0' {
        has_tail = true
      }

      significant_digits += Int(significand != 0)
    } else if byte == '.' and point is none {
      point = size
    } else {
      break
    }

    size += 1
  }

  if size == Int(point is not none) { return none }
  has_exponent = size < unsigned.size
  written_exponent = if has_exponent { try parse_exponent(unsigned[size..]) } else { 0 }
  decimal_places = if point is some(at) { size - at - 1 } else { 0 }
  head = if significand == 0 {
    ShortDecimal {}
  } else {
    ShortDecimal {
      significand: sign * significand
        * Int(powers_of_ten[max(head_digits - significant_digits, 0)]),
      exponent: written_exponent - decimal_places + significant_digits - head_digits,
    }
  }

  Number { text, head, has_tail, is_whole: point is none and not has_exponent }
}

const float_powers: List<F64> = List.filled_by(401, index => {
  "1e{index - 200}".to_float() else panic("a power of ten is a number")
})

// Is off by a few parts in 10^16, but gives 0 below 1e-182 and may give an infinity above 1e200.
pub fn ShortDecimal.estimate(self) -> F64 {
  if @exponent < -200 { return 0.0 }
  F64(@significand) * (float_powers.get(@exponent + 200) else F64.infinity())
}

pub fn Number.estimate(self) -> F64 { @head.estimate() }

// Returns none unless the value is whole, and has at most `head_digits` digits.
pub fn Number.to_int(self) -> Int? {
  if @has_tail or not (-head_digits < @head.exponent <= 0) { return none }
  scale = Int(powers_of_ten[-@head.exponent])
  if @head.significand % scale == 0 { @head.significand / scale } else { none }
}

// `digits` are a number's significant digits as text, and `head` is its head.
fn long_decimal(head: ShortDecimal, digits: [u8]) -> LongDecimal {
  LongDecimal {
    sign: head.significand.sign(),
    digits: digits.reversed().map(digit => digit - '0'),
    exponent: head.exponent + head_digits - digits.size,
  }
}

fn ShortDecimal.long(self) -> LongDecimal { long_decimal(self, "{@significand.abs()}") }

fn Number.long(self) -> LongDecimal {
  end = @text.find_where(byte => byte is 'e' | 'E') else @text.size
  digits = @text[..end].filter(byte => byte.is_digit())
  long_decimal(@head, digits[digits.skip(0, "0")..])
}

// Returns -1, 0 or 1, as this number is less than, equal to or greater than the other.
pub inline fn Number.compare(self, other: Number) -> Int {
  (a, b) = (@head, other.head)
  if a.exponent != b.exponent and a.significand.sign() == b.significand.sign() {
    return (a.exponent - b.exponent).sign() * a.significand.sign()
  }

  if a.significand != b.significand { return (a.significand - b.significand).sign() }
  if @has_tail or other.has_tail { @compare_long(other) } else { 0 }
}

fn Number.compare_long(self, other: Number) -> Int {
  sign_of_sum([@long(), other.long().negated()])
}

pub fn Number.equals(self, other: Number) -> Bool { @compare(other) == 0 }

// Returns a sort key that agrees with `compare`, except that it ties numbers that are very close,
// or whose exponents are extreme.
pub fn Number.rough_order(self) -> Int {
  scale = @head.exponent.clamp(-1000, 1000)
  leading_bits = if scale == @head.exponent { @head.significand.abs() >> 10 } else { 0 }
  @head.significand.sign() * (((scale + 1001) << 50) + leading_bits)
}

// The value size * 10^exponent, where 0 <= size < 10^wide_digits.
data Amount { size: i128, exponent: Int }

// Returns size * 10^shift, or none if that's more than any Amount's size.
inline fn shifted(size: i128, shift: Int) -> i128? {
  if size == 0 { return 0 }
  if shift > wide_digits or size >= powers_of_ten[wide_digits - shift] { return none }
  size * powers_of_ten[shift]
}

inline fn Amount.is_at_most(self, limit: Amount) -> Bool {
  if @exponent >= limit.exponent {
    (shifted(@size, @exponent - limit.exponent) else return false) <= limit.size
  } else {
    @size <= (shifted(limit.size, limit.exponent - @exponent) else return true)
  }
}

// Returns none if the numbers are too long, or too unlike in size, for machine integers.
inline fn short_distance(left: Number, right: Number) -> Amount? {
  if left.has_tail or right.has_tail { return none }
  (a, b) = (left.head, right.head)
  if a.significand == 0 {
    return Amount { size: b.significand.abs(), exponent: b.exponent }
  }

  if b.significand == 0 or a.exponent == b.exponent {
    return Amount { size: (a.significand - b.significand).abs(), exponent: a.exponent }
  }

  (high, low) = if a.exponent > b.exponent { (a, b) } else { (b, a) }
  if high.exponent - low.exponent > head_digits { return none }
  aligned = high.significand * powers_of_ten[high.exponent - low.exponent]
  Amount { size: (aligned - low.significand).abs(), exponent: low.exponent }
}

// How far a number may be from the expected one. It has to be within either limit.
pub data Tolerance {
  absolute: ShortDecimal = ShortDecimal {},
  relative: ShortDecimal = ShortDecimal {},
}

// Reads one of a Tolerance's limits.
pub fn parse_limit(text: [u8]) -> ShortDecimal? {
  limit = try Number.parse(text)
  if limit.has_tail or limit.head.significand < 0 { none } else { limit.head }
}

fn is_within(expected: LongDecimal, take found: LongDecimal, limit: LongDecimal) -> Bool {
  var terms = [found, expected.negated(), limit.with_sign(-1)]
  if sign_of_sum(terms) > 0 { return false }
  terms[2].sign = 1
  sign_of_sum(terms) >= 0
}

fn Tolerance.allows_long(self, expected: LongDecimal, found: LongDecimal) -> Bool {
  is_within(expected, found, @absolute.long())
    or is_within(expected, found, @relative.long().times(expected))
}

pub fn Tolerance.allows(self, expected: Number, found: Number) -> Bool {
  if expected.is_whole { return expected.equals(found) }
  error = short_distance(expected, found) else return @allows_long(expected.long(), found.long())
  error.is_at_most(Amount { size: @absolute.significand, exponent: @absolute.exponent })
    or error.is_at_most(Amount {
      size: i128(@relative.significand) * expected.head.significand.abs(),
      exponent: @relative.exponent + expected.head.exponent,
    })
}

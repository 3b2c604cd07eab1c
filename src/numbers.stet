// Reads numbers, and compares them exactly. No float is involved, so an error that's just at the
// limit is always allowed. Short numbers use machine integers, and the rest use long decimals.
import ./long_decimals { LongDecimal, sign_of_sum }
import ./plain_numbers { digits_in, scale, ten_to }
import ./accuracy { Zoom, is_near_parts, limb }

part proofs/numbers

const head_digits = 18
const smallest_head = 100_000_000_000_000_000
pub const max_exponent = 999_999_999_999_999_999
const wide_digits = 37  // This many always fit in an i128.
const powers_of_ten: List<i128> = list_powers_of_ten()

fn list_powers_of_ten() -> List<i128> {
  var powers: List<i128> = [1]
  for power in 0..wide_digits { powers.push(powers[power] * 10) }
  powers
}

// The value significand * 10^exponent. The significand is 0, or has exactly `head_digits` digits.
pub type ShortDecimal { significand: Int = 0, exponent: Int = 0 }
  claim (@significand == 0 and @exponent == 0)
    or smallest_head <= @significand.abs() < 10 * smallest_head
  claim @exponent.abs() <= 2 * max_exponent

pub spec fn ShortDecimal.value(self) -> Int { @significand * scale(@exponent) }

pub type Number {
  text: [u8],
  head: ShortDecimal,           // the leading digits
  has_tail: Bool,               // whether any digit after those isn't 0
  pub readonly is_whole: Bool,  // whether it has no exponent, and no digit after any point
}
  claim plain_numbers.is_number(@text) and @is_whole == plain_numbers.is_whole(@text)
  claim is_head(@head.significand, @head.exponent, @has_tail, plain_numbers.value_of(@text))
  claim @head.significand == 0
    or @head.exponent + head_digits
      == plain_numbers.last_power(@text)
        + significant_size(digits_in(plain_numbers.mantissa(@text)))

pub spec fn Number.value(self) -> Int { plain_numbers.value_of(@text) }

// The value of a 1 in the place of the last digit that's written.
pub spec fn Number.unit(self) -> Int { scale(plain_numbers.last_power(@text)) }

// Returns 1 or -1, and what follows the sign.
inline fn cut_sign(text: [u8]) -> (Int, [u8]) {
  claim result.0 == plain_numbers.sign_of(text) and result.1 == plain_numbers.unsigned(text)

  match text.first() {
    some('-') => (-1, text[1..])
    some('+') => (1, text[1..])
    else => (1, text)
  }
}

// Reads what follows a number's digits, such as "e-7".
fn parse_exponent(text: [u8]) -> Int? {
  claim (result is not none)
    == (text.first() is some('e' | 'E')
      and plain_numbers.is_integer(text[1..])
      and plain_numbers.integer_value(text[1..]).abs() <= max_exponent)
  claim if result is some(exponent) {
    text.size > 0 and exponent == plain_numbers.integer_value(text[1..])
  }

  if text.first() is not some('e' | 'E') { return none }
  (sign, digits) = cut_sign(text[1..])
  size = try digits.parse_digits(10)
  if size <= max_exponent { sign * Int(size) } else { none }
}

// The first `size` bytes of a text, which are digits and at most one point. `significand` has the
// first `head_digits` of the significant digits.
data Mantissa { significand: Int, significant_digits: Int, has_tail: Bool, point: Int?, size: Int }

inline fn read_mantissa(unsigned: [u8]) -> Mantissa {
  claim 0 <= result.size <= unsigned.size and has_point_at(unsigned[..result.size], result.point)
  claim unsigned.get(result.size) is not some('0'..='9')
  claim unsigned.get(result.size) != '.' or result.point is not none
  claim is_summary(
    result.significand,
    result.significant_digits,
    result.has_tail,
    digits_in(unsigned[..result.size]),
  )

  var significand = 0, significant_digits = 0, has_tail = false, point: Int? = none, size = 0
  for _at, byte in unsigned {
    if byte.is_digit() {
      proof adds_digit(significand, significant_digits, has_tail, digits_in(unsigned[.._at]), byte)
      if significant_digits < head_digits {
        significand = significand * 10 + Int(byte - '0')
      } else if byte != '0' {
        has_tail = true
      }

      significant_digits += Int(significand != 0)
    } else if byte == '.' and point is none {
      point = size
    } else {
      break
    }

    size += 1
  }

  Mantissa { significand, significant_digits, has_tail, point, size }
}

// Reads a token such as 7, -0.25, .5, 3. or +1.5E-9.
pub fn Number.parse(text: [u8]) -> Number? {
  claim (result is not none) == plain_numbers.is_number(text)
  claim if result is some(number) {
    number.value() == plain_numbers.value_of(text)
      and number.is_whole == plain_numbers.is_whole(text)
      and number.unit() == scale(plain_numbers.last_power(text))
  }

  (sign, unsigned) = cut_sign(text)
  Mantissa { significand, significant_digits, has_tail, point, size } = read_mantissa(unsigned)
  proof mantissa_ends(text, size, point)
  if size == Int(point is not none) { return none }
  has_exponent = size < unsigned.size
  written_exponent = if has_exponent { try parse_exponent(unsigned[size..]) } else { 0 }
  decimal_places = if point is some(at) { size - at - 1 } else { 0 }
  proof summary_gives_head(text, significand, significant_digits, has_tail)
  proof lists_power(max(head_digits - significant_digits, 0))
  head = if significand == 0 {
    ShortDecimal {}
  } else {
    ShortDecimal {
      significand: sign * significand
        * Int(powers_of_ten[max(head_digits - significant_digits, 0)]),
      exponent: written_exponent - decimal_places + significant_digits - head_digits,
    }
  }

  Number { text, head, has_tail, is_whole: decimal_places == 0 and not has_exponent }
}

const float_powers: List<F64> = List.filled_by(401, index => {
  "1e{index - 200}".to_float() else panic("a power of ten is a number")
})

// Is off by a few parts in 10^16, but gives 0 below 1e-182 and may give an infinity above 1e200.
pub fn ShortDecimal.estimate(self) -> F64 {
  if @exponent < -200 { return 0.0 }
  F64(@significand) * (float_powers.get(@exponent + 200) else F64.infinity())
}

pub fn Number.estimate(self) -> F64 {
  claim accuracy.is_estimate(result, @value())

  proof head_gives_estimate(@head, @has_tail, @value())
  @head.estimate()
}

pub proof fn limit_has_estimate(size: Limit) {
  claim size.value() >= 0
    and size.estimate() >= 0.0
    and accuracy.is_estimate(size.estimate(), size.value())

  head_gives_estimate(size, false, size.value())
}

// Returns none unless the value is an integer, and has at most `head_digits` digits.
pub fn Number.to_int(self) -> Int? {
  claim if result is some(integer) {
    integer.abs() < 10 * smallest_head and @value() == integer * scale(0)
  }

  if @has_tail or not (-head_digits < @head.exponent <= 0) { return none }
  proof lists_power(-@head.exponent)
  proof plain_numbers.scale_up(@head.exponent, 0)
  unit = Int(powers_of_ten[-@head.exponent])
  if @head.significand % unit == 0 { @head.significand / unit } else { none }
}

// `digits` are a number's significant digits as text, and `head` is its head.
fn long_decimal(head: ShortDecimal, digits: [u8]) -> LongDecimal {
  proved require every digit in digits { digit.is_digit() }
  claim result.is_valid() and result.sign == head.significand.sign()
  claim result.top_power() == head.exponent + head_digits
  claim result.magnitude()
    == value_of_digits(digits, 10) * scale(head.exponent + head_digits - digits.size)

  reversed = digits.reversed().map(digit => digit - '0')
  proof reverses_digits(digits, reversed, 0)
  LongDecimal {
    sign: head.significand.sign(),
    digits: reversed,
    exponent: head.exponent + head_digits - digits.size,
  }
}

fn ShortDecimal.long(self) -> LongDecimal {
  claim is_long(result, @value())

  proof prints_head(@significand.abs())
  long_decimal(self, "{@significand.abs()}")
}

pub fn Number.long(self) -> LongDecimal {
  claim is_long(result, @value())

  end = @text.find_where(byte => byte is 'e' | 'E') else @text.size
  digits = @text[..end].filter(byte => byte.is_digit())
  proof sign_is_no_digit(@text, end)
  proof drops_zeros(digits)
  proof unfold plain_numbers.value_of(@text)
  long_decimal(@head, digits[digits.skip(0, "0")..])
}

// Returns -1, 0 or 1, as this number is less than, equal to or greater than the other.
pub inline fn Number.compare(self, other: Number) -> Int {
  claim result == (@value() - other.value()).sign()

  proof heads_give_order(self, other)
  proof heads_give_order(other, self)
  (a, b) = (@head, other.head)
  if a.exponent != b.exponent and a.significand.sign() == b.significand.sign() {
    return (a.exponent - b.exponent).sign() * a.significand.sign()
  }

  if a.significand != b.significand { return (a.significand - b.significand).sign() }
  if @has_tail or other.has_tail { @compare_long(other) } else { 0 }
}

fn Number.compare_long(self, other: Number) -> Int {
  claim result == (@value() - other.value()).sign()

  sign_of_sum([@long(), other.long().negated()])
}

pub fn Number.equals(self, other: Number) -> Bool {
  claim result == (@value() == other.value())

  @compare(other) == 0
}

// Returns a sort key that agrees with `compare`, except that it ties numbers that are very close,
// or whose exponents are extreme.
pub fn Number.rough_order(self) -> Int {
  scale = @head.exponent.clamp(-1000, 1000)
  leading_bits = if scale == @head.exponent { @head.significand.abs() >> 10 } else { 0 }
  @head.significand.sign() * (((scale + 1001) << 50) + leading_bits)
}

// The value size * 10^exponent, where 0 <= size < 10^wide_digits.
data Amount { size: i128, exponent: Int }

spec fn Amount.is_valid(self) -> Bool { 0 <= @size < ten_to(wide_digits) }

spec fn Amount.value(self) -> Int { @size * scale(@exponent) }

// Returns size * 10^shift, or none if that's more than any Amount's size.
inline fn shifted(size: i128, shift: Int) -> i128? {
  proved require size >= 0 and shift >= 0
  claim if result is some(product) {
    product == size * ten_to(shift)
  } else {
    size * ten_to(shift) >= ten_to(wide_digits)
  }

  proof {
    if shift > wide_digits {
      power_of_sum(10, wide_digits, shift - wide_digits)
    } else {
      lists_power(wide_digits - shift)
      power_of_sum(10, wide_digits - shift, shift)
    }
  }

  if size == 0 { return 0 }
  if shift > wide_digits or size >= powers_of_ten[wide_digits - shift] { return none }
  size * powers_of_ten[shift]
}

inline fn Amount.is_at_most(self, limit: Amount) -> Bool {
  proved require @is_valid() and limit.is_valid()
  claim result == (@value() <= limit.value())

  proof plain_numbers.scale_up(min(@exponent, limit.exponent), max(@exponent, limit.exponent))
  if @exponent >= limit.exponent {
    (shifted(@size, @exponent - limit.exponent) else return false) <= limit.size
  } else {
    @size <= (shifted(limit.size, limit.exponent - @exponent) else return true)
  }
}

// Returns none if the numbers are too unlike in size for machine integers.
inline fn short_distance(a: ShortDecimal, b: ShortDecimal) -> Amount? {
  claim if result is some(distance) {
    0 <= 2 * distance.size < ten_to(wide_digits)
      and distance.value() == (a.value() - b.value()).abs()
      and (b.significand == 0 or 0 <= b.exponent - distance.exponent <= head_digits)
  }

  proof lists_power(wide_digits)
  if a.significand == 0 {
    return Amount { size: b.significand.abs(), exponent: b.exponent }
  }

  if b.significand == 0 or a.exponent == b.exponent {
    return Amount { size: (a.significand - b.significand).abs(), exponent: a.exponent }
  }

  (high, low) = if a.exponent > b.exponent { (a, b) } else { (b, a) }
  if high.exponent - low.exponent > head_digits { return none }
  proof plain_numbers.scale_up(low.exponent, high.exponent)
  aligned = high.significand * powers_of_ten[high.exponent - low.exponent]
  Amount { size: (aligned - low.significand).abs(), exponent: low.exponent }
}

pub type Limit = ShortDecimal where it.significand >= 0

// Half a unit of the last digit that's written. This reads the text again, so that policies that
// never ask for it don't pay for a larger Number.
pub fn Number.half_unit(self) -> Limit {
  claim 2 * result.value() == @unit()

  (_, unsigned) = cut_sign(@text)
  Mantissa { point, size, .. } = read_mantissa(unsigned)
  proof mantissa_ends(@text, size, point)
  written_exponent = parse_exponent(unsigned[size..]) else 0
  last_power = written_exponent - if point is some(at) { size - at - 1 } else { 0 }
  proof plain_numbers.scale_up(last_power - head_digits, last_power)
  ShortDecimal { significand: 5 * smallest_head, exponent: last_power - head_digits }
}

// How far a number may be from the expected one. Any one of these allowances is enough.
pub data Tolerance {
  absolute: Limit = ShortDecimal {},
  relative: Limit = ShortDecimal {},
  allows_rounding: Bool = false,  // whether it may be off by the expected number's `half_unit`
}

// Reads one of a Tolerance's limits.
pub fn parse_limit(text: [u8]) -> Limit? {
  claim if result is some(parsed) {
    plain_numbers.is_number(text) and parsed.value() == plain_numbers.value_of(text)
  }

  limit = try Number.parse(text)
  if limit.has_tail or limit.head.significand < 0 { none } else { limit.head }
}

// Returns a count of places, on each side of the point, that's enough to write the least and the
// greatest value that's allowed, and those that round to the expected one.
pub fn Tolerance.places_for(self, expected: Number) -> Int {
  places = expected.text.size
    + [expected.head, @absolute, @relative].sum(part => part.exponent.abs() + head_digits)

  // The head of a zero, such as 0.0e-90, says nothing of where its last digit is.
  max(places, expected.half_unit().exponent.abs() + head_digits)
}

fn is_within(expected: LongDecimal, take found: LongDecimal, limit: LongDecimal) -> Bool {
  proved require can_add(expected) and can_add(found) and can_add(limit)
  claim result == ((found.value() - expected.value()).abs() <= limit.magnitude())

  var terms = [found, expected.negated(), limit.with_sign(-1)]
  if sign_of_sum(terms) > 0 { return false }
  terms[2].sign = 1
  sign_of_sum(terms) >= 0
}

pub spec fn Tolerance.covers(self, expected: Number, found: Int) -> Bool {
  plain_numbers.is_within(expected.value(), found, @absolute.value(), @relative.value())
    or (@allows_rounding and 2 * (found - expected.value()).abs() <= expected.unit())
}

fn Tolerance.allows_long(self, expected: Number, found: Number) -> Bool {
  claim result == @covers(expected, found.value())

  (wanted, got) = (expected.long(), found.long())
  (@allows_rounding and is_within(wanted, got, expected.half_unit().long()))
    or is_within(wanted, got, @absolute.long())
    or is_within(wanted, got, @relative.long().times(wanted))
}

inline fn ShortDecimal.amount(self) -> Amount { Amount { size: @significand, exponent: @exponent } }

inline fn Tolerance.allows_error(self, expected: Number, error: Amount) -> Bool {
  proved require error.is_valid() and not expected.has_tail
  claim result == @covers(expected, expected.value() + error.value())

  proof multiplies_heads(@relative, expected.head, error.value())
  error.is_at_most(@absolute.amount())
    or error.is_at_most(Amount {
      size: i128(@relative.significand) * expected.head.significand.abs(),
      exponent: @relative.exponent + expected.head.exponent,
    })
    or (@allows_rounding and error.is_at_most(expected.half_unit().amount()))
}

// Judges a number that has a tail by its head. Returns none if the tail might matter.
fn Tolerance.allows_head(self, expected: Number, found: Number) -> Bool? {
  claim if result is some(is_allowed) { is_allowed == @covers(expected, found.value()) }

  if expected.has_tail or not found.has_tail { return none }
  Amount { size, exponent } = try short_distance(expected.head, found.head)
  max_tail = powers_of_ten[found.head.exponent - exponent]
  proof counts_units(exponent, found.head.exponent)
  least = Amount { size: max(size - max_tail, 0), exponent }
  most = Amount { size: size + max_tail, exponent }
  prove 0 <= least.value() <= (found.value() - expected.value()).abs() <= most.value()
  if @allows_error(expected, most) { return true }
  if @allows_error(expected, least) { none } else { false }
}

pub fn Tolerance.allows(self, expected: Number, found: Number) -> Bool {
  claim result
    == if expected.is_whole {
      expected.value() == found.value()
    } else {
      @covers(expected, found.value())
    }

  if expected.is_whole { return expected.equals(found) }
  is_short = not (expected.has_tail or found.has_tail)
  if is_short and short_distance(expected.head, found.head) is some(error) {
    return @allows_error(expected, error)
  }

  @allows_head(expected, found) else @allows_long(expected, found)
}

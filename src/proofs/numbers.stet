part of numbers

proof fn lists_power(power: Int) {
  require 0 <= power <= wide_digits
  claim powers_of_ten[power] == ten_to(power)

  if power > 0 { lists_power(power - 1) }
}

spec fn has_point_at(text: [u8], point: Int?) -> Bool {
  (every at, byte in text {
    if point == at { byte == '.' } else { byte.is_digit() }
  })
    and (point is none or 0 <= (point else 0) < text.size)
    and digits_in(text).size == text.size - Int(point is not none)
}

// How many digits there are from the first that isn't 0.
spec fn significant_size(digits: [u8]) -> Int {
  claim 0 <= result <= digits.size

  if value_of_digits(digits, 10) == 0 { 0 } else { significant_size(digits[..digits.size - 1]) + 1 }
}

// Whether these are the digits' first significant ones, how many are significant, and whether any
// of the rest isn't 0.
spec fn is_summary(significand: Int, count: Int, has_tail: Bool, digits: [u8]) -> Bool {
  kept = min(count, head_digits)
  tail = value_of_digits(digits, 10) - significand * ten_to(count - kept)
  count == significant_size(digits)
    and (if count == 0 { significand == 0 } else { ten_to(kept - 1) <= significand < ten_to(kept) })
    and 0 <= tail < ten_to(count - kept)
    and has_tail == (tail > 0)
}

proof fn adds_digit(significand: Int, count: Int, has_tail: Bool, digits: [u8], digit: u8) {
  longer = if count < head_digits { significand * 10 + Int(digit) - '0' } else { significand }

  require is_summary(significand, count, has_tail, digits), digit.is_digit()

  claim is_summary(
    longer,
    count + Int(longer != 0),
    has_tail or (count >= head_digits and digit != '0'),
    digits + [digit],
  )
}

proof fn mantissa_ends(token: [u8], size: Int, point: Int?) {
  unsigned = plain_numbers.unsigned(token)

  require 0 <= size <= unsigned.size and has_point_at(unsigned[..size], point)
  require unsigned.get(size) is not some('0'..='9'), unsigned.get(size) != '.' or point is not none

  claim unsigned[..size].find('.') == point
  claim if unsigned.get(size) is none | some('e' | 'E') {
    plain_numbers.mantissa(token) == unsigned[..size]
      and plain_numbers.suffix(token) == unsigned[size..]
  } else {
    not plain_numbers.is_mantissa(plain_numbers.mantissa(token))
  }

  claim plain_numbers.is_mantissa(unsigned[..size]) == (size != Int(point is not none))
  claim plain_numbers.is_whole(token)
    == (size == unsigned.size
      and size != Int(point is not none)
      and (point else size - 1) == size - 1)
}

// Whether `value` is significand * 10^exponent, once any tail is cut off.
spec fn is_head(significand: Int, exponent: Int, has_tail: Bool, value: Int) -> Bool {
  tail = value.abs() - significand.abs() * scale(exponent)
  value.sign() == significand.sign() and 0 <= tail < scale(exponent) and has_tail == (tail > 0)
}

proof fn summary_gives_head(token: [u8], significand: Int, count: Int, has_tail: Bool) {
  digits = digits_in(plain_numbers.mantissa(token))
  last = plain_numbers.last_power(token)
  padded = significand * ten_to(max(head_digits - count, 0))
  exponent = if significand == 0 { 0 } else { last + count - head_digits }

  require is_summary(significand, count, has_tail, digits), last >= -2 * max_exponent

  claim significand == 0 or smallest_head <= padded < 10 * smallest_head
  claim is_head(
    plain_numbers.sign_of(token) * padded,
    exponent,
    has_tail,
    plain_numbers.value_of(token),
  )

  if significand == 0 { return }
  lists_power(head_digits - 1)
  if count < head_digits {
    plain_numbers.scale_up(exponent, last)
  } else {
    plain_numbers.scale_up(last, exponent)
    tail = value_of_digits(digits, 10) - significand * ten_to(count - head_digits)
    prove 0 <= tail * scale(last) < scale(exponent)
  }
}

spec fn can_add(term: LongDecimal) -> Bool {
  term.is_valid() and term.top_power() <= Int.max_value()
}

// Whether `long` has this value, and is small enough to multiply by another such.
spec fn is_long(long: LongDecimal, value: Int) -> Bool {
  long.is_valid()
    and long.top_power() <= 3 * max_exponent
    and long.value() == value
    and long.magnitude() == value.abs()
}

proof fn reverses_digits(digits: [u8], reversed: [u8], place: Int) {
  require reversed.size == digits.size, 0 <= place <= digits.size
  require every at, digit in reversed { digit <= 9 and digits[digits.size - 1 - at] == digit + '0' }
  decreases digits.size - place
  claim long_decimals.digits_from(reversed, place)
    == value_of_digits(digits[..digits.size - place], 10)

  if place < digits.size { reverses_digits(digits, reversed, place + 1) }
}

proof fn prints_head(size: Int) {
  require size == 0 or smallest_head <= size < 10 * smallest_head
  claim value_of_digits(decimal(size), 10) == size
    and every digit in decimal(size) { digit.is_digit() }
  claim size == 0 or decimal(size).size == head_digits

  decimal_back(size)
  number_reads_back(size, 0)
}

proof fn sign_is_no_digit(token: [u8], end: Int) {
  require end == (token.find_where(byte => byte is 'e' | 'E') else token.size)
  claim digits_in(token[..end]) == digits_in(plain_numbers.mantissa(token))

  start = token.size - plain_numbers.unsigned(token).size
  prove token[..end] == token[..start] + plain_numbers.mantissa(token)
}

proof fn drops_zeros(digits: [u8]) {
  zeros = digits.skip(0, ascii_set("0"))

  require every digit in digits { digit.is_digit() }

  claim value_of_digits(digits[zeros..], 10) == value_of_digits(digits, 10)
  claim significant_size(digits) == digits.size - zeros
}

proof fn heads_give_order(small: Number, large: Number) {
  (a, b) = (small.head, large.head)
  claim if a.exponent < b.exponent and b.significand != 0 {
    small.value().abs() < large.value().abs()
  }

  claim if a.exponent == b.exponent and a.significand.abs() < b.significand.abs() {
    small.value().abs() < large.value().abs()
  }

  if a.exponent < b.exponent {
    plain_numbers.scale_up(a.exponent, b.exponent)
    prove scale(b.exponent) >= 10 * scale(a.exponent)
  }
}

proof fn counts_units(low: Int, high: Int) {
  require -(1 << 63) <= low <= high <= low + head_digits
  claim powers_of_ten[high - low] * scale(low) == scale(high)
  claim 0 < 2 * powers_of_ten[high - low] < ten_to(wide_digits)

  lists_power(high - low)
  plain_numbers.scale_up(low, high)
}

proof fn multiplies_heads(limit: Limit, head: ShortDecimal, error: Int) {
  product = limit.significand * head.significand.abs() * scale(limit.exponent + head.exponent)
  claim (error <= product) == (error * scale(0) <= limit.value() * head.value().abs())

  plain_numbers.scales_multiply(limit.exponent, head.exponent)
}

proof fn head_gives_estimate(head: ShortDecimal, has_tail: Bool, value: Int) {
  require is_head(head.significand, head.exponent, has_tail, value)
  claim accuracy.is_estimate(head.estimate(), value)

  prove every zoom: Zoom { accuracy.is_estimate_at(head.estimate(), value, zoom) } by {
    head_is_near(head, has_tail, value, zoom)
  }

  estimate_is_product(head)
}

proof fn estimate_is_product(head: ShortDecimal) {
  claim identical(
    head.estimate(),
    if head.exponent < -200 { 0.0 } else { F64(head.significand) * float_power(head.exponent) },
  )
  claim if head.significand < 0 { head.estimate() <= 0.0 } else { head.estimate() >= 0.0 }

  powers_are_positive(head.exponent)
  if head.significand < 0 { prove F64(head.significand) <= -1.0 }
  if head.significand > 0 { prove F64(head.significand) >= 1.0 }
}

spec fn float_power(exponent: Int) -> F64 {
  if exponent > 200 {
    F64.infinity()
  } else if exponent < -200 {
    0.0
  } else {
    float_powers[exponent + 200]
  }
}

spec fn zoomed(significand: Int, exponent: Int, zoom: Zoom) -> F64 {
  (F64(significand) * float_power(exponent)).abs() * zoom.factor
}

proof fn powers_are_positive(exponent: Int) { claim float_power(exponent) >= 0.0 }

proof fn head_is_near(head: ShortDecimal, has_tail: Bool, value: Int, zoom: Zoom) {
  (significand, exponent) = (head.significand, head.exponent)
  (size, shift) = (significand.abs(), exponent - zoom.power + 18)
  count = accuracy.units(value, zoom)

  require is_head(significand, exponent, has_tail, value)

  claim accuracy.is_estimate_at(head.estimate(), value, zoom)

  estimate_is_product(head)
  if size == 0 {} else if shift > 18 {
    huge_estimate(significand, exponent, zoom)
  } else if shift >= 0 {
    plain_numbers.scale_up(zoom.power - 18, exponent)
    prove size * ten_to(shift) <= count < (size + 1) * ten_to(shift)
    if significand > 0 {
      positive_estimate(significand, shift, count / limb, count % limb, zoom)
    }

    if significand < 0 {
      negative_estimate(significand, shift, count / limb, count % limb, zoom)
    }
  } else {
    plain_numbers.scale_up(exponent, zoom.power - 18)
    prove count * ten_to(-shift) <= size < (count + 1) * ten_to(-shift)
    if shift >= -18 {
      small_estimate(significand, -shift, count, zoom)
    } else {
      power_of_sum(10, 18, -shift - 18)
      tiny_estimate(significand, exponent, zoom)
    }
  }
}

proof fn huge_estimate(significand: Int, exponent: Int, zoom: Zoom) {
  require smallest_head <= significand.abs() < 10 * smallest_head, exponent > zoom.power
  claim zoomed(significand, exponent, zoom) > 9e17

  prove float_power(exponent) >= float_power(zoom.power + 1) by {
    if exponent <= 200 { cases exponent }
  }

  if significand > 0 { prove F64(significand) >= 9.9e16 } else { prove F64(significand) <= -9.9e16 }
  cases zoom
}

proof fn positive_estimate(size: Int, shift: Int, whole: Int, fraction: Int, zoom: Zoom) {
  require 0 <= shift <= 18, smallest_head <= size < limb, 0 <= whole < limb, 0 <= fraction < limb
  require size * ten_to(shift) <= whole * limb + fraction < (size + 1) * ten_to(shift)
  claim is_near_parts(zoomed(size, zoom.power - 18 + shift, zoom), whole, fraction)

  cases zoom, shift
}

proof fn negative_estimate(significand: Int, shift: Int, whole: Int, fraction: Int, zoom: Zoom) {
  size = -significand

  require 0 <= shift <= 18, smallest_head <= size < limb, 0 <= whole < limb, 0 <= fraction < limb
  require size * ten_to(shift) <= whole * limb + fraction < (size + 1) * ten_to(shift)

  claim is_near_parts(zoomed(significand, zoom.power - 18 + shift, zoom), whole, fraction)

  cases zoom, shift
}

proof fn small_estimate(significand: Int, shift: Int, count: Int, zoom: Zoom) {
  size = significand.abs()

  require 0 < shift <= 18, size < 10 * smallest_head, 0 <= count <= size
  require count * ten_to(shift) <= size < (count + 1) * ten_to(shift)

  claim is_near_parts(zoomed(significand, zoom.power - 18 - shift, zoom), 0, count)

  cases zoom, shift
}

proof fn tiny_estimate(significand: Int, exponent: Int, zoom: Zoom) {
  require significand.abs() < 10 * smallest_head, exponent < zoom.power - 36
  claim is_near_parts(zoomed(significand, exponent, zoom), 0, 0)

  prove 0.0 <= float_power(exponent) <= float_power(zoom.power - 36) by {
    if exponent >= -200 { cases exponent }
  }

  cases zoom
}

// Why `read_window` gives an estimate of the token in its 32 bytes.
part of estimates

spec fn byte_of(word: u64, at: Int) -> u64 {
  require 0 <= at < 8

  (word >> (8 * at)) & 0xff
}

spec fn low_bytes(count: Int) -> u64 {
  require 0 <= count <= 8

  u64((1 << (8 * count)) - 1)
}

// How many of the word's lowest bytes are at most 9.
spec fn digit_count(word: u64) -> Int {
  claim 0 <= result <= 8
  claim every at in 0..8 { at >= result or byte_of(word, at) <= 9 }
  claim result == 8 or byte_of(word, result) > 9

  for at in 0..8 {
    if byte_of(word, at) > 9 { return at }
  }

  8
}

// The number whose eight digits are the word's bytes, lowest first.
spec fn word_value(word: u64) -> Int {
  var value = 0
  for at in 0..8 { value = 10 * value + Int(byte_of(word, at)) }
  value
}

spec fn are_digits(text: [u8]) -> Bool {
  every byte in text { byte.is_digit() }
}

spec fn number_in(digits: [u8]) -> Int { value_of_digits(digits, 10) }

proof fn joins_digits(high: [u8], low: [u8]) {
  require are_digits(low)
  decreases low.size
  claim number_in(high + low) == number_in(high) * ten_to(low.size) + number_in(low)
  claim number_in(low) < ten_to(low.size)
  claim if every digit in low { digit == '0' } { number_in(low) == 0 }

  if low.size == 0 { return }
  joins_digits(high, low[..low.size - 1])
}

proof fn word_has_digits(word: u64, digits: [u8]) {
  require digits.size == 8,
    every at in 0..8 {
      digits[at].is_digit() and Int(byte_of(word, at)) == digits[at] - '0'
    }

  claim word_value(word) == number_in(digits)

  unfold value_of_digits(digits, 10) 9
}

spec fn holds_bytes(word: u64, text: [u8], from: Int) -> Bool {
  0 <= from <= text.size - 8 and every at in 0..8 { byte_of(word, at) == text[from + at] }
}

proof fn subtracts_zeros(word: u64) {
  claim every at in 0..8 {
    (byte_of(word ^ zeros, at) <= 9) == ('0' <= byte_of(word, at) <= '9')
      and (byte_of(word ^ zeros, at) > 9 or byte_of(word ^ zeros, at) + '0' == byte_of(word, at))
  } by bits
}

proof fn masks_bytes(word: u64, count: Int) {
  require 0 <= count <= 8
  claim every at in 0..8 {
    byte_of(word & low_bytes(count), at) == if at < count { byte_of(word, at) } else { 0 }
  }

  claim (low_bytes(count) == u64.max_value()) == (count == 8)
  claim ((low_bytes(count) >> 8) & 1 == 1) == (count > 1)
}

proof fn skips_bytes(word: u64, count: Int) {
  rest = after(word, low_bytes(count))

  require 0 <= count <= 8

  claim rest & 0xff == byte_of(word, count % 8)
  claim (rest >> 8) & 0xff == if count == 7 { 0 } else { byte_of(word, count % 8 + 1) }
}

proof fn joins_pairs(pairs: u64) {
  fours = ((pairs *% ((u64(1) << 63) | (100 << 16) | 1)) >> 16) & 0x0000_7fff_0000_7fff

  require every at in 0..4 { (pairs >> (16 * at)) & 0xffff <= 99 }

  claim fours & 0xffff_ffff == 100 * (pairs & 0xffff) + ((pairs >> 16) & 0xffff)
  claim fours >> 32 == 100 * ((pairs >> 32) & 0xffff) + ((pairs >> 48) & 0xffff)
}

proof fn joins_fours(fours: u64) {
  require fours & 0xffff_ffff <= 9999, fours >> 32 <= 9999
  claim (fours *% ((10_000 << 32) | 1)) >> 32 == 10_000 * (fours & 0xffff_ffff) + (fours >> 32)
}

proof fn swaps_bytes(word: u64) {
  claim every at in 0..8 { byte_of(word.swap_bytes(), at) == byte_of(word, 7 - at) } by bits
}

// The window, with a 0 in place of its point and of each byte outside `start..end`.
spec fn zero_filled(window: [u8], start: Int, end: Int) -> [u8] {
  require window.size == 32, 0 <= start <= 8, 9 <= end <= 32
  claim result.size == 32
  claim every at in 0..32 {
    result[at] == if start <= at < end and at != 8 { window[at] } else { '0' }
  }

  repeated_byte('0', start)
    + window[start..8]
    + ['0']
    + window[9..end]
    + repeated_byte('0', 32 - end)
}

spec fn has_digits(window: [u8], start: Int, end: Int) -> Bool {
  window.size == 32
    and 0 <= start <= 8
    and 10 <= end <= 32
    and window[8] == '.'
    and every at in start..end { at == 8 or window[at].is_digit() }
}

spec fn usual_size(whole: Int, high: Int, low: Int) -> F64 {
  F64(whole) + (F64(high) * 1e-7 + F64(low) * 1e-15)
}

proof fn fills_digits(window: [u8], start: Int, end: Int) {
  filled = zero_filled(window, start, end)

  require has_digits(window, start, end)

  claim number_in(window[start..8] + window[9..end]) * ten_to(32 - end)
    == (
      (number_in(filled[..8]) * 10_000_000 + number_in(filled[8..16])) * 100_000_000
        + number_in(filled[16..24])
    ) * 100_000_000 + number_in(filled[24..])
  claim number_in(filled[..8]) < 100_000_000 and number_in(filled[8..16]) < 10_000_000
  claim number_in(filled[16..24]) < 100_000_000 and number_in(filled[24..]) < 100_000_000

  digits = window[start..8] + window[9..end]
  joins_digits([], filled[..start])
  joins_digits(filled[..start], digits)
  joins_digits(filled[..start] + digits, filled[end..])
  prove number_in(filled[..start] + digits + filled[end..]) == number_in(digits) * ten_to(32 - end)
  joins_digits([], filled[..8])
  joins_digits(['0'], filled[9..16])
  joins_digits(filled[..8], filled[9..16])
  joins_digits(filled[..8] + filled[9..16], filled[16..24])
  joins_digits(filled[..8] + filled[9..16] + filled[16..24], filled[24..])
}

proof fn is_plain_decimal(token: [u8], is_negative: Bool, whole: [u8], fraction: [u8]) {
  mantissa = whole + ['.'] + fraction

  require are_digits(whole), are_digits(fraction), fraction.size > 0
  require token == if is_negative { ['-'] + mantissa } else { mantissa }

  claim plain_numbers.is_number(token)
  claim plain_numbers.value_of(token)
    == (if is_negative { -1 } else { 1 }) * number_in(whole + fraction) * scale(-fraction.size)

  prove plain_numbers.unsigned(token) == mantissa
  prove plain_numbers.mantissa(token) == mantissa
  prove plain_numbers.digits_in(mantissa) == whole + fraction
}

proof fn usual_is_near(whole: u32, high: u32, low: u32, rest: u32, zoom: Zoom) {
  size = usual_size(whole, high, low)
  count = (((Int(whole) * 10_000_000 + high) * 100_000_000 + low) * 100_000_000 + rest)
    / ten_to(zoom.power + 5)

  require whole < 100_000_000, high < 10_000_000, low < 100_000_000, rest < 100_000_000

  claim 0.0 <= size <= 2e8 and accuracy.is_near(size * zoom.factor, count)

  prove 0.0 <= size <= 2e8
  if zoom is :usual {
    fraction = (Int(high) * 100_000_000 + low) * 1000 + rest / 100_000
    prove count / limb == whole and count % limb == fraction
    prove is_near_parts(size * 1.0, whole, fraction)
  } else if zoom is :large {
    prove count == 10 * Int(whole) + high / 1_000_000
    prove is_near_parts(size * 1e-17, 0, 10 * Int(whole) + high / 1_000_000)
  } else {
    prove count == 0
  }
}

proof fn usual_is_estimate(
  whole: u32,
  high: u32,
  low: u32,
  rest: u32,
  is_negative: Bool,
  value: Int,
) {
  size = usual_size(whole, high, low)
  count = ((Int(whole) * 10_000_000 + high) * 100_000_000 + low) * 100_000_000 + rest

  require whole < 100_000_000, high < 10_000_000, low < 100_000_000, rest < 100_000_000
  require (if is_negative { -value } else { value }) == count * scale(-23)

  claim is_estimate(if is_negative { -size } else { size }, value)

  usual_is_near(whole, high, low, rest, :usual)
  prove value.abs() == count * scale(-23) and (value == 0) == (count == 0)
  prove if count == 0 { size == 0.0 }
  prove every zoom: Zoom {
    is_estimate_at(if is_negative { -size } else { size }, value, zoom)
  } by {
    plain_numbers.scale_up(-23, zoom.power - 18)
    usual_is_near(whole, high, low, rest, zoom)
    prove units(value, zoom) * ten_to(zoom.power + 5)
      <= count
      < (units(value, zoom) + 1) * ten_to(zoom.power + 5)
    prove units(value, zoom) == count / ten_to(zoom.power + 5)
    prove identical(size.abs(), size) and identical((-size).abs(), size)
  }
}

proof fn digits_give_estimate(
  window: [u8],
  start: Int,
  end: Int,
  is_negative: Bool,
  whole: u32,
  high: u32,
  low: u32,
) {
  filled = zero_filled(window, start, end)
  size = usual_size(whole, high, low)

  require has_digits(window, start, end),
    not is_negative or (start > 0 and window[start - 1] == '-')
  require whole == number_in(filled[..8]),
    high == number_in(filled[8..16]),
    low == number_in(filled[16..24])

  claim estimates_token(
    if is_negative { -size } else { size },
    window[start - Int(is_negative)..end],
  )

  token = window[start - Int(is_negative)..end]
  fills_digits(window, start, end)
  is_plain_decimal(token, is_negative, window[start..8], window[9..end])
  plain_numbers.scale_up(-23, 9 - end)
  usual_is_estimate(
    whole,
    high,
    low,
    u32(number_in(filled[24..])),
    is_negative,
    plain_numbers.value_of(token),
  )
}

spec fn is_odd(word: u64) -> Bool { word & 1 == 1 }

// What the first word says: where the digits before the point start, and what comes before them.
proof fn reads_whole(window: [u8], first: u64, end: Int) {
  backward = first.swap_bytes()
  start = 8 - digit_count(backward ^ zeros)
  mask = leading_digits(backward ^ zeros)
  before = after(backward, mask)
  is_negative = before & 0xff == '-'

  require window.size == 32, holds_bytes(first, window, 0), 9 <= end <= 32
  require is_odd(space_bit(if is_negative { before >> 8 } else { before }))

  claim start > Int(is_negative)
    and plain.is_space(window[start - 1 - Int(is_negative)])
    and (not is_negative or window[start - 1] == '-')
  claim every at in start..8 { window[at].is_digit() }
  claim word_value((first ^ zeros) & mask.swap_bytes())
    == number_in(zero_filled(window, start, end)[..8])

  swaps_bytes(first)
  subtracts_zeros(backward)
  prove every at in start..8 {
    byte_of(backward, 7 - at) == window[at] and window[at].is_digit()
  }

  skips_bytes(backward, 8 - start)
  prove byte_of(backward, (8 - start) % 8) == window[7 - (8 - start) % 8]
  prove start > Int(is_negative)
  prove if is_negative { byte_of(backward, 9 - start) == window[start - 2] }
  masks_bytes(backward ^ zeros, 8 - start)
  swaps_bytes((backward ^ zeros) & mask)
  prove (first ^ zeros) & mask.swap_bytes() == ((backward ^ zeros) & mask).swap_bytes() by bits
  word_has_digits((first ^ zeros) & mask.swap_bytes(), zero_filled(window, start, end)[..8])
}

// What a later word says, if the digits reach it. The point counts as a 0.
proof fn reads_fraction(window: [u8], from: Int, word: u64) {
  end = from + digit_count(word ^ zeros)
  mask = leading_digits(word ^ zeros)

  require window.size == 32, 8 <= from <= 24
  require every at in 0..8 {
    byte_of(word, at) == if from + at == 8 { '0' } else { window[from + at] }
  }

  claim every at in from..end { at == 8 or window[at].is_digit() }
  claim if is_odd(space_bit(after(word, mask))) { end < from + 8 and plain.is_space(window[end]) }
  claim every at in 0..8 {
    Int(byte_of((word ^ zeros) & mask, at))
      == if from + at < end and from + at != 8 { Int(window[from + at]) - '0' } else { 0 }
  }

  subtracts_zeros(word)
  masks_bytes(word ^ zeros, end - from)

  skips_bytes(word, end - from)
}

proof fn point_is_zero(window: [u8], second: u64) {
  require holds_bytes(second, window, 8), window[8] == '.'
  claim every at in 0..8 {
    byte_of(second ^ (zeros ^ '0' ^ '.') ^ zeros, at) == if at == 0 { '0' } else { window[8 + at] }
  }
}

// Where the digits after the point end, given the words that follow it.
spec fn fraction_end(high: u64, third: u64, fourth: u64) -> Int {
  if digit_count(high) < 8 { return 8 + digit_count(high) }
  if digit_count(third ^ zeros) < 8 {
    16 + digit_count(third ^ zeros)
  } else {
    24 + digit_count(fourth ^ zeros)
  }
}

spec fn is_window(
  text: [u8],
  point: Int,
  first: u64,
  second: u64,
  third: u64,
  fourth: u64,
) -> Bool {
  opaque

  holds_bytes(first, text, point - 8)
    and holds_bytes(second, text, point)
    and holds_bytes(third, text, point + 8)
    and holds_bytes(fourth, text, point + 16)
    and text[point] == '.'
}

spec fn has_window(windows: [u64], index: Int, text: [u8], point: Int) -> Bool {
  0 <= index
    and 4 * index + 4 <= windows.size
    and is_window(
      text,
      point,
      windows[4 * index],
      windows[4 * index + 1],
      windows[4 * index + 2],
      windows[4 * index + 3],
    )
}

proof fn loads_window(text: [u8], point: Int) {
  window = text[point - 8..point + 24]

  require 8 <= point <= text.size - 24, text[point] == '.'

  claim is_window(
    text,
    point,
    window.load_le64(0),
    window.load_le64(8),
    window.load_le64(16),
    window.load_le64(24),
  )
}

pub proof fn finds_token(text: [u8], start: Int, point: Int, end: Int) {
  require 0 < start <= point < end < text.size,
    plain.is_space(text[start - 1]),
    plain.is_space(text[end])
  require every at in start..end { not plain.is_space(text[at]) }
  claim token_at(text, point) == text[start..end]
}

spec fn is_read(value: F64, text: [u8], point: Int) -> Bool {
  value == unusual or estimates_token(value, token_at(text, point))
}

proof fn reads_window(text: [u8], point: u32, first: u64, second: u64, third: u64, fourth: u64) {
  backward = first.swap_bytes()
  before = after(backward, leading_digits(backward ^ zeros))
  is_negative = before & 0xff == '-'
  high = second ^ (zeros ^ '0' ^ '.')
  end = fraction_end(high, third, fourth)
  last = if end >= 24 { fourth } else if end >= 16 { third } else { high ^ zeros }
  whole_word = (first ^ zeros) & leading_digits(backward ^ zeros).swap_bytes()
  high_word = high & leading_digits(high)
  low_word = if end >= 16 { (third ^ zeros) & leading_digits(third ^ zeros) } else { 0 }
  size = usual_size(word_value(whole_word), word_value(high_word), word_value(low_word))

  require is_window(text, point, first, second, third, fourth), end >= 10
  require is_odd(space_bit(if is_negative { before >> 8 } else { before }))
  require is_odd(space_bit(after(last, leading_digits(last ^ zeros))))

  claim estimates_token(if is_negative { -size } else { size }, token_at(text, point))

  unfold is_window(text, point, first, second, third, fourth)
  from = Int(point) - 8
  window = text[from..from + 32]
  start = 8 - digit_count(backward ^ zeros)
  reads_whole(window, first, end)
  reads_fractions(window, start, second, third, fourth)
  digits_give_estimate(
    window,
    start,
    end,
    is_negative,
    u32(word_value(whole_word)),
    u32(word_value(high_word)),
    u32(word_value(low_word)),
  )
  prove every at in from + start - Int(is_negative)..from + end {
    text[at] == window[at - from] and not plain.is_space(text[at])
  }

  finds_token(text, from + start - Int(is_negative), point, from + end)
  prove token_at(text, point) == window[start - Int(is_negative)..end]
}

proof fn reads_fractions(window: [u8], start: Int, second: u64, third: u64, fourth: u64) {
  high = second ^ (zeros ^ '0' ^ '.')
  end = fraction_end(high, third, fourth)
  last = if end >= 24 { fourth } else if end >= 16 { third } else { high ^ zeros }
  low_word = if end >= 16 { (third ^ zeros) & leading_digits(third ^ zeros) } else { 0 }

  require window.size == 32, window[8] == '.', 0 <= start <= 8, end >= 10
  require holds_bytes(second, window, 8),
    holds_bytes(third, window, 16),
    holds_bytes(fourth, window, 24)
  require is_odd(space_bit(after(last, leading_digits(last ^ zeros))))

  claim end < 32 and plain.is_space(window[end]) and every at in 9..end { window[at].is_digit() }
  claim word_value(high & leading_digits(high)) == number_in(zero_filled(window, start, end)[8..16])
  claim word_value(low_word) == number_in(zero_filled(window, start, end)[16..24])

  point_is_zero(window, second)
  prove high ^ zeros ^ zeros == high
  reads_fraction(window, 8, high ^ zeros)
  reads_fraction(window, 16, third)
  reads_fraction(window, 24, fourth)
  word_has_digits(high & leading_digits(high), zero_filled(window, start, end)[8..16])
  word_has_digits(low_word, zero_filled(window, start, end)[16..24])
}

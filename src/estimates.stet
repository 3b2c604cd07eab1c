// Reads decimals as floats, eight at a time. An estimate settles a comparison only where its error
// can't matter, and the rest are left to the exact arithmetic in `numbers`.
//
// An estimate is off by at most 2e-15 * (1 + its size), and it's infinite only for a number above
// 1e200. `accuracy` says how much of that is proved.
//
// NaN is `unknown`, and means that there's no estimate to go by. It neither allows a token nor
// rules one out, so the tokens themselves get compared. A token that isn't a number gets it here,
// and `targets` gives it to the numbers around one like `7.` in the answer.
import masks
import ./numbers { Number, Tolerance }
import ./plain
import ./plain_numbers { scale, ten_to }
import ./accuracy {
  Zoom, estimates_token, is_estimate, is_estimate_at, is_near_parts, is_target, limb, units,
}
import ./scanning

part proofs/estimates, proofs/windows

pub const unknown = F64.nan()

// This covers the errors in two estimates, in a limit, and in the arithmetic on them.
const slack = 5e-14

// A larger relative error would magnify an estimate's by more than the slack.
const max_relative = 4.0
pub const max_size = 1e100

// Estimates are only proved up to about this size, so above it they never allow a number.
const max_sure_size = 1e50

// `half_unit` is the most that a rounded answer allows any of its numbers. It only widens the
// reach: an estimate doesn't say where a number's last digit was, so exact arithmetic has to
// decide.
pub type Margins {
  absolute: F64,
  relative: F64,
  half_unit: F64,
  pub readonly tolerance: ProofOnly<Tolerance>,
}
  claim 0.0 <= @absolute <= max_sure_size and is_estimate(@absolute, @tolerance.absolute.value())
  claim 0.0 <= @relative <= max_relative and is_estimate(@relative, @tolerance.relative.value())

fn largest_half_unit(answer: [u8]) -> F64 {
  var largest = 0.0, at: Size = 0
  while at < answer.size {
    start = scanning.space_end(answer, at)
    at = scanning.token_end(answer, start)
    if Number.parse(answer[start..at]) is some(number) and not number.is_whole {
      largest = max(largest, number.half_unit().estimate())
    }
  }

  largest
}

// Returns none if the tolerance is too large for estimates.
pub fn Margins.of(tolerance: Tolerance, answer: [u8]) -> Margins? {
  claim if result is some(margins) { margins.tolerance == tolerance }

  proof numbers.limit_has_estimate(tolerance.absolute)
  proof numbers.limit_has_estimate(tolerance.relative)
  (absolute, relative) = (tolerance.absolute.estimate(), tolerance.relative.estimate())
  half_unit = if tolerance.allows_rounding { largest_half_unit(answer) } else { 0.0 }
  if absolute <= max_sure_size and relative <= max_relative and half_unit <= max_sure_size {
    Margins { absolute, relative, half_unit, tolerance: proof_only(tolerance) }
  } else {
    none
  }
}

inline fn Margins.limit(self, size: F64) -> F64 {
  if @relative * size > @absolute { @relative * size } else { @absolute }
}

pub inline fn Margins.surely_allow(self, expected: F64, found: F64) -> Bool {
  size = expected.abs()
  ((expected - found).abs() <= @limit(size) * (1.0 - slack) - slack * (size + 1.0))
    & (size <= max_sure_size)
}

// Estimates never allow a number that exact arithmetic wouldn't.
pub proof fn sure_is_right(margins: Margins, expected: F64, found: F64, wanted: [u8], token: [u8]) {
  require is_target(expected, wanted), estimates_token(found, token)
  require margins.surely_allow(expected, found)
  claim plain.is_close(wanted, token, margins.tolerance)

  unfold is_target(expected, wanted)
  unfold estimates_token(expected, wanted)
  unfold estimates_token(found, token)
  prove not expected.is_nan() and not found.is_nan()
  sure_means_within(
    margins,
    expected,
    found,
    plain_numbers.value_of(wanted),
    plain_numbers.value_of(token),
  )
}

// No allowed number has an estimate that's further than this from the expected one's.
pub inline fn Margins.reach(self, expected: F64) -> F64 {
  size = expected.abs()
  (@limit(size) + @half_unit) * (1.0 + slack) + slack * (size + 1.0)
}

pub simd fn surely_allow_all(margins: Margins, expected: [F64], found: [F64]) -> Bool {
  require expected.size == found.size

  claim result == every at, value in found { margins.surely_allow(expected[at], value) }

  var doubts: u64 = 0
  for at, value in found {
    invariant (doubts == 0) == every i in 0..at { margins.surely_allow(expected[i], found[i]) }

    doubts |= if margins.surely_allow(expected[at], value) { 0 } else { 1 }
  }

  doubts == 0
}

// Divides sizes into cells that are far wider than the reach of the numbers in them, so that close
// numbers nearly always share a cell. `unknown` has a cell too.
pub type Grid { offset: F64, shift: masks.Lane64 }

pub fn Grid.new(margins: Margins) -> Grid {
  // A reach is at most `relative * (size + offset)`, and a cell is at least 64 times that.
  relative = margins.relative + 1e-9
  shift = 59 + (relative.log2().ceil().to_int(-30, 3) else panic("margins are small"))
  offset = (margins.absolute + margins.half_unit + slack) / relative
  Grid { offset, shift: if shift > 52 { 63 } else { shift } }
}

pub inline fn Grid.cell(self, size: F64) -> u64 { (size + @offset).bits() >> @shift }

pub fn estimate(token: [u8]) -> F64 {
  claim estimates_token(result, token)

  Number.parse(token)?.estimate() else unknown
}

// How many tokens are read at a time. A list of points or values needs this much spare room.
pub const group_size = 32

pub spec fn token_start(text: [u8], at: Int) -> Int {
  require 0 <= at <= text.size
  claim 0 <= result <= at and every i in result..at { not plain.is_space(text[i]) }
  claim result == 0 or plain.is_space(text[result - 1])

  if at == 0 or plain.is_space(text[at - 1]) { at } else { token_start(text, at - 1) }
}

// The token that has the byte at `at`.
pub spec fn token_at(text: [u8], at: Int) -> [u8] {
  opaque

  if not (0 <= at <= text.size) { return [] }
  rest = text[token_start(text, at)..]
  rest[..plain.token_size(rest)]
}

// Estimates the tokens around the first `count` points. `text` has a block of white space at each
// end.
pub simd fn estimate_all(text: [u8], count: Size, edit points: [u32], edit values: [F64]) {
  proved require count <= points.size and every index in 0..count { text.get(points[index]) == '.' }
  claim count <= values.size and every index in 0..count {
    estimates_token(values[index], token_at(text, (old points)[index]))
  }

  if count == 0 { return }
  points[count..count + group_size].fill(points[count - 1])
  prove every index in 0..count + group_size { text.get(points[index]) == '.' }
  var windows = [u64(0); 4 * 256]
  for start in 0..count by 256 {
    invariant min(start, count) <= values.size and every index in 0..min(start, count) {
      estimates_token(values[index], token_at(text, points[index]))
    }

    size = min(count - start, 256).round_up(group_size)
    for first in 0..size by 8 {
      invariant start + first <= points.size
        and every index in 0..first { has_window(windows, index, text, points[start + index]) }

      group = points[start + first..][..8]
      edit copies = windows[4 * first..][..32]
      for lane in 0..8 {
        invariant every index in 0..lane { has_window(copies, index, text, group[index]) }

        window = text[Int(group[lane]) - 8..Int(group[lane]) + 24]
        prove start + first + lane < count + group_size
          and group[lane] == points[start + first + lane]
        proof loads_window(text, group[lane])
        for word in 0..4 { copies[4 * lane + word] = window.load_le64(8 * word) }
      }

      prove every index in first..first + 8 {
        has_window(copies, index - first, text, points[start + index])
      }

      prove every index in 0..first + 8 { has_window(windows, index, text, points[start + index]) }
    }

    if read_windows(
      windows[..4 * size],
      edit values[start..start + size],
      proof_only(text),
      proof_only(points[start..start + size]),
    ) {
      continue
    }

    for index in start..min(start + size, count) {
      invariant every i in 0..index { estimates_token(values[i], token_at(text, points[i])) }
      invariant every i in index..start + size { is_read(values[i], text, points[i]) }

      if values[index] != unusual { continue }
      point = Int(points[index])
      token = text[scanning.token_start(text, point)..scanning.token_end(text, point)]
      prove token == token_at(text, point) by { unfold token_at(text, point) }
      values[index] = estimate(token)
    }
  }
}

// Returns false if any token is unusual.
simd fn read_windows(
  windows: [u64],
  edit values: [F64],
  text: ProofOnly<List<u8>>,
  points: ProofOnly<List<u32>>,
) -> Bool {
  require windows.size == 4 * values.size, values.size % 8 == 0
  proved require points.size == values.size
    and every index, point in points { has_window(windows, index, text, point) }
  claim every index, value in values {
    is_read(value, text, points[index]) and (not result or value != unusual)
  }

  var largest = [0.0; 8]
  for group in 0..values.size / 8 {
    invariant every lane in 0..8 { largest[lane] <= unusual }
    invariant every index in 0..8 * group {
      is_read(values[index], text, points[index])
        and (values[index] != unusual or largest[index % 8] == unusual)
    }

    var row = [0.0; 8]
    for lane in 0..8 {
      invariant every i in 0..lane {
        row[i] <= unusual and is_read(row[i], text, points[8 * group + i])
      }

      at = 4 * (8 * group + lane)
      row[lane] = read_window(
        windows[at],
        windows[at + 1],
        windows[at + 2],
        windows[at + 3],
        text,
        proof_only(points[8 * group + lane]),
      )
    }

    for lane in 0..8 { values[8 * group + lane] = row[lane] }
    for lane in 0..8 {
      largest[lane] = if row[lane] > largest[lane] { row[lane] } else { largest[lane] }
    }
  }

  not largest.has(unusual)
}

// A usual token has a minus or no sign, up to seven bytes before its point, and 1 to 22 digits
// after it. So none has this value, which stands for any other token.
const unusual = 1e9

const ones: u64 = 0x0101_0101_0101_0101
const zeros = ones * '0'

// Takes eight bytes, xored with '0'. Returns a mask of those that come before the first non-digit.
inline fn leading_digits(word: u64) -> u64 {
  claim result == low_bytes(digit_count(word))

  others = (((word +% ones * 0x76) | word) & (ones * 0x80)) >> 7
  (others -% 1) & ~others
}

// The first of the eight digits is in the lowest byte. `wide` only sets a bit that's masked off,
// but it has the compiler use one 64-bit multiplication in place of five other instructions.
inline fn digits_value(word: u64) -> F64 {
  proved require every at in 0..8 { byte_of(word, at) <= 9 }
  claim word_value(word) < 100_000_000 and identical(result, F64(word_value(word)))

  wide = u64(1) << 63
  pairs = ((word *% (wide | (10 << 8) | 1)) >> 8) & 0x007f_007f_007f_007f
  prove every at in 0..4 {
    (pairs >> (16 * at)) & 0xffff == 10 * byte_of(word, 2 * at) + byte_of(word, 2 * at + 1)
  }

  fours = ((pairs *% (wide | (100 << 16) | 1)) >> 16) & 0x0000_7fff_0000_7fff
  proof joins_pairs(pairs)
  proof joins_fours(fours)
  prove Int((fours *% ((10_000 << 32) | 1)) >> 32) == word_value(word)
  F64(Int((fours *% ((10_000 << 32) | 1)) >> 32))
}

// Returns the bytes that follow the digits, lowest first. It multiplies to count their bits, since
// AVX2 has no `count_ones`.
inline fn after(word: u64, digits: u64) -> u64 {
  word >> Int((((digits & (ones * 8)) *% ones) >> 56) & 63)
}

// The result is odd if the lowest byte is white space.
inline fn space_bit(word: u64) -> u64 {
  claim is_odd(result) == plain.is_space(u8(word & 0xff))

  u64(0x1_0000_3e00) >> Int(min(word & 0xff, 63))
}

// Reads the token in 32 bytes, of which the ninth is its first point.
inline fn read_window(
  first: u64,
  second: u64,
  third: u64,
  fourth: u64,
  text: ProofOnly<List<u8>>,
  point: ProofOnly<u32>,
) -> F64 {
  proved require is_window(text, point, first, second, third, fourth)
  claim result <= unusual and is_read(result, text, point)

  backward = first.swap_bytes()
  whole_digits = leading_digits(backward ^ zeros)
  before = after(backward, whole_digits)
  is_negative = before & 0xff == '-'

  high = second ^ (zeros ^ '0' ^ '.')  // The point counts as a 0.
  high_digits = leading_digits(high)
  has_low = high_digits == u64.max_value()
  low_digits = if has_low { leading_digits(third ^ zeros) } else { 0 }
  last = if low_digits == u64.max_value() { fourth } else if has_low { third } else { high ^ zeros }

  proof {
    masks_bytes(backward ^ zeros, digit_count(backward ^ zeros))
    masks_bytes(high, digit_count(high))
    masks_bytes(third ^ zeros, digit_count(third ^ zeros))
    swaps_bytes((backward ^ zeros) & whole_digits)
    prove (first ^ zeros) & whole_digits.swap_bytes()
      == ((backward ^ zeros) & whole_digits).swap_bytes() by bits
  }

  size = digits_value((first ^ zeros) & whole_digits.swap_bytes())
    + (digits_value(high & high_digits) * 1e-7 + digits_value((third ^ zeros) & low_digits) * 1e-15)
  usual_bit = space_bit(if is_negative { before >> 8 } else { before })
    & space_bit(after(last, leading_digits(last ^ zeros)))
    & (high_digits >> 8)
  signed = if is_negative { -size } else { size }
  prove signed <= unusual
  proof if is_odd(usual_bit) {
    prove is_odd(space_bit(if is_negative { before >> 8 } else { before }))
    prove is_odd(space_bit(after(last, leading_digits(last ^ zeros)))) and is_odd(high_digits >> 8)
    reads_window(text, point, first, second, third, fourth)
  }

  if usual_bit & 1 == 0 { unusual } else { signed }
}

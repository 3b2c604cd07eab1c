// Searches through text a block at a time, with vector instructions. A token is a run of bytes that
// aren't white space, and a blank is any white space but a line break.
//
// These are all `inline`, so call them from a `simd fn` to get the widest vectors.
import masks
import ./proofs/bit_lists { lanes }

const block_size = 32

pub inline fn is_space(byte: u8) -> Bool {
  claim result == (byte is ' ' | '\t'..='\r')

  (byte == ' ') | (byte -% '\t' <= '\r' - '\t')
}

pub const white_space = ascii_set_where(byte => is_space(byte))

pub inline fn is_blank(byte: u8) -> Bool {
  claim result == (byte is ' ' | '\t' | 0x0b | 0x0c | '\r')

  is_space(byte) & (byte != '\n')
}

inline fn lower(byte: u8) -> u8 {
  claim result == byte.lower_ascii()

  if byte -% 'A' < 26 { byte | 0x20 } else { byte }
}

// Returns the first position in `from..to` that `is_wanted` accepts, or `to` if there's none.
inline fn find_first(from: Size, to: Size, is_wanted: fn(Int) -> Bool) -> Size {
  require from <= to

  var at = from
  while at + block_size <= to {
    found = masks.bitmask_x32(lane => is_wanted(at + lane))
    if found != 0 { return at + found.trailing_zeros() }
    at += block_size
  }

  while at < to and not is_wanted(at) { at += 1 }
  at
}

// Returns how many bytes the two texts share at their start.
pub inline fn shared_prefix(left: [u8], right: [u8]) -> Size {
  claim result <= min(left.size, right.size)
  claim every at in 0..result { left[at] == right[at] }
  claim result == min(left.size, right.size) or left[result] != right[result]

  find_first(0, min(left.size, right.size), at => left[at] != right[at])
}

// Like `shared_prefix`, but an ASCII letter is the same in either case.
pub inline fn shared_prefix_any_case(left: [u8], right: [u8]) -> Size {
  claim result <= min(left.size, right.size)
  claim every at in 0..result { left[at].lower_ascii() == right[at].lower_ascii() }
  claim result == min(left.size, right.size)
    or left[result].lower_ascii() != right[result].lower_ascii()

  find_first(0, min(left.size, right.size), at => lower(left[at]) != lower(right[at]))
}

// Returns the end of the token at `from`, which is `from` itself if there's no token there.
pub inline fn token_end(text: [u8], from: Size) -> Size {
  require from <= text.size

  claim from <= result <= text.size
  claim every at in from..result { not is_space(text[at]) }
  claim result == text.size or is_space(text[result])

  find_first(from, text.size, at => is_space(text[at]))
}

pub inline fn digits_end(text: [u8], from: Size) -> Size {
  require from <= text.size

  claim from <= result <= text.size
  claim every at in from..result { text[at].is_digit() }
  claim result == text.size or not text[result].is_digit()

  find_first(from, text.size, at => text[at] -% '0' > 9)
}

// Returns the end of the blanks at `from`.
pub inline fn blanks_end(text: [u8], from: Size) -> Size {
  require from <= text.size

  claim from <= result <= text.size
  claim every at in from..result { is_blank(text[at]) }
  claim result == text.size or not is_blank(text[result])

  find_first(from, text.size, at => not is_blank(text[at]))
}

// Returns the end of the white space at `from`, which may take in several lines.
pub inline fn space_end(text: [u8], from: Size) -> Size {
  require from <= text.size

  claim from <= result <= text.size
  claim every at in from..result { is_space(text[at]) }
  claim result == text.size or not is_space(text[result])

  find_first(from, text.size, at => not is_space(text[at]))
}

// Returns the start of the run of bytes that ends at `end` and that `is_in_run` accepts.
pub inline fn run_start(text: [u8], end: Size, is_in_run: fn(u8) -> Bool) -> Size {
  require end <= text.size

  claim result <= end
  claim every at in result..end { is_in_run(text[at]) }
  claim result == 0 or not is_in_run(text[result - 1])

  var at = end
  while at >= block_size {
    others = masks.bitmask_x32(lane => not is_in_run(text[at - block_size + lane]))
    if others != 0 { return at - others.leading_zeros() }
    at -= block_size
  }

  while at > 0 and is_in_run(text[at - 1]) { at -= 1 }
  at
}

// Returns the start of the token, or the part of one, that ends at `end`.
pub inline fn token_start(text: [u8], end: Size) -> Size {
  require end <= text.size

  claim result <= end
  claim every at in result..end { not is_space(text[at]) }
  claim result == 0 or is_space(text[result - 1])

  run_start(text, end, byte => not is_space(byte))
}

// Returns the start of the blanks that end at `end`.
pub inline fn blanks_start(text: [u8], end: Size) -> Size {
  require end <= text.size

  claim result <= end
  claim every at in result..end { is_blank(text[at]) }
  claim result == 0 or not is_blank(text[result - 1])

  run_start(text, end, byte => is_blank(byte))
}

// Returns the start of the line, or the part of one, that ends at `end`.
pub inline fn line_start(text: [u8], end: Size) -> Size {
  require end <= text.size

  claim result <= end
  claim every at in result..end { text[at] != '\n' }
  claim result == 0 or text[result - 1] == '\n'

  run_start(text, end, byte => byte != '\n')
}

pub simd fn count_line_breaks(text: [u8]) -> Size { text.count(byte => byte == '\n') }

pub simd fn count_points(text: [u8]) -> Size { text.count(byte => byte == '.') }

// This is quicker than the prelude's on a long prefix that's likely to be there.
pub simd fn starts_with(text: [u8], prefix: [u8]) -> Bool {
  claim result == prefix.is_prefix_of(text)

  if prefix.size > text.size { return false }
  var differences: u8 = 0
  for at, byte in prefix { differences |= byte ^ text[at] }
  differences == 0
}

// Whether two texts have the same first `size` bytes. Each needs a spare block after them, unless
// they differ sooner.
pub inline fn share_padded_prefix(left: [u8], right: [u8], size: Int) -> Bool {
  claim if 0 <= size <= min(left.size, right.size) { result == (left[..size] == right[..size]) }
  claim if result { size <= min(left.size, right.size) }

  var at: Size = 0
  loop {
    invariant at <= min(left.size, right.size) and every i in 0..at { left[i] == right[i] }

    (first, second) = (left[at..at + 64], right[at..at + 64])
    same = masks.bitmask_x64(lane => first[lane] != second[lane]).trailing_zeros()
    if at + same >= size { return true }
    if same < 64 { return false }
    at += 64
  }
}

// Takes the mask for one of a text's blocks of 64 bytes. Writes the position in the text of each
// bit that's set, and returns how many there are. It may overwrite the rest of `positions`.
pub inline fn list_bits(mask: u64, block: Size, edit positions: [u32]) -> Size {
  require positions.size == 64
  claim result == lanes(mask, 64 * block, 64).size
  claim every index, at in lanes(mask, 64 * block, 64) { positions[index] == at }

  // The first four are written whether they're there or not, since a branch would be mispredicted.
  start = u32(64 * block)
  spec all = lanes(mask, 64 * block, 64)
  var rest = mask
  for at in 0..4 {
    invariant lanes(rest, start, 64) == all[min(at, all.size)..]
    invariant every index in 0..min(at, all.size) { positions[index] == all[index] }

    proof bit_lists.takes_first(
      rest,
      masks.first_set_bit(rest),
      masks.clear_first_set_bit(rest),
      start,
      64,
    )
    positions[at] = start | u32(masks.first_set_bit(rest))
    rest = masks.clear_first_set_bit(rest)
  }

  var at = 4
  while rest != 0 {
    invariant lanes(rest, start, 64) == all[min(at, all.size)..]
    invariant every index in 0..min(at, all.size) { positions[index] == all[index] }

    proof bit_lists.takes_first(
      rest,
      masks.first_set_bit(rest),
      masks.clear_first_set_bit(rest),
      start,
      64,
    )
    positions[at] = start | u32(masks.first_set_bit(rest))
    rest = masks.clear_first_set_bit(rest)
    at += 1
  }

  mask.count_ones()
}

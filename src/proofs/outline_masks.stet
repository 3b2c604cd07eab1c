// What each of the outliner's masks means, in terms of the padded batch.
part of outlines

spec fn padded(batch: [u8]) -> [u8] {
  opaque

  claim result.size == 64 * (batch.size / 64 + 3)
  claim every at, byte in result {
    byte == if 64 <= at < 64 + batch.size { batch[at - 64] } else { '\n' }
  }

  repeated_byte('\n', 64) + batch + repeated_byte('\n', 128 - batch.size % 64)
}

spec fn tidied(byte: u8, policy: Policy) -> u8 {
  if policy.ignores_spacing and plain.is_blank(byte) { return ' ' }
  if policy.ignores_case { byte.lower_ascii() } else { byte }
}

spec fn is_gap(text: [u8], at: Int) -> Bool { 0 <= at < text.size and plain.is_space(text[at]) }

spec fn is_in_token(text: [u8], at: Int) -> Bool {
  0 <= at < text.size and not plain.is_space(text[at])
}

// Whether this run of white space has a line break at or before `at`.
spec fn is_after_break(text: [u8], at: Int) -> Bool {
  decreases at + 1

  is_gap(text, at) and (text[at] == '\n' or is_after_break(text, at - 1))
}

// Whether this token has a point at or before `at`.
spec fn is_after_point(text: [u8], at: Int) -> Bool {
  decreases at + 1

  is_in_token(text, at) and (text[at] == '.' or is_after_point(text, at - 1))
}

spec fn is_before_point(text: [u8], at: Int) -> Bool {
  decreases text.size - at

  is_in_token(text, at) and (text[at] == '.' or is_before_point(text, at + 1))
}

spec type Meaning =
  | space
  | line_break
  | point
  | after_break
  | after_point
  | before_point
  | first_point
  | token_or_separator

spec fn means(meaning: Meaning, text: [u8], at: Int) -> Bool {
  match meaning {
    :space => is_gap(text, at)
    :line_break => text.get(at) == '\n'
    :point => text.get(at) == '.'
    :after_break => is_after_break(text, at)
    :after_point => is_after_point(text, at)
    :before_point => is_before_point(text, at)
    :first_point => text.get(at) == '.' and not is_after_point(text, at - 1)
    :token_or_separator => not is_gap(text, at)
      or (text[at] == '\n' and not is_after_break(text, at - 1))
      or not (is_gap(text, at + 1) or is_after_break(text, at))
  }
}

spec fn is_mask(mask: u64, meaning: Meaning, text: [u8], block: Int) -> Bool {
  opaque

  every lane in 0..64 {
    has_bit(mask, lane) == means(meaning, text, 64 * block + lane)
  }
}

spec fn are_masks(all: [u64], meaning: Meaning, text: [u8]) -> Bool {
  text.size == 64 * all.size and every block, mask in all { is_mask(mask, meaning, text, block) }
}

spec fn is_padded(text: [u8]) -> Bool {
  text.size >= 192 and every at, byte in text { byte == '\n' or 64 <= at < text.size - 65 }
}

// Whether a byte is left out because it's in a decimal.
spec fn is_cut_out(text: [u8], at: Int) -> Bool {
  (is_after_point(text, at) or is_before_point(text, at)) and not means(:first_point, text, at)
}

spec fn is_cut_mask(mask: u64, whole: u64, text: [u8], block: Int) -> Bool {
  opaque

  every lane in 0..64 {
    has_bit(mask, lane) == (has_bit(whole, lane) and not is_cut_out(text, 64 * block + lane))
  }
}

spec fn flag(is_on: Bool) -> u64 {
  if is_on { 1 } else { 0 }
}

proof fn spreads(seeds: u64, runs: u64, carry: u64) {
  all = spread(seeds | (carry & runs), runs)

  require carry <= 1, every lane in 0..64 { has_bit(runs, lane) or not has_bit(seeds, lane) }

  claim every lane in 0..64 {
    has_bit(all, lane)
      == (has_bit(runs, lane)
        and (has_bit(seeds, lane) or has_bit(all, lane - 1) or (lane == 0 and carry == 1)))
  } by bits

  claim all >> 63
    == (spread(seeds, runs) >> 63) | (if runs == all_bits { carry } else { 0 }) by bits
}

proof fn spreads_back(seeds: u64, space: u64, carry: u64) {
  all = spread_back(seeds | ((carry <<% 63) & ~space), ~space)

  require carry <= 1, every lane in 0..64 { not (has_bit(space, lane) and has_bit(seeds, lane)) }

  claim every lane in 0..64 {
    has_bit(all, lane)
      == (not has_bit(space, lane)
        and (has_bit(seeds, lane) or has_bit(all, lane + 1) or (lane == 63 and carry == 1)))
  } by bits

  claim all & 1
    == u64(seeds & (space -% 1) & ~space != 0) | (if space == 0 { carry } else { 0 }) by bits
}

// What `keep_separators` works out for one block, given the carry from the block before.
proof fn separates_block(text: [u8], block: Int, space: u64, breaks: u64, next_space: u64) {
  carry = flag(is_after_break(text, 64 * block - 1))
  all = spread(breaks | (carry & space), space)
  first_breaks = breaks & ~((all <<% 1) | carry)
  before_space = (space >> 1) | (next_space <<% 63)
  kept = ~space | first_breaks | ~(before_space | all)

  require is_mask(space, :space, text, block), is_mask(breaks, :line_break, text, block)

  claim flag(is_after_break(text, 64 * block + 63))
    == (spread(breaks, space) >> 63) | (if space == all_bits { carry } else { 0 })
  claim if is_mask(next_space, :space, text, block + 1) {
    is_mask(kept, :token_or_separator, text, block)
  }

  spreads(breaks, space, carry)
  prove every lane in 0..64 {
    has_bit(all, lane) == is_after_break(text, 64 * block + lane)
  }

  prove every lane in 0..64 {
    has_bit(kept, lane)
      == (not has_bit(space, lane)
        or (has_bit(breaks, lane) and not (has_bit(all, lane - 1) or (lane == 0 and carry == 1)))
        or not (has_bit(space, lane + 1)
          or (lane == 63 and has_bit(next_space, 0))
          or has_bit(all, lane)))
  } by bits
}

spec fn ends_after_point(points: u64, space: u64) -> u64 { spread(points, ~space) >> 63 }

spec fn starts_before_point(points: u64, space: u64) -> u64 {
  u64(points & (space -% 1) & ~space != 0)
}

// The same for `keep_only_points`, which has a carry from each side.
proof fn cuts_block(text: [u8], block: Int, space: u64, points: u64, kept: u64) {
  carry = flag(is_after_point(text, 64 * block - 1))
  carry_back = flag(is_before_point(text, 64 * block + 64))
  from_point = spread(points | (carry & ~space), ~space)
  to_point = spread_back(points | ((carry_back <<% 63) & ~space), ~space)
  firsts = points & ~((from_point <<% 1) | carry)
  left = kept & (~(from_point | to_point) | firsts)

  require 0 <= block, 64 * block + 64 <= text.size
  require is_mask(space, :space, text, block), is_mask(points, :point, text, block)

  claim flag(is_after_point(text, 64 * block + 63))
    == ends_after_point(points, space) | (if space == 0 { carry } else { 0 })
  claim flag(is_before_point(text, 64 * block))
    == starts_before_point(points, space) | (if space == 0 { carry_back } else { 0 })
  claim is_mask(firsts, :first_point, text, block) and is_cut_mask(left, kept, text, block)

  unfold is_mask(space, :space, text, block)
  prove every lane in 0..64 { has_bit(~space, lane) != has_bit(space, lane) } by bits
  spreads(points, ~space, carry)
  spreads_back(points, space, carry_back)
  prove every lane in 0..64 {
    has_bit(from_point, lane) == is_after_point(text, 64 * block + lane)
  }

  reaches_back(text, block, to_point, 0)
  combines_points(points, from_point, to_point, carry, kept)
}

proof fn combines_points(points: u64, from_point: u64, to_point: u64, carry: u64, kept: u64) {
  firsts = points & ~((from_point <<% 1) | carry)
  left = kept & (~(from_point | to_point) | firsts)

  require carry <= 1

  claim every lane in 0..64 {
    has_bit(firsts, lane)
        == (has_bit(points, lane)
          and not (has_bit(from_point, lane - 1) or (lane == 0 and carry == 1)))
      and has_bit(left, lane)
        == (has_bit(kept, lane)
          and (has_bit(firsts, lane) or not (has_bit(from_point, lane) or has_bit(to_point, lane))))
  } by bits
}

proof fn reaches_back(text: [u8], block: Int, mask: u64, from: Int) {
  require 0 <= from <= 64
  require every lane in 0..64 {
    at = 64 * block + lane
    has_bit(mask, lane)
      == (is_in_token(text, at)
        and (text[at] == '.'
          or has_bit(mask, lane + 1)
          or (lane == 63 and is_before_point(text, at + 1))))
  }

  decreases 64 - from
  claim every lane in from..64 {
    has_bit(mask, lane) == is_before_point(text, 64 * block + lane)
  }

  if from < 64 { reaches_back(text, block, mask, from + 1) }
}

spec fn is_classified(
  copied: [u8],
  space: u64,
  breaks: u64,
  points: u64,
  text: [u8],
  block: Int,
  policy: Policy,
) -> Bool {
  is_mask(space, :space, text, block)
    and is_mask(breaks, :line_break, text, block)
    and is_mask(points, :point, text, block)
    and 0 <= block
    and 64 * block + 64 <= min(copied.size, text.size)
    and every at in 64 * block..64 * block + 64 { copied[at] == tidied(text[at], policy) }
}

spec fn is_tidy_copy(copied: [u8], text: [u8], policy: Policy) -> Bool {
  copied.size >= text.size and every at, byte in text { copied[at] == tidied(byte, policy) }
}

proof fn counts_breaks(breaks: [u64], batch: [u8]) {
  inner = breaks[1..breaks.size - 1]

  require are_masks(breaks, :line_break, padded(batch))

  claim set_bits(inner, 64 * inner.size).size
    == batch.count(byte => byte == '\n') + 64 * inner.size - batch.size

  counts_first_breaks(inner, batch, 64 * inner.size)
}

proof fn counts_first_breaks(breaks: [u64], batch: [u8], end: Int) {
  require end >= 0,
    every at in 0..end {
      is_set(breaks, at) == (at >= batch.size or batch[at] == '\n')
    }

  claim set_bits(breaks, end).size
    == batch[..min(end, batch.size)].count(byte => byte == '\n') + max(end - batch.size, 0)

  if end > 0 { counts_first_breaks(breaks, batch, end - 1) }
}

// Lists the bits that are set in a mask, or in a row of masks.

// How many of the lowest `count` bits are set.
pub spec fn rank(mask: u64, count: Int) -> Int {
  claim 0 <= result <= max(count, 0)

  if count <= 0 { 0 } else { rank(mask, count - 1) + Int(has_bit(mask, count - 1)) }
}

// The positions of those bits, if the lowest one's is `base`.
pub spec fn lanes(mask: u64, base: Int, count: Int) -> [Int] {
  claim result.size == rank(mask, count)
  claim every index, at in result {
    base <= at < base + count and has_bit(mask, at - base) and rank(mask, at - base) == index
  }

  if count <= 0 { return [] }
  lanes(mask, base, count - 1) + if has_bit(mask, count - 1) { [base + count - 1] } else { [] }
}

pub proof fn ranks_add(mask: u64, low: u64, high: u64, size: Int, count: Int) {
  require 0 <= size, 0 <= count
  require every at in 0..count {
    has_bit(mask, at) == if at < size { has_bit(low, at) } else { has_bit(high, at - size) }
  }

  claim rank(mask, count) == rank(low, min(count, size)) + rank(high, count - size)

  if count > 0 { ranks_add(mask, low, high, size, count - 1) }
}

pub proof fn counts_ones(mask: u64) { claim mask.count_ones() == rank(mask, 64) }

pub proof fn takes_first(mask: u64, first: Int, rest: u64, base: Int, count: Int) {
  require first >= 0, count <= 64, first >= 64 or has_bit(mask, first)
  require every at in 0..64 {
    has_bit(rest, at) == (has_bit(mask, at) and at != first)
      and (at >= first or not has_bit(mask, at))
  }

  claim lanes(mask, base, count)
    == (if first < count { [base + first] } else { [] }) + lanes(rest, base, count)
  claim first < count or rank(mask, count) == 0

  if count > 0 { takes_first(mask, first, rest, base, count - 1) }
}

pub spec fn is_set(masks: [u64], at: Int) -> Bool {
  0 <= at < 64 * masks.size and has_bit(masks[at / 64], at % 64)
}

pub spec fn set_bits(masks: [u64], end: Int) -> [Int] {
  claim every at in result { 0 <= at < end and is_set(masks, at) }

  if end <= 0 { return [] }
  set_bits(masks, end - 1) + if is_set(masks, end - 1) { [end - 1] } else { [] }
}

pub proof fn adds_lanes(masks: [u64], mask: u64, base: Int, count: Int) {
  require base >= 0,
    count >= 0,
    every at in 0..count { has_bit(mask, at) == is_set(masks, base + at) }
  claim set_bits(masks, base + count) == set_bits(masks, base) + lanes(mask, base, count)

  if count > 0 { adds_lanes(masks, mask, base, count - 1) }
}

pub proof fn adds_block(masks: [u64], block: Int) {
  require 0 <= block < masks.size
  claim set_bits(masks, 64 * block + 64)
    == set_bits(masks, 64 * block) + lanes(masks[block], 64 * block, 64)

  adds_lanes(masks, masks[block], 64 * block, 64)
}

pub proof fn counts_all(masks: [u64], count: Int) {
  require 0 <= count <= masks.size
  claim masks[..count].sum(mask => mask.count_ones()) == set_bits(masks, 64 * count).size

  if count == 0 { return }
  counts_all(masks, count - 1)
  adds_block(masks, count - 1)
  counts_ones(masks[count - 1])
}

part of packing

// The build works this out, so that the proof needn't follow `list_rows`.
const are_rows_right: Bool = every mask in 0..256 { is_row_right(u8(mask)) }

fn is_row_right(mask: u8) -> Bool {
  row = 16 * Int(mask)
  (every lane in 0..16 { lane < mask.count_ones() or low_rows[row + lane] == 0 })
    and every bit in 0..8 {
      place = (mask & u8((1 << bit) - 1)).count_ones()
      high_rows[row + bit] == 0
        and ((mask >> bit) & 1 == 0
          or (low_rows[row + place] == bit and high_rows[row + 8 + place] == 8 + bit))
    }
}

proof fn ranks_byte(mask: u8, count: Int) {
  require 0 <= count <= 8
  claim (mask & u8((1 << count) - 1)).count_ones() == rank(mask, count)
  claim rank(mask, count) + Int(has_bit(mask, count)) <= mask.count_ones()

  unfold rank(mask, count) 9
}

spec fn low_start(mask: u16) -> Int { 16 * Int(mask & 0xff) }

spec fn high_start(mask: u16) -> Int { 16 * Int(mask >> 8) + 8 - u8.wrap(mask).count_ones() }

// Which of sixteen bytes the shuffle puts in a lane.
spec fn source_of(mask: u16, lane: Int) -> Int {
  require 0 <= lane < 16

  (low_rows[low_start(mask) + lane] | high_rows[high_start(mask) + lane]) & 15
}

proof fn finds_source(mask: u16, bit: Int) {
  require 0 <= bit < 16, has_bit(mask, bit)
  claim source_of(mask, rank(mask, bit)) == bit

  (low, high) = (u8.wrap(mask), u8(mask >> 8))
  prove are_rows_right
  prove is_row_right(low) and is_row_right(high)
  prove every at in 0..16 {
    has_bit(mask, at) == if at < 8 { has_bit(low, at) } else { has_bit(high, at - 8) }
  }

  bit_lists.ranks_add(mask, low, high, 8, bit)
  ranks_byte(low, min(bit, 8))
  ranks_byte(high, max(bit - 8, 0))
  lane = rank(mask, bit)
  if bit < 8 {
    prove low_rows[low_start(mask) + lane] == bit
      and high_rows[16 * Int(high) + (8 - low.count_ones() + lane)] == 0
  } else {
    prove low_rows[low_start(mask) + lane] == 0 and high_rows[high_start(mask) + lane] == bit
  }
}

spec fn quarter_of(masks: [u64], part: Int) -> u16 {
  require 0 <= part < 4 * masks.size

  u16.wrap(masks[part / 4] >> (16 * (part % 4)))
}

proof fn shuffles(kept: [u64], part: Int) {
  mask = quarter_of(kept, part)
  (before, after) = (set_bits(kept, 16 * part), set_bits(kept, 16 * part + 16))

  require 0 <= part < 4 * kept.size

  claim after.size == before.size + mask.count_ones()
    and before.is_prefix_of(after)
    and every lane in 0..mask.count_ones() {
      after[before.size + lane] == 16 * part + source_of(mask, lane)
    }

  bit_lists.adds_lanes(kept, mask, 16 * part, 16)
  prove mask.count_ones() == rank(mask, 16)
  prove every lane, at in bit_lists.lanes(mask, 16 * part, 16) {
    at == 16 * part + source_of(mask, lane)
  } by {
    finds_source(mask, at - 16 * part)
  }
}

// Whether `packed` starts with the text's bytes at these positions, apart from the first `skipped`.
spec fn has_bytes(packed: [u8], text: [u8], positions: [Int], skipped: Int) -> Bool {
  0 <= skipped <= positions.size
    and positions.size - skipped <= packed.size
    and every index in skipped..positions.size {
      text.get(positions[index]) == packed[index - skipped]
    }
}

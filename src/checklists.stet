// Ticks off an answer's lines, with a bit for each. There's always at least one bit to spare.
import ./proofs/bit_lists { is_set }
import ./proofs/line_facts

pub fn blank(lines: Size) -> List<u64> { List.filled(lines / 64 + 1, 0) }

// Returns false if the bit was set already.
pub inline fn tick(edit bits: [u64], at: Size) -> Bool {
  claim result == not is_set(old bits, at)
  claim if result { line_facts.takes_bit(old bits, bits, at) } else { bits == old bits }

  (word, bit) = (bits[at / 64], u64(1) << (at % 64))
  prove every lane in 0..64 {
    has_bit(word | bit, lane) == (lane == at % 64 or has_bit(word, lane))
  }

  bits[at / 64] = word | bit
  word & bit == 0
}

pub fn first_unticked(bits: [u64]) -> Size {
  claim not is_set(bits, result) and every at in 0..result { is_set(bits, at) }

  word =
    bits.find_where(mask => mask != u64.max_value()) else panic("the spare bit is never ticked")
  lane = (~bits[word]).trailing_zeros()
  64 * word + lane
}

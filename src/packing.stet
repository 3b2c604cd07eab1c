// Copies the bytes that a mask selects, sixteen at a time, with a shuffle that two tables give.
import ./proofs/bit_lists { rank, set_bits }

part proofs/packing

// Each mask of eight bits has a row of 16 bytes, with the positions of its set bits and then zeros.
const low_rows: List<u8> = list_rows(0) + List.filled(8, u8(0))

// The same for the second eight bytes. Each row follows eight zeros, so reading it from a little
// earlier moves its positions along to where those of the low row end.
const high_rows: List<u8> = List.filled(8, u8(0)) + list_rows(8)

fn list_rows(first_position: u8) -> List<u8> {
  var rows = List<u8>()
  for mask in 0..256 {
    for bit in 0..8 {
      if (mask >> bit) & 1 == 1 { rows.push(first_position + u8(bit)) }
    }

    rows.grow_to(16 * (mask + 1), 0)
  }

  rows
}

type RowStart = u16 where it <= 4096 - 8
type Count = u16 where it <= 16

// The rows are chosen for this many masks at a time, by a loop that can use vectors.
const group_size = 64

// `kept` has a bit for each byte of `text`. Returns how many are set. `packed` needs 64 spare
// bytes.
pub simd fn pack(text: [u8], kept: [u64], edit packed: [u8]) -> Size {
  require text.size >= 64 * kept.size
  claim result == set_bits(kept, 64 * kept.size).size and result <= packed.size
  claim every index, at in set_bits(kept, 64 * kept.size) { packed.get(index) == text[at] }

  (lows, highs) = (low_rows[..4096 + 8], high_rows[..4096 + 8])
  var size: Size = 0, bits = [u8(0); 8 * group_size]
  var low_starts: [RowStart; 4 * group_size] = [0; 4 * group_size]
  var high_starts: [RowStart; 4 * group_size] = [0; 4 * group_size]
  var counts: [Count; 4 * group_size] = [0; 4 * group_size]
  for first in 0..kept.size by group_size {
    invariant size == set_bits(kept, 64 * min(first, kept.size)).size
      and has_bytes(packed, text, set_bits(kept, 64 * min(first, kept.size)), 0)

    group = kept[first..min(first + group_size, kept.size)]
    for index, mask in group {
      invariant every part in 0..4 * index {
        bits.load_le16(2 * part) == quarter_of(kept, 4 * first + part)
      }

      bits.store_le64(8 * index, mask)
      prove every part in 4 * index..4 * index + 4 {
        bits.load_le16(2 * part) == quarter_of(kept, 4 * first + part)
      } by {
        cases part % 4
      }
    }

    for part in 0..4 * group_size {
      invariant every done in 0..min(part, 4 * group.size) {
        quarter = quarter_of(kept, 4 * first + done)
        low_starts[done] == low_start(quarter)
          and high_starts[done] == high_start(quarter)
          and counts[done] == quarter.count_ones()
      }

      mask = bits.load_le16(2 * part)
      low_starts[part] = 16 * (mask & 0xff)
      high_starts[part] = 16 * (mask >> 8) + 8 - u16(u8.wrap(mask).count_ones())
      counts[part] = u16(mask.count_ones())
    }

    for index in 0..group.size {
      invariant size == set_bits(kept, 64 * (first + index)).size
        and has_bytes(packed, text, set_bits(kept, 64 * (first + index)), 0)

      block = text[64 * (first + index)..64 * (first + index) + 64]
      edit room = packed[size..size + 64]
      var filled = 0
      for quarter in 0..4 {
        spec done = set_bits(kept, 64 * (first + index) + 16 * quarter)

        invariant size + filled == done.size and has_bytes(room, text, done, size)

        part = 4 * index + quarter
        proof shuffles(kept, 4 * first + part)
        (low, high) = (Int(low_starts[part]), Int(high_starts[part]))
        var bytes = [u8(0); 16], shuffled = [u8(0); 16]
        for lane in 0..16 { bytes[lane] = block[16 * quarter + lane] }
        for lane in 0..16 {
          shuffled[lane] = bytes[(lows[low + lane] | highs[high + lane]) & 15]
        }

        for lane in 0..16 { room[filled + lane] = shuffled[lane] }
        prove every lane in 0..16 {
          room[filled + lane]
            == text[16 * (4 * first + part) + source_of(quarter_of(kept, 4 * first + part), lane)]
        }

        filled += counts[part]
      }

      size += filled
    }
  }

  size
}

test "the selected bytes are copied in order" (first: u64, second: u64) {
  text = List.filled_by(192, at => u8(at))
  kept = [first, ~second, first *% second]
  var packed = List.filled(192, u8(0))
  size = pack(text, kept, edit packed)
  expect packed[..size] == text.filter(at => (kept[at / 64] >> Int(at % 64)) & 1 == 1)[..]
}

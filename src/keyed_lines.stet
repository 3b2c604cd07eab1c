// Splits a batch's outline into lines, and hashes each so that it can be looked up in the answer.
import masks
import cpu/simd512
import ./lines
import ./outlines { Outliner, block_size }
import ./policy { Policy }
import ./scanning

// Holds the latest batch. `starts` has where each line starts in the outline, and then its end.
pub type KeyedLines {
  policy: Policy,
  pub readonly outliner: Outliner,
  pub readonly count: Size = 0,
  pub readonly starts: List<u32> = [],
  pub readonly hashes: List<u64> = [],
}

pub fn KeyedLines.new(policy: Policy) -> KeyedLines {
  KeyedLines { policy, outliner: Outliner(policy) }
}

pub fn KeyedLines.read(edit self, batch: [u8]) {
  if @policy.ignores_case and not batch.is_ascii() {
    @outliner.read(lines.fold_case(batch))
  } else {
    @outliner.read(batch)
  }

  @count = list_starts(@outliner.outline(), @outliner.line_breaks + 1, edit @starts)
  @hashes.grow_to(@count, 0)
  hash_lines(@outliner.padded_outline(), @starts[..@count + 1], edit @hashes[..@count])
}

pub inline fn KeyedLines.outline(self, line: Size) -> [u8] {
  @outliner.padded_outline()[@starts[line]..@starts[line + 1]]
}

// Returns where each line starts in the batch that was read.
pub fn KeyedLines.text_starts(self, batch: [u8]) -> List<u32> {
  var starts = List<u32>()
  breaks = list_starts(batch, @outliner.line_breaks, edit starts)
  starts.truncate(breaks + Int(starts[breaks] < batch.size))
  if starts.size > @count {
    starts.retain(start => batch.get(scanning.blanks_end(batch, start)) is not none | some('\n'))
  }

  starts
}

// Writes 0, and then the position after each line break. Returns how many breaks there are.
simd fn list_starts(text: [u8], max_breaks: Size, edit starts: List<u32>) -> Size {
  simd512.enable()
  starts.grow_to(1 + max_breaks + block_size, 0)
  edit ends = starts[1..]
  var count: Size = 0
  for block in 0..text.size / block_size {
    breaks = masks.bitmask_x64(lane => text[block * block_size + lane] == '\n')
    count += scanning.list_bits(breaks, block, edit ends[count..count + block_size])
  }

  for at in text.size.round_down(block_size)..text.size {
    ends[count] = u32(at)
    count += Int(text[at] == '\n')
  }

  for edit end in ends[..count] { end += 1 }
  count
}

// The 64 bytes that start at `64 - size` are a mask for the first `size` bytes of a block.
const byte_masks: List<u8> =
  List.filled_by(2 * block_size, at => if at < block_size { 0xff } else { 0 })

const hash_keys: [u64; 8] = [
  0xbe4b_a423_f96c_feb8, 0x9cad_21f7_ac81_817c, 0xdb97_9083_e96d_d4de, 0x9f67_b3b7_a4a4_c072,
  0xf8e5_c0cc_cee6_79cb, 0xa172_ffcc_fdd0_5a82, 0x8e24_c3f7_f446_08b8, 0xcc26_ba81_e690_35e0,
]

pub inline fn mix(hash: u64) -> u64 {
  odd: u64 = 0x9e37_79b9_7f4a_7c15
  (hash *% odd) ^ hash.mul_high(odd)
}

inline fn hash_block(block: [u8], size: Size) -> u64 {
  require block.size == block_size, size <= block_size

  mask = byte_masks[block_size - size..][..block_size]
  var words = [u64(0); 8], hash: u64 = 0
  for lane in 0..8 {
    words[lane] = (block.load_le64(8 * lane) & mask.load_le64(8 * lane)) ^ hash_keys[lane]
  }

  for lane in 0..8 {
    hash = hash +% (words[lane] & 0xffff_ffff) * (words[lane] >> 32)
  }

  hash
}

simd fn hash_lines(outline: [u8], starts: [u32], edit hashes: [u64]) {
  require starts.size == hashes.size + 1

  simd512.enable()
  for line in 0..hashes.size {
    var at = Int(starts[line]), hash: u64 = 0
    end = Int(starts[line + 1])
    while end - at > block_size {
      hash = mix(hash ^ hash_block(outline[at..at + block_size], block_size))
      at += block_size
    }

    hashes[line] = mix(hash ^ hash_block(outline[at..at + block_size], end - at))
  }
}

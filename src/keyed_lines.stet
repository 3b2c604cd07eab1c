// Splits a batch's outline into lines, and hashes each so that it can be looked up in the answer.
//
// Lines may differ only in their decimals. So a hash also covers the grid's cell for the line's
// weight, which is the size of its first estimate plus that of its last.
import masks
import ./estimates { Grid, Margins }
import ./lines
import ./outlines { Outliner, block_size }
import ./plain { lines_of }
import ./plain_outlines { are_estimates, decimals_of, ended, outline_of }
import ./policy { Policy }
import ./proofs/bit_lists
import ./proofs/line_facts
import ./proofs/line_outlines { describes, needs_no_folding, points_in }
import ./proofs/outline_facts
import ./scanning

part proofs/keyed_lines

// Holds the latest batch. `starts` has where each line starts in the outline, and then its end.
// `value_starts` is the same for the estimates.
pub type KeyedLines {
  pub readonly policy: Policy,
  margins: Margins,
  grid: Grid,
  pub readonly outliner: Outliner,
  pub readonly count: Size = 0,
  pub readonly starts: List<u32> = [],
  pub readonly value_starts: List<u32> = [],
  pub readonly hashes: List<u64> = [],
}
  claim @outliner.policy == @policy
  claim @starts.first() is none | some(0) and @value_starts.first() is none | some(0)

// The lines of the latest batch.
pub spec fn KeyedLines.lines(self) -> [List<u8>] { lines_of(@outliner.source, @policy) }

pub spec fn part_of<T: Exact>(all: [T], starts: [u32], line: Int) -> [T] {
  if 0 <= line < starts.size - 1 and starts[line] <= starts[line + 1] <= all.size {
    all[starts[line]..starts[line + 1]]
  } else {
    []
  }
}

pub spec fn KeyedLines.outline_of(self, line: Int) -> [u8] {
  part_of(@outliner.padded_outline(), @starts, line)
}

pub spec fn KeyedLines.values_of(self, line: Int) -> [F64] {
  part_of(@outliner.estimates(), @value_starts, line)
}

pub spec fn KeyedLines.has_line(self, line: Int) -> Bool {
  0 <= line < min(@starts.size, @value_starts.size) - 1
    and line < @lines().size
    and @starts[line] <= @starts[line + 1] <= @outliner.padded_outline().size
    and @value_starts[line] <= @value_starts[line + 1] <= @outliner.estimates().size
    and describes(@outline_of(line), @values_of(line), @lines()[line], @policy)
}

// Whether the outline and the estimates are cut just where the batch's lines are.
pub spec fn KeyedLines.is_split(self) -> Bool {
  @count == @lines().size and every line in 0..@count { @has_line(line) }
}

pub spec fn are_line_starts(starts: [u32], text: [u8], wanted: [List<u8>]) -> Bool {
  starts.size == wanted.size and every line, start in starts {
    start < text.size and line_facts.first_line(text[start..]) == wanted[line]
  }
}

pub fn KeyedLines.new(policy: Policy, margins: Margins) -> KeyedLines {
  KeyedLines { policy, margins, grid: Grid(margins), outliner: Outliner(policy) }
}

pub fn KeyedLines.read(edit self, batch: [u8]) {
  claim @policy == old @policy and @is_split()
  claim if needs_no_folding(batch, @policy) { @outliner.source == batch }

  if @policy.ignores_case and not batch.is_ascii() {
    @outliner.read(lines.fold_case(batch))
  } else {
    @outliner.read(batch)
  }

  @count = list_starts(@outliner.outline(), @outliner.line_breaks + 1, edit @starts)
  @hashes.grow_to(@count, 0)
  @value_starts.grow_to(@count + 1, 0)
  hash_lines(
    @policy.tolerance is not none,
    @outliner.padded_outline(),
    @starts[..@count + 1],
    edit @hashes[..@count],
    edit @value_starts[1..@count + 1],
  )
  spec whole = Batch {
    outline: @outliner.outline(),
    values: @outliner.estimates(),
    starts: @starts,
    value_starts: @value_starts,
    count: @count,
  }

  proof splits_batch(whole, 0, @outliner.source, @policy)
  if @policy.tolerance is none { return }
  hash_cells(@grid, @outliner.estimates(), @value_starts[..@count + 1], edit @hashes[..@count])
}

pub inline fn KeyedLines.values(self, line: Size) -> [F64] {
  @outliner.estimates()[@value_starts[line]..@value_starts[line + 1]]
}

inline fn weight(values: [F64]) -> F64 { values[0].abs() + values[values.size - 1].abs() }

// For a line of the answer, returns the one other hash that a matching line may have, if there is
// one.
pub inline fn KeyedLines.other_hash(self, line: Size) -> u64? {
  values = @values(line)
  reach = @margins.reach(try values.first()) + @margins.reach(try values.last())
  size = weight(values)
  cell = @grid.cell(size)
  if @grid.cell(size + reach) != cell { return @hashes[line] +% golden }
  if @grid.cell(if size < reach { 0.0 } else { size - reach }) != cell {
    @hashes[line] -% golden
  } else {
    none
  }
}

// The line's outline, and then at least a block of anything.
pub inline fn KeyedLines.padded_outline(self, line: Size) -> [u8] {
  @outliner.padded_outline()[@starts[line]..]
}

pub inline fn KeyedLines.outline_size(self, line: Size) -> Size {
  @starts[line + 1] - @starts[line]
}

// Returns where each line starts in the batch that was read.
pub fn KeyedLines.text_starts(self, batch: [u8]) -> List<u32> {
  claim if @is_split() and batch == @outliner.source { are_line_starts(result, batch, @lines()) }

  var starts = List<u32>()
  breaks = list_starts(batch, @outliner.line_breaks, edit starts)
  proof lists_lines(starts, breaks, 0, batch, @policy)
  starts.truncate(breaks + Int(starts[breaks] < batch.size))
  if starts.size > @count { starts.retain(start => has_token(batch, start)) }

  starts
}

inline fn has_token(text: [u8], line_start: u32) -> Bool {
  claim result == starts_token_line(text, line_start)

  text.get(scanning.blanks_end(text, line_start)) is not none | some('\n')
}

// Writes 0, and then the position after each line break. Returns how many breaks there are.
simd fn list_starts(text: [u8], max_breaks: Size, edit starts: List<u32>) -> Size {
  proved require starts.first() is none | some(0)
  claim are_starts(starts, result, text)

  starts.grow_to(1 + max_breaks + block_size, 0)
  edit ends = starts[1..]
  var count: Size = 0
  for block in 0..text.size / block_size {
    breaks = masks.bitmask_x64(lane => text[block * block_size + lane] == '\n')
    proof adds_breaks(text, breaks, 64 * block, 64)
    count += scanning.list_bits(breaks, block, edit ends[count..count + block_size])
  }

  for at in text.size.round_down(block_size)..text.size {
    invariant lists_breaks(ends, count, text, at)

    ends[count] = u32(at)
    count += Int(text[at] == '\n')
  }

  for edit end in ends[..count] { end += 1 }
  prove every line in 0..count + 1 {
    starts[line] == start_after(breaks_before(text, text.size), line)
  }

  proof breaks_end_lines(text, text.size)
  count
}

// The 64 bytes that start at `64 - size` are a mask for the first `size` bytes of a block.
const byte_masks: List<u8> =
  List.filled_by(2 * block_size, at => if at < block_size { 0xff } else { 0 })

const hash_keys: [u64; 8] = [
  0xbe4b_a423_f96c_feb8, 0x9cad_21f7_ac81_817c, 0xdb97_9083_e96d_d4de, 0x9f67_b3b7_a4a4_c072,
  0xf8e5_c0cc_cee6_79cb, 0xa172_ffcc_fdd0_5a82, 0x8e24_c3f7_f446_08b8, 0xcc26_ba81_e690_35e0,
]

const golden: u64 = 0x9e37_79b9_7f4a_7c15

inline fn mix(hash: u64) -> u64 {
  product = (hash ^ (hash >> 32)) *% golden
  product ^ (product >> 16)
}

inline fn hash_block(block: [u8], size: Size) -> u64 {
  require block.size == block_size, size <= block_size

  mask = byte_masks[block_size - size..][..block_size]
  var words = [u64(0); 8], hash: u64 = 0
  for lane in 0..8 {
    words[lane] = (block.load_le64(8 * lane) & mask.load_le64(8 * lane)) ^ hash_keys[lane]
  }

  for lane in 0..8 {
    hash = hash +% (words[lane] & 0xffff_ffff) * (words[lane] >> 32)
  }

  hash
}

inline fn count_points(block: [u8], size: Size) -> Size {
  require block.size == block_size, 0 < size <= block_size
  claim result == points_in(block[..size])

  points = masks.bitmask_x64(lane => block[lane] == '.')
  proof counts_points(block, points, size)
  proof shift_drops_bits(points, size)
  (points <<% (block_size - size)).count_ones()
}

// Also writes how many estimates there are up to the end of each line.
simd fn hash_lines(
  has_values: Bool,
  outline: [u8],
  starts: [u32],
  edit hashes: [u64],
  edit value_ends: [u32],
) {
  require starts.size == hashes.size + 1, value_ends.size == hashes.size
  claim every line, end in value_ends {
    end
      == (value_ends.get(line - 1) else 0)
        + values_between(outline, starts[line], starts[line + 1], has_values)
  }

  var points: u32 = 0
  for line in 0..hashes.size {
    invariant points == (value_ends.get(line - 1) else 0)

    spec earlier = points
    start = Int(starts[line])
    size = starts[line + 1] - start
    var hash: u64 = 0
    if 0 < size <= block_size {
      block = outline[start..start + block_size]
      hash = hash_block(block, size)
      if has_values { points += u32(count_points(block, size)) }
    } else {
      for done in 0..size by block_size {
        invariant points
          == earlier + values_between(outline, start, start + min(done, size), has_values)

        (block, used) = (outline[start + done..][..block_size], min(size - done, block_size))
        prove outline[start..start + done + used] == outline[start..start + done] + block[..used]
        hash = mix(hash) ^ hash_block(block, used)
        if has_values { points += u32(count_points(block, used)) }
      }
    }

    (hashes[line], value_ends[line]) = (hash, points)
  }

  for edit hash in hashes { hash = mix(hash) }
}

simd fn hash_cells(grid: Grid, values: [F64], starts: [u32], edit hashes: [u64]) {
  require starts.size == hashes.size + 1

  for line, edit hash in hashes {
    if starts[line] < starts[line + 1] {
      hash = hash +% grid.cell(weight(values[starts[line]..starts[line + 1]])) *% golden
    }
  }
}

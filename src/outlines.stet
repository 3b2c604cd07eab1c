// Reduces a batch of lines to an outline, which leaves out the spacing and ASCII case that a policy
// ignores. Each line of an outline ends with a line break. If the policy has a tolerance, each
// token that has a point is cut down to just that point, and an estimate of its value is listed
// apart.
//
// The text is handled in blocks of 64 bytes, with a bit of a mask for each byte. Each stage is a
// loop of its own, so that those which only combine masks can do several blocks at once.
import masks
import ./estimates
import ./packing
import ./policy { Policy }
import ./scanning

pub const block_size = 64

// Holds the latest outline. The rest is scratch space, which is kept from batch to batch. In `text`
// and the masks, the batch has at least a block of line breaks on either side.
pub type Outliner {
  policy: Policy,
  bytes: List<u8> = [],
  size: Size = 0,
  pub readonly line_breaks: Size = 0,  // in the batch, and not in its outline
  values: List<F64> = [],
  value_count: Size = 0,
  positions: List<u32> = [],
  points: List<u64> = [],
  reached_back: List<u64> = [],
  text: List<u8> = [],
  spaces: List<u64> = [],
  breaks: List<u64> = [],
  reached: List<u64> = [],
  kept: List<u64> = [],
}

pub fn Outliner.new(policy: Policy) -> Outliner { Outliner { policy } }

pub fn Outliner.outline(self) -> [u8] { @bytes[..@size] }

// The outline, and then at least a block of anything.
pub fn Outliner.padded_outline(self) -> [u8] { @bytes }

pub fn Outliner.estimates(self) -> [F64] { @values[..@value_count] }

pub fn Outliner.read(edit self, batch: [u8]) {
  blocks = batch.size / block_size + 3
  @make_room(blocks)
  classify(
    batch,
    @policy,
    edit @text,
    edit @spaces[..blocks],
    edit @breaks[..blocks],
    edit @points[..blocks],
  )
  padding = (blocks - 2) * block_size - batch.size
  @line_breaks = count_bits(@breaks[1..blocks - 1]) - padding
  if @policy.ignores_spacing {
    keep_separators(
      @spaces[..blocks],
      @breaks[..blocks],
      edit @reached[..blocks],
      edit @kept[..blocks],
    )
  } else {
    lacks_break = not (batch.is_empty() or batch.ends_with("\n"))
    @kept[..blocks].fill(all_bits)
    @kept[blocks - 2] = all_bits >> (padding - 1) >> Int(not lacks_break)
  }

  if @policy.tolerance is not none {
    keep_only_points(
      @spaces[..blocks],
      edit @points[..blocks],
      edit @reached[..blocks],
      edit @reached_back[..blocks],
      edit @kept[..blocks],
    )
    @value_count = count_bits(@points[..blocks])
    @positions.grow_to(@value_count + block_size, 0)
    @values.grow_to(@value_count + estimates.group_size, 0.0)
    list_points(@points[..blocks], edit @positions)
    estimates.estimate_all(@text, @value_count, edit @positions, edit @values)
  }

  @size = packing.pack(@text[block_size..], @kept[1..blocks - 1], edit @bytes)
}

fn Outliner.make_room(edit self, blocks: Size) {
  if blocks <= @kept.size { return }
  @bytes.grow_to(blocks * block_size, 0)
  @text.grow_to(blocks * block_size, 0)
  @spaces.grow_to(blocks, 0)
  @breaks.grow_to(blocks, 0)
  @reached.grow_to(blocks, 0)
  @points.grow_to(blocks, 0)
  @reached_back.grow_to(blocks, 0)
  @kept.grow_to(blocks, 0)
}

const all_bits = u64.max_value()

// Copies the batch to `text`, with a space for any blank and in lower case, as the policy allows.
simd fn classify(
  batch: [u8],
  policy: Policy,
  edit text: [u8],
  edit spaces: [u64],
  edit breaks: [u64],
  edit points: [u64],
) {
  require breaks.size == spaces.size,
    points.size == spaces.size,
    spaces.size == batch.size / block_size + 3,
    text.size >= spaces.size * block_size

  whole = batch.size / block_size
  var ending = [u8('\n'); 2 * block_size]
  ending[..batch.size % block_size].copy_from(batch[whole * block_size..])
  letters: u8 = if policy.ignores_case { 26 } else { 0 }
  blanks: u8 = if policy.ignores_spacing { 5 } else { 0 }
  for index in 0..whole {
    (spaces[index + 1], breaks[index + 1], points[index + 1]) = classify_block(
      batch,
      index * block_size,
      letters,
      blanks,
      edit text,
      (index + 1) * block_size,
    )
  }

  for (index, from) in [(0, block_size), (whole + 1, 0), (whole + 2, block_size)] {
    (spaces[index], breaks[index], points[index]) =
      classify_block(ending, from, letters, blanks, edit text, index * block_size)
  }
}

inline fn classify_block(
  source: [u8],
  from: Size,
  letters: u8,
  blanks: u8,
  edit text: [u8],
  to: Size,
) -> (u64, u64, u64) {
  require from + block_size <= source.size, to + block_size <= text.size

  var block = [u8(0); block_size]
  for lane in 0..block_size { block[lane] = source[from + lane] }
  for lane in 0..block_size {
    byte = block[lane]
    lowered = if byte -% 'A' < letters { byte | 0x20 } else { byte }
    text[to + lane] = if (byte -% '\t' < blanks) & (byte != '\n') { ' ' } else { lowered }
  }

  (
    masks.bitmask_x64(lane => scanning.is_space(block[lane])),
    masks.bitmask_x64(lane => block[lane] == '\n'),
    masks.bitmask_x64(lane => block[lane] == '.'),
  )
}

simd fn count_bits(bits: [u64]) -> Size { bits.sum(mask => mask.count_ones()) }

// Sets the bits from each seed to the end of the run of bits that it's in.
inline fn spread(seeds: u64, runs: u64) -> u64 { (((runs +% seeds) ^ runs) | seeds) & runs }

// Keeps the tokens, and one byte of each run of white space: its first line break, or else its end.
simd fn keep_separators(spaces: [u64], breaks: [u64], edit reached: [u64], edit kept: [u64]) {
  require breaks.size == spaces.size, reached.size == spaces.size, kept.size == spaces.size

  for index in 0..spaces.size { reached[index] = spread(breaks[index], spaces[index]) >> 63 }
  if spaces[1..spaces.size - 2].any(mask => mask == all_bits) {
    for index in 1..spaces.size {
      if spaces[index] == all_bits { reached[index] |= reached[index - 1] }
    }
  }

  for index in 1..spaces.size - 1 {
    space = spaces[index]
    after_break = spread(breaks[index] | (reached[index - 1] & space), space)
    first_breaks = breaks[index] & ~((after_break <<% 1) | reached[index - 1])
    before_space = (space >> 1) | (spaces[index + 1] <<% 63)
    kept[index] = ~space | first_breaks | ~(before_space | after_break)
  }
}

// Sets the bits from each seed back to the start of the run of bits that it's in.
inline fn spread_back(seeds: u64, runs: u64) -> u64 {
  var bits = seeds, long_runs = runs
  for step in 0..6 {
    bits |= (bits >> (1 << step)) & long_runs
    long_runs &= long_runs >> (1 << step)
  }

  bits
}

// Of each token that has a point, keeps only the first point. Leaves just those in `points`.
simd fn keep_only_points(
  spaces: [u64],
  edit points: [u64],
  edit reached: [u64],
  edit reached_back: [u64],
  edit kept: [u64],
) {
  require points.size == spaces.size,
    reached.size == spaces.size,
    reached_back.size == spaces.size,
    kept.size == spaces.size

  for index, space in spaces {
    reached[index] = spread(points[index], ~space) >> 63
    reached_back[index] = u64(points[index] & (space -% 1) & ~space != 0)
  }

  if spaces.any(mask => mask == 0) {
    for index in 1..spaces.size - 1 {
      if spaces[index] == 0 { reached[index] |= reached[index - 1] }
    }

    for index in reverse 1..spaces.size - 1 {
      if spaces[index] == 0 { reached_back[index] |= reached_back[index + 1] }
    }
  }

  for index in 1..spaces.size - 1 {
    tokens = ~spaces[index]
    from_point = spread(points[index] | (reached[index - 1] & tokens), tokens)
    to_point = spread_back(points[index] | ((reached_back[index + 1] <<% 63) & tokens), tokens)
    points[index] &= ~((from_point <<% 1) | reached[index - 1])
    kept[index] &= ~(from_point | to_point) | points[index]
  }
}

simd fn list_points(points: [u64], edit positions: [u32]) {
  var count: Size = 0
  for block, mask in points {
    count += scanning.list_bits(mask, block, edit positions[count..count + block_size])
  }
}

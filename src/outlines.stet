// Reduces a batch of lines to an outline, which leaves out the spacing and ASCII case that a policy
// ignores. Each line of an outline ends with a line break. If the policy has a tolerance, each
// token that has a point is cut down to just that point, and an estimate of its value is listed
// apart.
//
// The text is handled in blocks of 64 bytes, with a bit of a mask for each byte. Each stage is a
// loop of its own, so that those which only combine masks can do several blocks at once.
// Their ProofOnly parameters are the padded batch, before any case or blank was changed.
import masks
import ./estimates
import ./packing
import ./plain { Atom }
import ./plain_outlines { are_estimates, decimals_of, ended, is_decimal, outline_of }
import ./policy { Policy }
import ./proofs/bit_lists { is_set, set_bits }
import ./scanning

part proofs/outline_bytes, proofs/outline_masks

pub const block_size = 64

// Holds the latest outline. The rest is scratch space, which is kept from batch to batch. In `text`
// and the masks, the batch has at least a block of line breaks on either side.
pub type Outliner {
  pub readonly policy: Policy,
  bytes: List<u8> = [],
  size: Size = 0,
  pub readonly line_breaks: Size = 0,  // in the batch, and not in its outline
  values: List<F64> = [],
  value_count: Size = 0,
  positions: List<u32> = [],
  points: List<u64> = [],
  reached_back: List<u64> = [],
  text: List<u8> = [],
  spaces: List<u64> = [],
  breaks: List<u64> = [],
  reached: List<u64> = [],
  kept: List<u64> = [],
  pub readonly source: ProofOnly<List<u8>> = proof_only([]),  // the latest batch
}
  claim @size <= @bytes.size and @value_count <= @values.size
  claim @policy.tolerance is not none or @value_count == 0
  claim @line_breaks == @source.count(byte => byte == '\n')
  claim @bytes[..@size] == outline_of(plain.atoms(ended(@source), @policy), @policy)
  claim are_estimates(
    @values[..@value_count],
    decimals_of(plain.atoms(ended(@source), @policy), @policy),
  )

pub fn Outliner.new(policy: Policy) -> Outliner { Outliner { policy } }

pub fn Outliner.outline(self) -> [u8] { @bytes[..@size] }

// The outline, and then at least a block of anything.
pub fn Outliner.padded_outline(self) -> [u8] { @bytes }

pub fn Outliner.estimates(self) -> [F64] { @values[..@value_count] }

pub fn Outliner.read(edit self, batch: [u8]) {
  claim @policy == old @policy and @source == batch

  blocks = batch.size / block_size + 3
  @make_room(blocks)
  classify(
    batch,
    @policy,
    edit @text,
    edit @spaces[..blocks],
    edit @breaks[..blocks],
    edit @points[..blocks],
  )
  proof counts_breaks(@breaks[..blocks], batch)
  padding = (blocks - 2) * block_size - batch.size
  @line_breaks = count_bits(@breaks[1..blocks - 1]) - padding
  if @policy.ignores_spacing {
    keep_separators(
      @spaces[..blocks],
      @breaks[..blocks],
      edit @reached[..blocks],
      edit @kept[..blocks],
      proof_only(padded(batch)),
    )
    proof separators_are_spaced(@kept[..blocks], batch, @policy)
  } else {
    lacks_break = not (batch.is_empty() or batch.ends_with("\n"))
    @kept[..blocks].fill(all_bits)
    @kept[blocks - 2] = all_bits >> (padding - 1) >> Int(not lacks_break)
    proof all_is_spaced(@kept[..blocks], batch, @policy)
  }

  if @policy.tolerance is not none {
    spec spaced = @kept[..blocks]
    keep_only_points(
      @spaces[..blocks],
      edit @points[..blocks],
      edit @reached[..blocks],
      edit @reached_back[..blocks],
      edit @kept[..blocks],
      proof_only(padded(batch)),
    )
    proof cut_is_kept(spaced, @kept[..blocks], batch, @policy)
    @value_count = count_bits(@points[..blocks])
    @positions.grow_to(@value_count + block_size, 0)
    @values.grow_to(@value_count + estimates.group_size, 0.0)
    list_points(@points[..blocks], edit @positions)
    proof lists_decimals(@points[..blocks], @text, batch, @policy)
    estimates.estimate_all(@text, @value_count, edit @positions, edit @values)
  }

  proof packs_outline(@kept[..blocks], @text, batch, @policy)
  @size = packing.pack(@text[block_size..], @kept[1..blocks - 1], edit @bytes)
  @source = proof_only(batch)
}

fn Outliner.make_room(edit self, blocks: Size) {
  if blocks <= @kept.size { return }
  @bytes.grow_to(blocks * block_size, 0)
  @text.grow_to(blocks * block_size, 0)
  @spaces.grow_to(blocks, 0)
  @breaks.grow_to(blocks, 0)
  @reached.grow_to(blocks, 0)
  @points.grow_to(blocks, 0)
  @reached_back.grow_to(blocks, 0)
  @kept.grow_to(blocks, 0)
}

const all_bits = u64.max_value()

// Copies the batch to `text`, with a space for any blank and in lower case, as the policy allows.
simd fn classify(
  batch: [u8],
  policy: Policy,
  edit text: [u8],
  edit spaces: [u64],
  edit breaks: [u64],
  edit points: [u64],
) {
  require breaks.size == spaces.size,
    points.size == spaces.size,
    spaces.size == batch.size / block_size + 3,
    text.size >= spaces.size * block_size
  spec all = padded(batch)
  claim are_masks(spaces, :space, all)
    and are_masks(breaks, :line_break, all)
    and are_masks(points, :point, all)
  claim is_tidy_copy(text, all, policy)

  whole = batch.size / block_size
  var ending = [u8('\n'); 2 * block_size]
  ending[..batch.size % block_size].copy_from(batch[whole * block_size..])
  letters: u8 = if policy.ignores_case { 26 } else { 0 }
  blanks: u8 = if policy.ignores_spacing { 5 } else { 0 }
  for index in 0..whole {
    (spaces[index + 1], breaks[index + 1], points[index + 1]) = classify_block(
      batch,
      index * block_size,
      letters,
      blanks,
      edit text,
      (index + 1) * block_size,
      proof_only(padded(batch)),
      proof_only(policy),
    )
  }

  for (index, from) in [(0, block_size), (whole + 1, 0), (whole + 2, block_size)] {
    (spaces[index], breaks[index], points[index]) = classify_block(
      ending,
      from,
      letters,
      blanks,
      edit text,
      index * block_size,
      proof_only(padded(batch)),
      proof_only(policy),
    )
  }

  prove every done in 0..whole + 3 {
    is_classified(text, spaces[done], breaks[done], points[done], padded(batch), done, policy)
  }

  prove every at, byte in padded(batch) { text[at] == tidied(byte, policy) } by {
    prove is_classified(
      text,
      spaces[at / 64],
      breaks[at / 64],
      points[at / 64],
      padded(batch),
      at / 64,
      policy,
    )
  }
}

inline fn classify_block(
  source: [u8],
  from: Size,
  letters: u8,
  blanks: u8,
  edit text: [u8],
  to: Size,
  all: ProofOnly<List<u8>>,
  policy: ProofOnly<Policy>,
) -> (u64, u64, u64) {
  require from + block_size <= source.size, to + block_size <= text.size
  proved require to % 64 == 0
    and to + 64 <= all.size
    and every lane in 0..64 { source[from + lane] == all[to + lane] }
  proved require letters == 26 * Int(policy.ignores_case)
    and blanks == 5 * Int(policy.ignores_spacing)
  claim is_classified(text, result.0, result.1, result.2, all, to / 64, policy)
  claim every at, byte in text { to <= at < to + 64 or byte == (old text)[at] }

  var block = [u8(0); block_size]
  for lane in 0..block_size { block[lane] = source[from + lane] }
  for lane in 0..block_size {
    byte = block[lane]
    lowered = if byte -% 'A' < letters { byte | 0x20 } else { byte }
    text[to + lane] = if (byte -% '\t' < blanks) & (byte != '\n') { ' ' } else { lowered }
  }

  (
    masks.bitmask_x64(lane => scanning.is_space(block[lane])),
    masks.bitmask_x64(lane => block[lane] == '\n'),
    masks.bitmask_x64(lane => block[lane] == '.'),
  )
}

simd fn count_bits(bits: [u64]) -> Size {
  claim result == set_bits(bits, 64 * bits.size).size

  proof bit_lists.counts_all(bits, bits.size)
  bits.sum(mask => mask.count_ones())
}

// Sets the bits from each seed to the end of the run of bits that it's in.
inline fn spread(seeds: u64, runs: u64) -> u64 { (((runs +% seeds) ^ runs) | seeds) & runs }

// Keeps the tokens, and one byte of each run of white space: its first line break, or else its end.
simd fn keep_separators(
  spaces: [u64],
  breaks: [u64],
  edit reached: [u64],
  edit kept: [u64],
  text: ProofOnly<List<u8>>,
) {
  require breaks.size == spaces.size, reached.size == spaces.size, kept.size == spaces.size
  proved require are_masks(spaces, :space, text) and are_masks(breaks, :line_break, text)
  claim every block in 1..kept.size - 1 { is_mask(kept[block], :token_or_separator, text, block) }

  for index in 0..spaces.size {
    invariant every done in 0..index { reached[done] == spread(breaks[done], spaces[done]) >> 63 }

    reached[index] = spread(breaks[index], spaces[index]) >> 63
  }

  spec own = reached
  prove every block, carry in own {
    flag(is_after_break(text, 64 * block + 63))
      == if spaces[block] == all_bits {
        carry | flag(is_after_break(text, 64 * block - 1))
      } else {
        carry
      }
  } by {
    separates_block(text, block, spaces[block], breaks[block], 0)
  }

  if spaces[1..spaces.size - 2].any(mask => mask == all_bits) {
    for index in 1..spaces.size {
      invariant every block, carry in reached {
        carry
          == if block < index { flag(is_after_break(text, 64 * block + 63)) } else { own[block] }
      }

      if spaces[index] == all_bits { reached[index] |= reached[index - 1] }
    }
  }

  prove every block in 0..spaces.size - 2 {
    reached[block] == flag(is_after_break(text, 64 * block + 63))
  }

  for index in 1..spaces.size - 1 {
    proof separates_block(text, index, spaces[index], breaks[index], spaces[index + 1])
    space = spaces[index]
    after_break = spread(breaks[index] | (reached[index - 1] & space), space)
    first_breaks = breaks[index] & ~((after_break <<% 1) | reached[index - 1])
    before_space = (space >> 1) | (spaces[index + 1] <<% 63)
    kept[index] = ~space | first_breaks | ~(before_space | after_break)
  }
}

// Sets the bits from each seed back to the start of the run of bits that it's in.
inline fn spread_back(seeds: u64, runs: u64) -> u64 {
  var bits = seeds, long_runs = runs
  for step in 0..6 {
    bits |= (bits >> (1 << step)) & long_runs
    long_runs &= long_runs >> (1 << step)
  }

  bits
}

// Of each token that has a point, keeps only the first point. Leaves just those in `points`.
simd fn keep_only_points(
  spaces: [u64],
  edit points: [u64],
  edit reached: [u64],
  edit reached_back: [u64],
  edit kept: [u64],
  text: ProofOnly<List<u8>>,
) {
  require points.size == spaces.size,
    reached.size == spaces.size,
    reached_back.size == spaces.size,
    kept.size == spaces.size
  proved require is_padded(text)
    and are_masks(spaces, :space, text)
    and are_masks(points, :point, text)
  claim are_masks(points, :first_point, text)
  claim every block in 1..kept.size - 1 { is_cut_mask(kept[block], (old kept)[block], text, block) }

  for index, space in spaces {
    invariant every done in 0..index {
      reached[done] == ends_after_point(points[done], spaces[done])
        and reached_back[done] == starts_before_point(points[done], spaces[done])
    }

    reached[index] = spread(points[index], ~space) >> 63
    reached_back[index] = u64(points[index] & (space -% 1) & ~space != 0)
  }

  spec (own, own_back) = (reached, reached_back)
  prove every block, space in spaces {
    flag(is_after_point(text, 64 * block + 63))
        == (if space == 0 {
          own[block] | flag(is_after_point(text, 64 * block - 1))
        } else {
          own[block]
        })
      and flag(is_before_point(text, 64 * block))
        == (if space == 0 {
          own_back[block] | flag(is_before_point(text, 64 * block + 64))
        } else {
          own_back[block]
        })
  } by {
    cuts_block(text, block, space, points[block], 0)
  }

  if spaces.any(mask => mask == 0) {
    for index in 1..spaces.size - 1 {
      invariant every block, carry in reached {
        carry
          == if block < index { flag(is_after_point(text, 64 * block + 63)) } else { own[block] }
      }

      if spaces[index] == 0 { reached[index] |= reached[index - 1] }
    }

    for index in reverse 1..spaces.size - 1 {
      invariant every block, carry in reached_back {
        carry
          == if block >= index { flag(is_before_point(text, 64 * block)) } else { own_back[block] }
      }

      if spaces[index] == 0 { reached_back[index] |= reached_back[index + 1] }
    }
  }

  prove every block in 0..spaces.size - 1 {
    reached[block] == flag(is_after_point(text, 64 * block + 63))
  }

  prove every block in 1..spaces.size {
    reached_back[block] == flag(is_before_point(text, 64 * block))
  }

  for index in 1..spaces.size - 1 {
    proof cuts_block(text, index, spaces[index], points[index], kept[index])
    tokens = ~spaces[index]
    from_point = spread(points[index] | (reached[index - 1] & tokens), tokens)
    to_point = spread_back(points[index] | ((reached_back[index + 1] <<% 63) & tokens), tokens)
    points[index] &= ~((from_point <<% 1) | reached[index - 1])
    kept[index] &= ~(from_point | to_point) | points[index]
  }
}

simd fn list_points(points: [u64], edit positions: [u32]) {
  claim every index, at in set_bits(points, 64 * points.size) {
    index < positions.size and positions[index] == at
  }

  var count: Size = 0
  for block, mask in points {
    spec listed = set_bits(points, 64 * block)

    invariant count == listed.size
      and count <= positions.size
      and every index, at in listed { positions[index] == at }

    proof bit_lists.adds_block(points, block)
    count += scanning.list_bits(mask, block, edit positions[count..count + block_size])
  }
}

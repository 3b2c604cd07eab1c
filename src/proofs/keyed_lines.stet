part of keyed_lines

// Whether `ends` has, in order, the position of each line break before `end`.
spec fn lists_breaks(ends: [u32], count: Int, text: [u8], end: Int) -> Bool {
  0 <= count <= ends.size
    and 0 <= end <= text.size
    and count == breaks_before(text, end).size
    and every index, at in breaks_before(text, end) { ends[index] == at }
}

spec fn breaks_before(text: [u8], end: Int) -> [Int] {
  require end <= text.size

  if end <= 0 { return [] }
  breaks_before(text, end - 1) + if text[end - 1] == '\n' { [end - 1] } else { [] }
}

proof fn adds_breaks(text: [u8], mask: u64, base: Int, count: Int) {
  require 0 <= base,
    0 <= count <= text.size - base,
    every at in 0..count { has_bit(mask, at) == (text[base + at] == '\n') }
  claim breaks_before(text, base + count)
    == breaks_before(text, base) + bit_lists.lanes(mask, base, count)

  if count > 0 { adds_breaks(text, mask, base, count - 1) }
}

spec fn start_after(breaks: [Int], line: Int) -> Int { (breaks.get(line - 1) else -1) + 1 }

// Whether the line at `start` ends with a line break, and the next starts at `next`.
spec fn is_line(text: [u8], start: Int, next: Int) -> Bool {
  0 <= start < next <= text.size
    and text[next - 1] == '\n'
    and every at in start..next - 1 { text[at] != '\n' }
}

proof fn breaks_end_lines(text: [u8], end: Int) {
  breaks = breaks_before(text, end)
  last = start_after(breaks, breaks.size)

  require 0 <= end <= text.size

  claim every line, at in breaks { is_line(text, start_after(breaks, line), at + 1) }
  claim 0 <= last <= end and every at in last..end { text[at] != '\n' }

  if end > 0 { breaks_end_lines(text, end - 1) }
}

spec fn are_starts(starts: [u32], count: Int, text: [u8]) -> Bool {
  0 <= count < starts.size
    and starts[0] == 0
    and starts[count] <= text.size
    and (every line in 0..count { is_line(text, starts[line], starts[line + 1]) })
    and every at in Int(starts[count])..text.size { text[at] != '\n' }
}

proof fn counts_points(block: [u8], mask: u64, count: Int) {
  require 0 <= count <= block.size, every at in 0..count { has_bit(mask, at) == (block[at] == '.') }
  claim points_in(block[..count]) == bit_lists.rank(mask, count)

  if count > 0 { counts_points(block, mask, count - 1) }
}

proof fn shift_drops_bits(mask: u64, size: Int) {
  shifted = mask <<% (64 - size)

  require 0 < size <= 64

  claim shifted.count_ones() == bit_lists.rank(mask, size)

  bit_lists.counts_ones(shifted)

  bit_lists.ranks_add(shifted, 0, mask, 64 - size, 64)
  bit_lists.takes_first(0, 64, 0, 0, 64 - size)
}

// Whether each line's estimates start where the last one's end.
spec fn are_value_starts(
  value_starts: [u32],
  starts: [u32],
  count: Int,
  outline: [u8],
  has_values: Bool,
) -> Bool {
  count < min(starts.size, value_starts.size) and every line in 0..count {
    value_starts[line + 1]
      == value_starts[line] + values_between(outline, starts[line], starts[line + 1], has_values)
  }
}

spec fn values_between(outline: [u8], from: Int, to: Int, has_values: Bool) -> Int {
  claim result >= 0

  if has_values and 0 <= from <= to <= outline.size { points_in(outline[from..to]) } else { 0 }
}

spec data Batch {
  outline: List<u8>,
  values: List<F64>,
  starts: List<u32>,
  value_starts: List<u32>,
  count: Int,
}

spec fn Batch.has_line(self, line: Int, text: [u8], policy: Policy) -> Bool {
  0 <= line < min(@starts.size, @value_starts.size) - 1
    and @starts[line] <= @starts[line + 1] <= @outline.size
    and @value_starts[line] <= @value_starts[line + 1] <= @values.size
    and describes(
      @outline[@starts[line]..@starts[line + 1]],
      @values[@value_starts[line]..@value_starts[line + 1]],
      text,
      policy,
    )
}

proof fn splits_batch(batch: Batch, line: Int, text: [u8], policy: Policy) {
  all = plain.atoms(ended(text), policy)

  require are_starts(batch.starts, batch.count, batch.outline), 0 <= line <= batch.count
  require are_value_starts(
    batch.value_starts,
    batch.starts,
    batch.count,
    batch.outline,
    policy.tolerance is not none,
  )
  require batch.starts[line] <= batch.outline.size, batch.value_starts[line] <= batch.values.size
  require batch.outline[batch.starts[line]..] == outline_of(all, policy)
  require are_estimates(batch.values[batch.value_starts[line]..], decimals_of(all, policy))
  decreases text.size

  claim batch.count == line + lines_of(text, policy).size and every at in line..batch.count {
    batch.has_line(at, lines_of(text, policy)[at - line], policy)
  }

  if text.size == 0 { return }
  (first, later) = (line_facts.first_line(text), line_facts.later_lines(text))
  line_facts.takes_line(text, policy)
  outline_facts.joins(
    line_facts.line_atoms(first, policy),
    plain.atoms(ended(later), policy),
    policy,
  )
  if line_facts.is_ignored(first, policy) {
    splits_batch(batch, line, later, policy)
  } else {
    own = line_outlines.line_outline(first, policy)
    line_outlines.has_one_break(first, policy)
    finds_line(batch, line, own)

    splits_batch(batch, line + 1, later, policy)
  }
}

proof fn finds_line(batch: Batch, line: Int, own: [u8]) {
  start = Int(batch.starts[line])

  require are_starts(batch.starts, batch.count, batch.outline), 0 <= line <= batch.count
  require line_outlines.ends_once(own),
    start <= batch.outline.size,
    own.is_prefix_of(batch.outline[start..])

  claim line < batch.count
    and batch.starts[line + 1] == start + own.size
    and batch.outline[start..start + own.size] == own
}

spec fn starts_token_line(text: [u8], start: Int) -> Bool {
  0 <= start <= text.size
    and plain.blanks_size(text[start..]) < line_facts.first_line(text[start..]).size
}

proof fn lists_lines(starts: [u32], breaks: Int, line: Int, text: [u8], policy: Policy) {
  end = breaks + Int(starts[breaks] < text.size)
  wanted = if line < end { lines_of(text[starts[line]..], policy) } else { [] }

  require are_starts(starts, breaks, text), 0 <= line <= end
  decreases end - line

  claim wanted.size <= end - line and (policy.ignores_spacing or wanted.size == end - line)
  claim if wanted.size == end - line { are_line_starts(starts[line..end], text, wanted) }
  claim if policy.ignores_spacing {
    are_line_starts(starts[line..end].filter(start => starts_token_line(text, start)), text, wanted)
  }

  if line == end { return }
  lists_lines(starts, breaks, line + 1, text, policy)
}

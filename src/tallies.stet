// Ticks off an output's lines against the answer's index as they're read, and keeps none of them.
import ./keyed_lines { KeyedLines }
import ./line_index { LineIndex, absent, undecided }
import ./policy { Policy }
import ./lines { NumberedLine }

pub type Tally {
  keyed: KeyedLines,
  partners: List<u32> = [],
  paired: List<u64>,                 // a bit for each line of the answer
  repeats: Map<Size, Size> = Map(),  // how many of a line's later copies are paired
  earlier_lines: Int = 0,
  pub readonly first_extra: NumberedLine? = none,
}

pub fn Tally.new(index: LineIndex, policy: Policy) -> Tally {
  Tally { keyed: KeyedLines(policy), paired: List.filled(index.starts.size / 64 + 1, 0) }
}

pub fn Tally.add(edit self, index: LineIndex, batch: [u8]) {
  @keyed.read(batch)
  @partners.grow_to(@keyed.count, 0)
  index.find_partners(@keyed, edit @partners[..@keyed.count])
  var line: Size = 0
  loop {
    line += pair_while_free(@partners[line..@keyed.count], edit @paired)
    if line == @keyed.count { break }
    is_paired = @partner_of(index, line) is some(partner) and @pair(index, partner)
    if not is_paired and @first_extra is none {
      @first_extra = NumberedLine.at(batch, @keyed.text_starts(batch)[line], @earlier_lines)
    }

    line += 1
  }

  @earlier_lines += @keyed.outliner.line_breaks
}

// Returns false if the bit was set already.
inline fn set_bit(edit bits: [u64], at: Size) -> Bool {
  (word, bit) = (bits[at / 64], u64(1) << (at % 64))
  bits[at / 64] = word | bit
  word & bit == 0
}

// Returns how many lines come before the first whose partner is unknown or taken.
fn pair_while_free(partners: [u32], edit paired: [u64]) -> Size {
  for line, partner in partners {
    if partner >= undecided or not set_bit(edit paired, partner) { return line }
  }

  partners.size
}

simd fn Tally.partner_of(self, index: LineIndex, line: Size) -> Size? {
  if @partners[line] == absent { return none }
  if @partners[line] != undecided { return Int(@partners[line]) }
  var partner: Size? = none
  _ = index.probe(@keyed.hashes[line], record => {
    if index.has_outline(record, @keyed, line) { partner = index.line_of(record) }
  })

  partner
}

// Takes the earliest copy of a line that's still free, or returns false if none is.
fn Tally.pair(edit self, index: LineIndex, first_copy: Size) -> Bool {
  if set_bit(edit @paired, first_copy) { return true }
  later_copies = index.copies.get(first_copy) else return false
  edit repeats = @repeats.get_or_insert(first_copy, 0)
  next_copy = later_copies.get(repeats) else return false
  repeats += 1
  set_bit(edit @paired, next_copy)
}

pub fn Tally.first_missing(self, index: LineIndex, answer: [u8]) -> NumberedLine? {
  word = try @paired.find_where(bits => bits != u64.max_value())
  start = try index.starts.get(64 * word + (~@paired[word]).trailing_zeros())
  NumberedLine.at(answer, start, 0)
}

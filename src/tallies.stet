// Ticks off an output's lines against the answer's index as they're read, and keeps none of them.
import ./checklists
import ./in_order
import ./keyed_lines { KeyedLines }
import ./layouts
import ./line_index { LineIndex, Lookup, absent, undecided }
import ./lines { NumberedLine }
import ./rivals
import ./scanning

// Each contested line costs another pass over the output.
const max_contested = 8

pub type Tally {
  keyed: KeyedLines,
  respelled: KeyedLines,
  lookup: Lookup = Lookup(),
  text_starts: List<u32> = [],       // where the batch's lines start, once one has been needed
  paired: List<u64>,                 // a bit for each line of the answer
  repeats: Map<Size, Size> = Map(),  // how many of a line's later copies are paired
  earlier_lines: Int = 0,
  first_extra: NumberedLine? = none,
  contested: List<Size> = [],  // lines of the answer that too many lines were close to
}

// The output needs the plain comparison, most likely since one of its lines could have two
// partners.
pub data GaveUp {}

pub fn Tally.new(index: LineIndex) -> Tally {
  Tally {
    keyed: KeyedLines(index.policy, index.margins),
    respelled: KeyedLines(index.policy, index.margins),
    paired: checklists.blank(index.starts.size),
  }
}

pub fn Tally.add(edit self, index: LineIndex, answer: [u8], batch: [u8]) {
  @keyed.read(batch)
  @text_starts.clear()
  @lookup.find_partners(index, @keyed)
  var line: Size = 0
  loop {
    line += pair_while_free(@lookup.partners[line..@keyed.count], edit @paired)
    if line == @keyed.count { break }
    is_extra = match @partner_of(index, answer, batch, line) {
      none => true
      some(first_copy) if @pair(index, first_copy) => false
      some(_) if index.policy.tolerance is none => true
      some(first_copy) => {
        @contested.push_unique(first_copy)
        if @contested.size > max_contested { fail GaveUp {} }
        false
      }
    }

    if is_extra and @first_extra is none {
      start = text_start(@keyed, batch, line, edit @text_starts)
      number = @earlier_lines + scanning.count_line_breaks(batch[..start]) + 1
      @first_extra = NumberedLine { text: lines.line_at(batch, start), number }
    }

    line += 1
  }

  @earlier_lines += @keyed.outliner.line_breaks
}

fn text_start(keyed: KeyedLines, batch: [u8], line: Size, edit known_starts: List<u32>) -> Size {
  if known_starts.is_empty() { known_starts = keyed.text_starts(batch) }
  known_starts[line]
}

// Returns how many lines come before the first whose partner is unknown or taken.
simd fn pair_while_free(partners: [u32], edit paired: [u64]) -> Size {
  for line, partner in partners {
    if partner >= undecided or not checklists.tick(edit paired, partner) { return line }
  }

  partners.size
}

// Returns the first copy of the answer's line that this one matches.
fn Tally.partner_of(edit self, index: LineIndex, answer: [u8], batch: [u8], line: Size) -> Size? {
  if @lookup.partners[line] < undecided { return Int(@lookup.partners[line]) }
  if index.policy.tolerance is not none
      and index.layouts.points_to_respell(@keyed.padded_outline(line)) is some(points) {
    text = lines.line_at(batch, text_start(@keyed, batch, line, edit @text_starts))
    @respelled.read(layouts.respell(text, points) else fail GaveUp {})
    return search(
      index,
      @respelled,
      0,
      candidate => in_order.matches(index.text_of(answer, candidate), text, index.policy),
    )
  }

  if @lookup.partners[line] == absent { return none }
  search(index, @keyed, line, candidate => {
    text = lines.line_at(batch, text_start(@keyed, batch, line, edit @text_starts))
    in_order.matches(index.text_of(answer, candidate), text, index.policy)
  })
}

// `matches_exactly` is asked about a line of the answer where the estimates leave a doubt.
simd fn search(
  index: LineIndex,
  keyed: KeyedLines,
  line: Size,
  matches_exactly: fn(Size) -> Bool,
) -> Size? {
  var partner: Size? = none, has_two = false
  _ = index.probe(keyed.hashes[line], record => {
    candidate = index.line_of(record)
    is_match = match index.fit(record, keyed, line) {
      :sure => true
      :doubtful => matches_exactly(candidate)
      :impossible => false
    }

    if is_match {
      has_two |= partner is some(other) and other != candidate
      partner = candidate
    }
  })

  if has_two { fail GaveUp {} }
  partner
}

// Takes the earliest copy of a line that's still free, or returns false if none is.
fn Tally.pair(edit self, index: LineIndex, first_copy: Size) -> Bool {
  if checklists.tick(edit @paired, first_copy) { return true }
  later_copies = index.copies.get(first_copy) else return false
  edit repeats = @repeats.get_or_insert(first_copy, 0)
  next_copy = later_copies.get(repeats) else return false
  repeats += 1
  checklists.tick(edit @paired, next_copy)
}

// Returns where the answer's first unpaired line starts.
pub fn Tally.first_missing(self, index: LineIndex) -> Size? {
  Int(try index.starts.get(checklists.first_unticked(@paired)))
}

// `read_at` reads the output again.
pub fn Tally.first_left_over<E>(
  self,
  index: LineIndex,
  answer: [u8],
  read_at: fn(Size, edit [u8]) -> Size fails E,
) -> NumberedLine? {
  var first = copy @first_extra
  for line in @contested {
    copies = 1 + (index.copies.get(line)?.size else 0)
    rival =
      rivals.first_left_over(answer, index.policy, index.text_of(answer, line), copies, read_at)

    // There's always one, unless the file has changed since it was tallied.
    extra = rival else fail GaveUp {}
    if first is some(earlier) and earlier.number < extra.number { continue }
    first = extra
  }

  first
}

// Ticks off an output's lines against the answer's index as they're read, and keeps none of them.
import ./checklists
import ./in_order
import ./keyed_lines { KeyedLines }
import ./layouts
import ./line_index { LineIndex, Lookup, absent, undecided }
import ./lines { NumberedLine }
import ./plain { lines_of }
import ./policy { Policy }
import ./proofs/bit_lists
import ./proofs/line_facts { are_paired, fits }
import ./proofs/line_outlines { needs_no_folding }
import ./rivals
import ./scanning

part proofs/tallies

// Each contested line costs another pass over the output.
const max_contested = 8

pub type Tally {
  keyed: KeyedLines,
  respelled: KeyedLines,
  lookup: Lookup = Lookup(),
  text_starts: List<u32> = [],       // where the batch's lines start, once one has been needed
  paired: List<u64>,                 // a bit for each line of the answer
  repeats: Map<Size, Size> = Map(),  // how many of a line's later copies are paired
  earlier_lines: Int = 0,
  first_extra: NumberedLine? = none,
  contested: List<Size> = [],  // lines of the answer that too many lines were close to
}

// The output needs the full comparison, most likely since one of its lines could have two
// partners.
pub data GaveUp {}

pub fn Tally.new(index: LineIndex) -> Tally {
  claim result.accounts_for(index, [])

  paired = checklists.blank(index.starts.size)
  proof line_facts.pairs_none(index.wanted, paired, index.policy)
  Tally {
    keyed: KeyedLines(index.policy, index.margins),
    respelled: KeyedLines(index.policy, index.margins),
    paired,
  }
}

// Whether each of an output's lines so far has a partner of its own, or else a fault has been
// noted.
pub spec fn Tally.accounts_for(self, index: LineIndex, found: [List<u8>]) -> Bool {
  @keyed.policy == index.policy
    and @respelled.policy == index.policy
    and (@has_fault() or are_paired(index.wanted, @paired, found, index.policy))
}

pub spec fn is_usable(index: LineIndex, answer: [u8]) -> Bool {
  index.is_true_of(answer) and needs_no_folding(answer, index.policy)
}

// `earlier` is the lines of the batches before this one.
pub fn Tally.add(
  edit self,
  index: LineIndex,
  answer: [u8],
  batch: [u8],
  earlier: ProofOnly<List<List<u8>>>,
) {
  claim if succeeds
      and is_usable(index, answer)
      and needs_no_folding(batch, index.policy)
      and (old self).accounts_for(index, earlier) {
    @accounts_for(index, earlier + lines_of(batch, index.policy))
  }

  spec is_right = is_usable(index, answer)
    and needs_no_folding(batch, index.policy)
    and @accounts_for(index, earlier)
  @keyed.read(batch)
  @text_starts.clear()
  @lookup.find_partners(index, @keyed)
  spec found = @keyed.lines()
  var line: Size = 0
  loop {
    invariant if is_right {
      @is_ready(index, answer, batch) and @accounts_for(index, earlier + found[..line])
    }

    line += pair_while_free(
      @lookup.partners[line..@keyed.count],
      edit @paired,
      proof_only(
        Run {
          wanted: index.wanted,
          earlier: earlier + found[..line],
          found: found[line..],
          policy: index.policy,
        }
      ),
    )
    if line == @keyed.count { break }
    @add_slowly(index, answer, batch, line, proof_only(earlier + found[..line]))
    line += 1
  }

  @earlier_lines += @keyed.outliner.line_breaks
}

// Handles a line whose partner is unknown or taken.
inline fn Tally.add_slowly(
  edit self,
  index: LineIndex,
  answer: [u8],
  batch: [u8],
  line: Size,
  earlier: ProofOnly<List<List<u8>>>,
) {
  claim if succeeds
      and line < @keyed.count
      and (old self).is_ready(index, answer, batch)
      and (old self).accounts_for(index, earlier) {
    @is_ready(index, answer, batch) and @accounts_for(index, earlier + [@keyed.lines()[line]])
  }

  if @partner_of(index, answer, batch, line) is some(first_copy) {
    if @pair(index, first_copy) is some(_taken) {
      proof if line < @keyed.count and (old self).is_ready(index, answer, batch) {
        text = @keyed.lines()[line]
        line_outlines.lines_need_no_folding(batch, index.policy)
        if _taken != first_copy {
          line_outlines.copy_fits(answer, first_copy, _taken, text, index.policy)
        }

        line_facts.pairs_one(
          index.wanted,
          old @paired,
          @paired,
          earlier,
          _taken,
          text,
          index.policy,
        )
      }

      return
    }

    if index.policy.tolerance is not none {
      @contested.push_unique(first_copy)
      if @contested.size > max_contested { fail GaveUp {} }
      return
    }
  }

  if @first_extra is not none { return }
  start = text_start(@keyed, batch, line, edit @text_starts)
  number = @earlier_lines + scanning.count_line_breaks(batch[..start]) + 1
  @first_extra = NumberedLine { text: lines.line_at(batch, start), number }
}

fn text_start(keyed: KeyedLines, batch: [u8], line: Size, edit known_starts: List<u32>) -> Size {
  claim if keyed.is_split()
      and keyed.outliner.source == batch
      and knows_starts(keyed, batch, old known_starts) {
    knows_starts(keyed, batch, known_starts)
      and line < keyed.count
      and result < batch.size
      and line_facts.first_line(batch[result..]) == keyed.lines()[line]
  }

  if known_starts.is_empty() { known_starts = keyed.text_starts(batch) }
  known_starts[line]
}

// Returns how many lines come before the first whose partner is unknown or taken.
simd fn pair_while_free(partners: [u32], edit paired: [u64], run: ProofOnly<Run>) -> Size {
  claim result <= partners.size
  claim if partners.size == run.found.size
      and are_partners(partners, run.wanted, run.found, run.policy)
      and run.is_paired(old paired, 0) {
    run.is_paired(paired, result)
  }

  spec is_right = partners.size == run.found.size
    and are_partners(partners, run.wanted, run.found, run.policy)
    and run.is_paired(paired, 0)
  for line, partner in partners {
    spec before = paired
    if partner >= undecided or not checklists.tick(edit paired, partner) { return line }
    proof if is_right {
      line_facts.pairs_one(
        run.wanted,
        before,
        paired,
        run.earlier + run.found[..line],
        partner,
        run.found[line],
        run.policy,
      )
    }
  }

  partners.size
}

// Returns the first copy of the answer's line that this one matches.
fn Tally.partner_of(edit self, index: LineIndex, answer: [u8], batch: [u8], line: Size) -> Size? {
  claim if succeeds and line < @keyed.count and (old self).is_ready(index, answer, batch) {
    @is_ready(index, answer, batch)
      and if result is some(found) { index.is_partner(found, @keyed, line) }
  }

  if @lookup.partners[line] < undecided { return Int(@lookup.partners[line]) }
  if index.policy.tolerance is not none
      and index.layouts.points_to_respell(@keyed.padded_outline(line)) is some(points) {
    text = lines.line_at(batch, text_start(@keyed, batch, line, edit @text_starts))
    spelling = layouts.respell(text, points) else fail GaveUp {}
    @respelled.read(spelling)
    var starts = List<u32>()
    partner = try search(index, answer, @respelled, spelling, 0, edit starts)
    proof if (old self).is_ready(index, answer, batch) {
      prove text == @keyed.lines()[line] and needs_no_folding(spelling, index.policy)
      respelling_fits(index, answer, partner, text, spelling)
    }

    return partner
  }

  if @lookup.partners[line] == absent { return none }
  search(index, answer, @keyed, batch, line, edit @text_starts)
}

// Where the estimates leave a doubt, this compares the lines themselves.
simd fn search(
  index: LineIndex,
  answer: [u8],
  keyed: KeyedLines,
  batch: [u8],
  line: Size,
  edit known_starts: List<u32>,
) -> Size? {
  require line < keyed.count
  spec is_right = can_search(index, answer, keyed, batch, old known_starts)
  claim if is_right { knows_starts(keyed, batch, known_starts) }
  claim if is_right and succeeds and result is some(found) { index.is_partner(found, keyed, line) }

  spec could_search = can_search(index, answer, keyed, batch, known_starts)
  var partner: Size? = none, has_two = false
  _ = index.probe(keyed.hashes[line], record => {
    invariant if could_search { knows_starts(keyed, batch, known_starts) }
    invariant if could_search and partner is some(found) { index.is_partner(found, keyed, line) }

    candidate = index.line_of(record)
    is_match = match index.fit(record, keyed, line) {
      :sure => true
      :doubtful => {
        text = lines.line_at(batch, text_start(keyed, batch, line, edit known_starts))
        in_order.matches(index.text_of(answer, candidate), text, index.policy)
      }
      :impossible => false
    }

    if is_match {
      has_two |= partner is some(other) and other != candidate
      partner = candidate
    }
  })

  if has_two { fail GaveUp {} }
  partner
}

// Takes the earliest copy of a line that's still free, and returns it.
fn Tally.pair(edit self, index: LineIndex, first_copy: Size) -> Size? {
  claim if result is some(taken) {
    line_facts.takes_bit(old @paired, @paired, taken)
      and (taken == first_copy
        or (index.copies.get(first_copy) is some(later)
          and any number in later { number == taken }))
  }

  if checklists.tick(edit @paired, first_copy) { return first_copy }
  later_copies = try index.copies.get(first_copy)
  edit repeats = @repeats.get_or_insert(first_copy, 0)
  next_copy = Int(try later_copies.get(repeats))
  repeats += 1
  if checklists.tick(edit @paired, next_copy) { next_copy } else { none }
}

// Returns where the answer's first unpaired line starts.
pub fn Tally.first_missing(self, index: LineIndex) -> Size? {
  claim if result is none { @is_full(index) }

  Int(try index.starts.get(checklists.first_unticked(@paired)))
}

// `read_at` reads the output again.
pub fn Tally.first_left_over<E>(
  self,
  index: LineIndex,
  answer: [u8],
  read_at: fn(Size, edit [u8]) -> Size fails E,
) -> NumberedLine? {
  claim if succeeds and result is none { not @has_fault() }

  var first = copy @first_extra
  for _done, line in @contested {
    invariant if first is none { @first_extra is none and _done == 0 }

    copies = 1 + (index.copies.get(line)?.size else 0)
    rival =
      rivals.first_left_over(answer, index.policy, index.text_of(answer, line), copies, read_at)

    // There's always one, unless the file has changed since it was tallied.
    extra = rival else fail GaveUp {}
    if first is some(earlier) and earlier.number < extra.number { continue }
    first = extra
  }

  first
}

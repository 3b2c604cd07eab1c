// Grades one output as it's read.
import ./answers { Answer }
import ./any_order
import ./outlines { Outliner }
import ./batches { reads_gave }
import ./in_order { Mismatch }
import ./lines { NumberedLine }
import ./mistakes { Mistake }
import ./outputs { Output }
import ./plain
import ./plain_punctuation { compared }
import ./policy { Policy }
import ./proofs/line_facts
import ./proofs/line_outlines { needs_no_folding }
import ./proofs/splitting
import ./line_index { LineIndex }
import ./punctuation
import ./scanning
import ./sequence as sequences { Sequence }
import ./tallies { GaveUp, Tally }

part proofs/grading

// Whatever follows a mistake is never read.
fn first_mistake_in_order<E>(
  answer: Answer,
  read_at: fn(Size, edit [u8]) -> Size fails E,
) -> Mistake? {
  claim every text: List<u8> {
    if succeeds and reads_gave(text) {
      (result is none)
        == plain.passes(answer.as_compared(), compared(text, answer.policy), answer.policy)
    }
  }

  (expected, policy) = (answer.as_compared(), answer.policy)
  var output = Output(policy), outliner = Outliner(policy)
  var matched = skip_shared(expected, edit output, read_at)
  var batch_line = answer.line_number(matched), inexact_batches = 0
  loop {
    invariant is_at_batch(output)
      and output.policy == policy
      and outliner.policy == policy
      and has_matched(expected, matched, output.earlier, policy)
    invariant every text: List<u8> {
      if reads_gave(text) { output.is_reading(text) }
    }

    batch = output.current()
    prove every text: List<u8> {
      if output.is_reading(text) {
        batch_decides(expected, matched, output, compared(text, policy), policy)
      }
    } by {
      takes_batch(expected, matched, output, text, policy)
    }

    is_copy = scanning.starts_with(expected[matched..], batch)
    inexact_batches = if is_copy { 0 } else { inexact_batches + 1 }
    if compare_batch(expected, edit matched, output) is some(mismatch) {
      return explain_in_batch(answer, mismatch, batch, batch_line)
    }

    if output.is_last() { return none }
    batch_line += scanning.count_line_breaks(batch)
    output.advance(read_at)
    if answer.shortcut is some(:sequence(sequence)) and is_worth_outlining(inexact_batches) {
      skipped =
        skip_by_outline(sequence, expected, edit matched, edit output, edit outliner, read_at)
      batch_line += skipped
      if skipped > 0 { inexact_batches = 1 }
    }
  }
}

// Compares the output's batch with the answer from `matched` on, and moves that past what matches.
// A mismatch's offsets are in the whole answer, and in the batch.
fn compare_batch(expected: [u8], edit matched: Size, output: Output) -> Mismatch? {
  proved require is_at_batch(output)
    and has_matched(expected, matched, output.earlier, output.policy)
  claim if output.is_last() {
    (result is none) == plain.passes(expected[old matched..], output.current(), output.policy)
  } else if result is none {
    has_matched(expected, matched, output.earlier + output.current(), output.policy)
  } else {
    not plain.starts_well(expected[old matched..], output.current(), output.policy)
  }

  spec start = matched
  batch = output.current()
  if in_order.first_mismatch(expected[matched..], batch, output.policy) is some(mismatch) {
    matched += mismatch.expected_at

    // It's no mistake for a batch to run out, if there's another to come.
    if output.is_last() or mismatch.output_at < batch.size {
      return Mismatch { ..mismatch, expected_at: matched }
    }
  } else {
    matched = expected.size
  }

  proof if not output.is_last() {
    extends_match(expected, start, matched, output.earlier, batch, output.policy)
  }

  none
}

// `batch_line` is the number in the output of the batch's first line.
fn explain_in_batch(answer: Answer, mismatch: Mismatch, batch: [u8], batch_line: Int) -> Mistake {
  line = answer.line_number(mismatch.expected_at)
  output_line = batch_line + scanning.count_line_breaks(batch[..mismatch.output_at])
  mistakes.explain(mismatch, answer.as_compared(), batch, line, output_line, answer.policy)
}

// Outlines only pay where differences are common. While they fail, they're tried less and less.
fn is_worth_outlining(inexact_batches: Int) -> Bool {
  inexact_batches > 1 and inexact_batches.is_power_of_two()
}

// Moves both texts past the batches that the answer's outline vouches for. Returns how many of the
// output's lines those had.
fn skip_by_outline<E>(
  sequence: Sequence,
  expected: [u8],
  edit matched: Size,
  edit output: Output,
  edit outliner: Outliner,
  read_at: fn(Size, edit [u8]) -> Size fails E,
) -> Int {
  proved require sequence.answer == expected
    and output.policy == sequence.policy
    and outliner.policy == sequence.policy
  proved require is_at_batch(output)
    and has_matched(expected, matched, output.earlier, sequence.policy)
  claim output.policy == sequence.policy and outliner.policy == sequence.policy
  claim if succeeds {
    is_at_batch(output) and has_matched(expected, matched, output.earlier, sequence.policy)
  }

  claim every text: List<u8> {
    if succeeds and (old output).is_reading(text) and reads_gave(text) { output.is_reading(text) }
  }

  var position = sequence.position_of(expected, matched, edit outliner, output.earlier), skipped = 0
  while not output.is_last() and output.current().size <= batches.max_outlined_size {
    invariant is_at_batch(output)
      and output.policy == sequence.policy
      and outliner.policy == sequence.policy

    // `position` keeps up with the output, and `matched` only catches up after the loop.
    invariant sequence.is_after(position, output.earlier)
      and sequence.has_moved_on(matched, output.earlier)

    outliner.read(output.current())
    position = sequence.skip(position, outliner, output.earlier) else break
    skipped += outliner.line_breaks
    output.advance(read_at)
  }

  offset = sequence.offset_of(expected, position, output.policy, output.earlier)
  proof sequences.resumes(sequence, position, output.earlier, matched, offset)
  matched = max(matched, offset)
  skipped
}

// Reads as far as the first batch that isn't exactly as expected, or else the last one. Returns how
// many bytes came before it.
fn skip_shared<E>(
  expected: [u8],
  edit output: Output,
  read_at: fn(Size, edit [u8]) -> Size fails E,
) -> Size {
  proved require output.is_valid()
    and not output.is_last()
    and output.earlier + output.current() == []
  claim output.policy == old output.policy
  claim if succeeds {
    is_at_batch(output) and result <= expected.size and output.earlier == expected[..result]
  }

  claim if succeeds and not output.is_last() {
    not (output.earlier + output.current()).is_prefix_of(expected)
  }

  claim every text: List<u8> {
    if succeeds and (old output).is_reading(text) and reads_gave(text) { output.is_reading(text) }
  }

  var shared: Size = 0
  loop {
    // The batches so far are the answer's first whole lines.
    invariant shared <= expected.size
      and output.is_valid()
      and output.policy == old output.policy
      and output.earlier + output.current() == expected[..shared]
      and plain.is_line_start(expected, shared)

    output.advance(read_at)
    if output.is_last() or not scanning.starts_with(expected[shared..], output.current()) {
      return shared
    }

    shared += output.current().size
  }
}

fn first_mistake_in_any_order<E>(
  answer: Answer,
  read_at: fn(Size, edit [u8]) -> Size fails E,
) -> Mistake? {
  claim if succeeds and reads_gave(answer.text) { result is none }

  claim every text: List<u8> {
    if succeeds
        and reads_gave(text)
        and result is none
        and needs_no_folding(answer.as_compared() + compared(text, answer.policy), answer.policy) {
      plain.passes_in_any_order(answer.as_compared(), compared(text, answer.policy), answer.policy)
    }
  }

  (expected, policy) = (answer.as_compared(), answer.policy)
  proof line_facts.order_can_stay(expected, expected, policy)
  if is_exact(answer.text, read_at) { return none }
  if answer.shortcut is some(:index(index)) {
    { return look_up_lines(answer, index, read_at) } catch GaveUp(_) {}
  }

  output = punctuation.as_compared(batches.read_all(read_at), policy)
  difference = try any_order.first_difference(expected, output, policy)
  mistakes.explain_any_order(difference, expected, output, policy)
}

fn look_up_lines<E>(
  answer: Answer,
  index: LineIndex,
  read_at: fn(Size, edit [u8]) -> Size fails E,
) -> Mistake? {
  proved require answer.shortcut is some(:index(own)) and identical(own, index)
  claim every text: List<u8> {
    if succeeds
        and reads_gave(text)
        and result is none
        and needs_no_folding(answer.as_compared() + compared(text, answer.policy), answer.policy) {
      plain.passes_in_any_order(answer.as_compared(), compared(text, answer.policy), answer.policy)
    }
  }

  expected = answer.as_compared()
  var output = Output(answer.policy), tally = Tally(index), ends_with_break = false
  while not output.is_last() {
    invariant output.is_valid()
      and output.policy == answer.policy
      and has_tallied(tally, index, expected, output.earlier + output.current())
    invariant ends_with_break == ((output.earlier + output.current()).last() == '\n')
    invariant output.is_last() or ends_with_break or (output.earlier + output.current()).size == 0
    invariant every text: List<u8> {
      if reads_gave(text) { output.is_reading(text) }
    }

    output.advance(read_at)
    batch = output.current()
    if batch.is_empty() { break }
    if batch.size > batches.max_outlined_size { fail GaveUp {} }
    tally.add(index, expected, batch, proof_only(plain.lines_of(output.earlier, index.policy)))
    proof line_facts.joins_lines(output.earlier, batch, index.policy)
    ends_with_break = batch.ends_with("\n")
  }

  spec whole = output.earlier + output.current()
  prove every text: List<u8> {
    if reads_gave(text) { compared(text, answer.policy) == whole }
  } by {
    outputs.batches_add_up(output, text)
  }

  proof tallies.full_tally_pairs(tally, index, plain.lines_of(whole, index.policy))
  ends_well = answer.policy.ignores_spacing or ends_with_break == expected.ends_with("\n")
  first_missing = tally.first_missing(index).map(start => {
    NumberedLine { text: lines.line_at(expected, start), number: answer.line_number(start) }
  })

  match (first_missing, tally.first_left_over(index, expected, read_at)) {
    (some(missing), extra) => mistakes.explain_missing_line(missing, extra, answer.policy)
    (none, some(extra)) => mistakes.explain_extra_line(extra, answer.policy)
    (none, none) if ends_well => none
    (none, none) => mistakes.explain_last_line_break(expected)
  }
}

fn is_exact<E>(expected: [u8], read_at: fn(Size, edit [u8]) -> Size fails E) -> Bool {
  claim every text: List<u8> {
    if succeeds and reads_gave(text) { result == (text == expected) }
  }

  var output = Output(Policy {})
  shared = skip_shared(expected, edit output, read_at)
  prove every text: List<u8> {
    if reads_gave(text) {
      (output.earlier + output.current()).is_prefix_of(text)
        and (not output.is_last() or output.earlier + output.current() == text)
    }
  } by {
    outputs.batches_add_up(output, text)
  }

  output.is_last() and expected[shared..] == output.current()
}

// Returns none if the output passes. `read_at` is as for `Batches.advance`, except that it's asked
// for the same bytes again if the policy ignores line order.
pub fn first_mistake<E>(answer: Answer, read_at: fn(Size, edit [u8]) -> Size fails E) -> Mistake? {
  // An exact match passes under every policy.
  claim if succeeds and reads_gave(answer.text) { result is none }

  // If line order matters, the verdict is the plain comparison's, whichever shortcuts were taken.
  claim every text: List<u8> {
    if succeeds and reads_gave(text) and not answer.policy.ignores_line_order {
      (result is none)
        == plain.passes(answer.as_compared(), compared(text, answer.policy), answer.policy)
    }
  }

  // Otherwise an output only passes if the plain comparison passes it. This leaves out texts that
  // aren't ASCII, if case is ignored too.
  claim every text: List<u8> {
    if succeeds
        and reads_gave(text)
        and answer.policy.ignores_line_order
        and result is none
        and needs_no_folding(answer.as_compared() + compared(text, answer.policy), answer.policy) {
      plain.passes_in_any_order(answer.as_compared(), compared(text, answer.policy), answer.policy)
    }
  }

  if answer.policy.ignores_line_order {
    first_mistake_in_any_order(answer, read_at)
  } else {
    first_mistake_in_order(answer, read_at)
  }
}

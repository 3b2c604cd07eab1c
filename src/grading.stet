// Grades one output as it's read.
import ./answers { Answer }
import ./any_order
import ./outlines { Outliner }
import ./batches { Batches }
import ./in_order { Mismatch }
import ./lines { NumberedLine }
import ./mistakes { Mistake }
import ./policy { Policy }
import ./line_index { LineIndex }
import ./scanning
import ./tallies { GaveUp, Tally }

// Whatever follows a mistake is never read.
fn first_mistake_in_order<E>(
  answer: Answer,
  read_at: fn(Size, edit [u8]) -> Size fails E,
) -> Mistake? {
  (expected, policy) = (answer.text[..], answer.policy)
  var output = Batches(), outliner = Outliner(policy)
  shared = skip_shared(expected, edit output, read_at)
  var matched = shared, later_lines = 0, inexact_batches = 0
  loop {
    batch = output.current()
    inexact_batches = if scanning.starts_with(expected[matched..], batch) {
      0
    } else {
      inexact_batches + 1
    }

    if in_order.first_mismatch(expected[matched..], batch, policy) is some(mismatch) {
      matched += mismatch.expected_at

      // It's no mistake for a batch to run out, if there's another to come.
      if output.is_last or mismatch.output_at < batch.size {
        in_answer = Mismatch { ..mismatch, expected_at: matched }
        later_lines += scanning.count_line_breaks(batch[..mismatch.output_at])
        (line, output_line) =
          (answer.line_number(matched), answer.line_number(shared) + later_lines)
        return mistakes.explain(in_answer, expected, batch, line, output_line, policy)
      }
    } else {
      if output.is_last { return none }
      matched = expected.size
    }

    later_lines += scanning.count_line_breaks(batch)
    output.advance(read_at)

    // Outlines only pay where differences are common. While they fail, they're tried less and less.
    is_worth_outlining = inexact_batches > 1 and inexact_batches.is_power_of_two()
    if answer.shortcut is some(:sequence(sequence)) and is_worth_outlining {
      var position = sequence.position_of(expected, matched, edit outliner)
      while not output.is_last and output.current().size <= batches.max_outlined_size {
        outliner.read(output.current())
        position = sequence.skip(position, outliner) else break
        later_lines += outliner.line_breaks
        inexact_batches = 1
        output.advance(read_at)
      }

      matched = max(matched, sequence.offset_of(expected, position, policy))
    }
  }
}

// Reads as far as the first batch that isn't exactly as expected, or else the last one. Returns how
// many bytes came before it.
fn skip_shared<E>(
  expected: [u8],
  edit output: Batches,
  read_at: fn(Size, edit [u8]) -> Size fails E,
) -> Size {
  var shared: Size = 0
  loop {
    output.advance(read_at)
    if output.is_last or not scanning.starts_with(expected[shared..], output.current()) {
      return shared
    }

    shared += output.current().size
  }
}

fn first_mistake_in_any_order<E>(
  answer: Answer,
  read_at: fn(Size, edit [u8]) -> Size fails E,
) -> Mistake? {
  (expected, policy) = (answer.text[..], answer.policy)
  if is_exact(expected, read_at) { return none }
  if answer.shortcut is some(:index(index)) {
    { return look_up_lines(answer, index, read_at) } catch GaveUp(_) {}
  }

  output = batches.read_all(read_at)
  difference = try any_order.first_difference(expected, output, policy)
  mistakes.explain_any_order(difference, expected, output)
}

fn look_up_lines<E>(
  answer: Answer,
  index: LineIndex,
  read_at: fn(Size, edit [u8]) -> Size fails E,
) -> Mistake? {
  var output = Batches(), tally = Tally(index), ends_with_break = false
  while not output.is_last {
    output.advance(read_at)
    batch = output.current()
    if batch.is_empty() { break }
    if batch.size > batches.max_outlined_size { fail GaveUp {} }
    tally.add(index, answer.text, batch)
    ends_with_break = not output.is_last
  }

  ends_well = answer.policy.ignores_spacing or ends_with_break == answer.text.ends_with("\n")
  first_missing = tally.first_missing(index).map(start => {
    NumberedLine { text: lines.line_at(answer.text, start), number: answer.line_number(start) }
  })

  match (first_missing, tally.first_left_over(index, answer.text, read_at)) {
    (some(missing), extra) => mistakes.explain_missing_line(missing, extra)
    (none, some(extra)) => mistakes.explain_extra_line(extra)
    (none, none) if ends_well => none
    (none, none) => mistakes.explain_last_line_break(answer.text)
  }
}

fn is_exact<E>(expected: [u8], read_at: fn(Size, edit [u8]) -> Size fails E) -> Bool {
  var output = Batches()
  shared = skip_shared(expected, edit output, read_at)
  output.is_last and expected[shared..] == output.current()
}

// Returns none if the output passes. `read_at` is as for `Batches.advance`, except that it's asked
// for the same bytes again if the policy ignores line order.
pub fn first_mistake<E>(answer: Answer, read_at: fn(Size, edit [u8]) -> Size fails E) -> Mistake? {
  if answer.policy.ignores_line_order {
    first_mistake_in_any_order(answer, read_at)
  } else {
    first_mistake_in_order(answer, read_at)
  }
}

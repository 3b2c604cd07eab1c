// Grades one output as it's read.
import ./any_order
import ./in_order { Mismatch }
import ./mistakes { Mistake }
import ./policy { Policy }
import ./scanning

// This compares a batch of whole lines at a time, so the output stays in the processor's cache, and
// whatever follows a mistake is never read.
fn first_mistake_in_order<E>(
  expected: [u8],
  policy: Policy,
  read_more: fn(edit List<u8>) -> Bool fails E,
) -> Mistake? {
  var pending = List<u8>(), matched: Size = 0, earlier_lines = 0
  loop {
    old_size = pending.size
    has_more = read_more(edit pending)
    var batch_size = pending.size
    if has_more {
      last_break = pending[old_size..].find_last('\n') else continue
      batch_size = old_size + last_break + 1
    }

    batch = pending[..batch_size]
    if in_order.first_mismatch(expected[matched..], batch, policy) is some(mismatch) {
      matched += mismatch.expected_at

      // It's no mistake for a batch to run out, if there's another to come.
      if not (has_more and mismatch.output_at == batch.size) {
        in_answer = Mismatch { ..mismatch, expected_at: matched }
        return mistakes.explain(in_answer, expected, batch, earlier_lines, policy)
      }
    } else {
      if not has_more { return none }
      matched = expected.size
    }

    earlier_lines += scanning.count_line_breaks(batch)
    pending.remove_range(0, batch_size)
  }
}

// Returns none if the output passes. `read_more` adds the next piece of the output to a list, or
// returns false at its end.
pub fn first_mistake<E>(
  expected: [u8],
  policy: Policy,
  read_more: fn(edit List<u8>) -> Bool fails E,
) -> Mistake? {
  if not policy.ignores_line_order { return first_mistake_in_order(expected, policy, read_more) }
  var output = List<u8>()
  while read_more(edit output) {}
  difference = try any_order.first_difference(expected, output, policy)
  mistakes.explain_any_order(difference, expected, output)
}

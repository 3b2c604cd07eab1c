part of grading

spec fn is_at_batch(output: Output) -> Bool {
  output.is_valid()
    and plain.is_line_start(output.earlier, output.earlier.size)
    and (output.is_last() or output.current().last() == '\n')
}

// Whether an output's `earlier` lines match the answer as far as `matched`.
spec fn has_matched(expected: [u8], matched: Int, earlier: [u8], policy: Policy) -> Bool {
  splitting.is_between_lines(expected, matched, policy)
    and plain.passes(expected[..matched], earlier, policy)
}

// Whether the last batch decides the verdict, and an earlier one can at least fail it.
spec fn batch_decides(
  expected: [u8],
  matched: Int,
  output: Output,
  text: [u8],
  policy: Policy,
) -> Bool {
  require 0 <= matched <= expected.size, output.is_valid()

  if output.is_last() {
    plain.passes(expected, text, policy)
      == plain.passes(expected[matched..], output.current(), policy)
  } else {
    not plain.passes(expected, text, policy)
      or plain.starts_well(expected[matched..], output.current(), policy)
  }
}

proof fn drops_match(expected: [u8], matched: Int, earlier: [u8], rest: [u8], policy: Policy) {
  require has_matched(expected, matched, earlier, policy),
    plain.is_line_start(earlier, earlier.size)
  claim plain.passes(expected, earlier + rest, policy)
    == plain.passes(expected[matched..], rest, policy)

  splitting.cuts_lines(earlier + rest, earlier.size, policy)
}

proof fn takes_batch(expected: [u8], matched: Int, output: Output, text: [u8], policy: Policy) {
  require is_at_batch(output),
    output.policy == policy,
    output.is_reading(text),
    has_matched(expected, matched, output.earlier, policy)
  claim batch_decides(expected, matched, output, compared(text, policy), policy)

  outputs.batches_add_up(output, text)
  rest = compared(text, policy)[output.earlier.size..]
  drops_match(expected, matched, output.earlier, rest, policy)
  splitting.cuts_lines(rest, output.current().size, policy)
}

proof fn extends_match(
  expected: [u8],
  from: Int,
  to: Int,
  earlier: [u8],
  batch: [u8],
  policy: Policy,
) {
  require has_matched(expected, from, earlier, policy), plain.is_line_start(earlier, earlier.size)
  require has_matched(expected[from..], to - from, batch, policy)
  claim has_matched(expected, to, earlier + batch, policy)

  splitting.owes_later(expected, from, to, true, false)
  drops_match(expected[..to], from, earlier, batch, policy)
}

spec fn has_tallied(tally: Tally, index: LineIndex, answer: [u8], text: [u8]) -> Bool {
  not (tallies.is_usable(index, answer) and needs_no_folding(text, index.policy))
    or tally.accounts_for(index, plain.lines_of(text, index.policy))
}

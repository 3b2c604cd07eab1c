part of in_order

// Whether the policy excuses any difference between the texts' first steps.
spec fn steps_match(expected: [u8], output: [u8], policy: Policy) -> Bool {
  (wanted, found) = (expected[blanks_size(expected)..], output[blanks_size(output)..])
  (token_size(wanted) == 0) == (token_size(found) == 0)
    and (policy.ignores_spacing
      or ((wanted.size == 0) == (found.size == 0)
        and expected[..blanks_size(expected)] == output[..blanks_size(output)]))
    and plain.token_matches(wanted[..token_size(wanted)], found[..token_size(found)], policy)
}

proof fn good_step(expected: [u8], output: [u8], policy: Policy, is_owed: Bool) {
  is_loose = policy.ignores_spacing
  (left, right) = (expected[..step_size(expected)], output[..step_size(output)])

  require steps_match(expected, output, policy), is_loose or not is_owed

  claim all_match(split(left, is_loose, is_owed), split(right, is_loose, is_owed), policy)

  splits_step(expected, is_loose, is_owed)
  splits_step(output, is_loose, is_owed)
}

// The atoms of the first step, apart from the separator that follows its token.
spec fn step_atoms(text: [u8], is_loose: Bool, is_owed: Bool) -> [plain.Atom] {
  rest = text[blanks_size(text)..]
  splitting.blank_atoms(text, blanks_size(text), is_loose)
    + if token_size(rest) > 0 {
      plain.spaces(' ', is_owed) + [plain.Atom.token(rest[..token_size(rest)])]
    } else {
      plain.spaces('\n', is_owed or (rest.size > 0 and not is_loose))
    }
}

spec fn has_token(text: [u8]) -> Bool { token_size(text[blanks_size(text)..]) > 0 }

proof fn splits_step(text: [u8], is_loose: Bool, is_owed: Bool) {
  size = step_size(text)
  first = step_atoms(text, is_loose, is_owed)
  claim split(text[..size], is_loose, is_owed)
    == first + plain.spaces('\n', is_loose and has_token(text))
  claim first.is_prefix_of(split(text, is_loose, is_owed))

  start = blanks_size(text)
  splitting.skips_blanks(text, start, is_loose, is_owed)
  splitting.skips_blanks(text[..size], start, is_loose, is_owed)
}

spec fn clash(expected: [plain.Atom], found: [plain.Atom], policy: Policy) -> Bool {
  any at in 0..min(expected.size, found.size) {
    not plain.atom_matches(expected[at], found[at], policy)
  }
}

proof fn bad_step(expected: [u8], output: [u8], policy: Policy, is_owed: Bool) {
  is_loose = policy.ignores_spacing
  (wanted, found) = (step_atoms(expected, is_loose, is_owed), step_atoms(output, is_loose, is_owed))

  require not steps_match(expected, output, policy), is_loose or not is_owed
  require is_owed or not is_loose or (is_tight(expected) and is_tight(output))

  claim clash(wanted, found, policy)
    or (blanks_size(expected) == expected.size and wanted.size < found.size)
    or (blanks_size(output) == output.size and found.size < wanted.size)

  if clash(wanted, found, policy) { return }
  if is_loose {} else {
    shared = min(blanks_size(expected), blanks_size(output))

    prove if shared < min(wanted.size, found.size) {
      plain.atom_matches(wanted[shared], found[shared], policy)
    }
  }
}

spec fn is_tight(text: [u8]) -> Bool { text.size == 0 or not plain.is_space(text[0]) }

spec fn owes_at(text: [u8], at: Int, policy: Policy) -> Bool {
  at <= text.size and splitting.owes(text, at, policy.ignores_spacing, false)
}

// The texts match as far as these offsets. Both owe a separator or neither does, unless one has
// ended.
spec fn are_in_step(
  expected: [u8],
  output: [u8],
  expected_at: Int,
  output_at: Int,
  policy: Policy,
) -> Bool {
  (expected_owes, output_owes) =
    (owes_at(expected, expected_at, policy), owes_at(output, output_at, policy))
  is_cut(expected, expected_at)
    and is_cut(output, output_at)
    and plain.passes(expected[..expected_at], output[..output_at], policy)
    and (output_owes or not expected_owes or expected_at == expected.size)
    and (expected_owes or not output_owes or output_at == output.size)
}

// Once the texts are in step, only the rest of them matters.
proof fn rest_decides(
  expected: [u8],
  output: [u8],
  expected_at: Int,
  output_at: Int,
  policy: Policy,
) {
  is_loose = policy.ignores_spacing
  is_owed = owes_at(expected, expected_at, policy) and owes_at(output, output_at, policy)
  (wanted, found) = (plain.atoms(expected, policy), plain.atoms(output, policy))
  done = plain.atoms(expected[..expected_at], policy).size - Int(is_owed)

  require are_in_step(expected, output, expected_at, output_at, policy)

  claim 0 <= done <= min(wanted.size, found.size)
  claim all_match(wanted[..done], found[..done], policy)
  claim wanted[done..] == split(expected[expected_at..], is_loose, is_owed)
  claim found[done..] == split(output[output_at..], is_loose, is_owed)
  claim plain.passes(expected, output, policy) == all_match(wanted[done..], found[done..], policy)

  splitting.cuts(expected, expected_at, is_loose, false)
  splitting.cuts(output, output_at, is_loose, false)
}

proof fn parts_decide(
  expected: [u8],
  output: [u8],
  expected_at: Int,
  output_at: Int,
  expected_end: Int,
  output_end: Int,
  policy: Policy,
) {
  is_loose = policy.ignores_spacing
  is_owed = owes_at(expected, expected_at, policy) and owes_at(output, output_at, policy)

  require are_in_step(expected, output, expected_at, output_at, policy)
  require expected_at <= expected_end <= expected.size, output_at <= output_end <= output.size

  claim plain.passes(expected[..expected_end], output[..output_end], policy) == all_match(
    split(expected[expected_at..expected_end], is_loose, is_owed),
    split(output[output_at..output_end], is_loose, is_owed),
    policy,
  )

  rest_decides(expected[..expected_end], output[..output_end], expected_at, output_at, policy)
}

// What's true each time around the comparison's loop.
spec fn is_at_rest(
  expected: [u8],
  output: [u8],
  expected_at: Int,
  output_at: Int,
  policy: Policy,
) -> Bool {
  are_in_step(expected, output, expected_at, output_at, policy)
    and (not policy.ignores_spacing
      or (owes_at(expected, expected_at, policy) and owes_at(output, output_at, policy))
        != (plain.is_line_start(expected, expected_at) or plain.is_line_start(output, output_at)))
}

spec fn is_skippable(expected: [u8], output: [u8], size: Int, ignores_case: Bool) -> Bool {
  is_cut(expected, size)
    and is_cut(output, size)
    and (size == 0 or not plain.is_blank(expected[size - 1]))
    and are_copies(expected[..size], output[..size], ignores_case)
}

spec fn are_copies(left: [u8], right: [u8], ignores_case: Bool) -> Bool {
  if ignores_case { left.equals_no_case_ascii(right) } else { left == right }
}

proof fn ends_with_copies(
  expected: [u8],
  output: [u8],
  expected_at: Int,
  output_at: Int,
  policy: Policy,
) {
  require is_at_rest(expected, output, expected_at, output_at, policy)
  claim if are_copies(expected[expected_at..], output[output_at..], policy.ignores_case) {
    plain.passes(expected, output, policy)
  }

  if are_copies(expected[expected_at..], output[output_at..], policy.ignores_case) {
    is_owed = owes_at(expected, expected_at, policy) and owes_at(output, output_at, policy)
    rest_decides(expected, output, expected_at, output_at, policy)
    splitting.copies_match(expected[expected_at..], output[output_at..], policy, is_owed)
  }
}

proof fn skips_copies(
  expected: [u8],
  output: [u8],
  expected_at: Int,
  output_at: Int,
  size: Int,
  policy: Policy,
) {
  require is_at_rest(expected, output, expected_at, output_at, policy)
  require is_skippable(expected[expected_at..], output[output_at..], size, policy.ignores_case)
  claim is_at_rest(expected, output, expected_at + size, output_at + size, policy)

  if size == 0 { return }
  is_owed = owes_at(expected, expected_at, policy) and owes_at(output, output_at, policy)
  (left, right) = (expected[expected_at..expected_at + size], output[output_at..output_at + size])
  splitting.copies_match(left, right, policy, is_owed)
  parts_decide(
    expected,
    output,
    expected_at,
    output_at,
    expected_at + size,
    output_at + size,
    policy,
  )
}

// The texts are in step, and any blank lines that the policy ignores have been skipped.
spec fn is_ready(
  expected: [u8],
  output: [u8],
  expected_at: Int,
  output_at: Int,
  policy: Policy,
) -> Bool {
  are_in_step(expected, output, expected_at, output_at, policy)
    and (not policy.ignores_spacing
      or (owes_at(expected, expected_at, policy) and owes_at(output, output_at, policy))
      or (is_tight(expected[expected_at..]) and is_tight(output[output_at..])))
}

spec fn is_gap(text: [u8], from: Int, to: Int) -> Bool {
  0 <= from <= to <= text.size
    and is_tight(text[to..])
    and every at in from..to { plain.is_space(text[at]) }
}

proof fn skips_gap(text: [u8], from: Int, to: Int) {
  require is_gap(text, from, to)
  claim split(text[from..to], true, false) == []
  claim splitting.owes(text, from, true, false) or not splitting.owes(text, to, true, false)
}

proof fn skips_blank_lines(
  expected: [u8],
  output: [u8],
  expected_at: Int,
  output_at: Int,
  expected_end: Int,
  output_end: Int,
  policy: Policy,
) {
  require is_at_rest(expected, output, expected_at, output_at, policy), policy.ignores_spacing
  require plain.is_line_start(expected, expected_at) or plain.is_line_start(output, output_at)
  require is_gap(expected, expected_at, expected_end), is_gap(output, output_at, output_end)
  claim is_ready(expected, output, expected_end, output_end, policy)

  skips_gap(expected, expected_at, expected_end)
  skips_gap(output, output_at, output_end)
  parts_decide(expected, output, expected_at, output_at, expected_end, output_end, policy)
}

proof fn takes_step(
  expected: [u8],
  output: [u8],
  expected_at: Int,
  output_at: Int,
  policy: Policy,
) {
  (left, right) = (expected[expected_at..], output[output_at..])
  (expected_end, output_end) = (expected_at + step_size(left), output_at + step_size(right))

  require is_ready(expected, output, expected_at, output_at, policy),
    steps_match(left, right, policy)

  claim if blanks_size(left) == left.size and blanks_size(right) == right.size {
    plain.passes(expected, output, policy)
  } else {
    is_at_rest(expected, output, expected_end, output_end, policy)
  }

  good_step(
    left,
    right,
    policy,
    owes_at(expected, expected_at, policy) and owes_at(output, output_at, policy),
  )
  parts_decide(expected, output, expected_at, output_at, expected_end, output_end, policy)
}

proof fn stops_at_step(
  expected: [u8],
  output: [u8],
  expected_at: Int,
  output_at: Int,
  policy: Policy,
) {
  (left, right) = (expected[expected_at..], output[output_at..])

  require is_ready(expected, output, expected_at, output_at, policy),
    not steps_match(left, right, policy)

  claim not plain.passes(expected, output, policy)
  claim is_first_mistake(expected, output, expected_at, output_at, policy)
  claim blanks_size(right) == right.size or not plain.starts_well(expected, output, policy)

  is_loose = policy.ignores_spacing
  is_owed = owes_at(expected, expected_at, policy) and owes_at(output, output_at, policy)
  bad_step(left, right, policy, is_owed)
  splits_step(left, is_loose, is_owed)
  splits_step(right, is_loose, is_owed)
  prove is_first_mistake(expected, output, expected_at, output_at, policy) by {
    parts_decide(
      expected,
      output,
      expected_at,
      output_at,
      expected_at + step_size(left),
      output_at + step_size(right),
      policy,
    )
  }

  rest_decides(expected, output, expected_at, output_at, policy)
}

// If an output that ends with a line break runs out, the answer can be taken up again from there.
proof fn runs_out(expected: [u8], output: [u8], expected_at: Int, output_at: Int, policy: Policy) {
  require is_ready(expected, output, expected_at, output_at, policy)
  claim if plain.is_line_start(output, output_at) {
    splitting.is_between_lines(expected, expected_at, policy)
  }

  if not policy.ignores_spacing {
    splitting.ends_alike(expected[..expected_at])
    splitting.ends_alike(output[..output_at])
  }
}

// Says what the code's scans have found.
proof fn finds_step(text: [u8], at: Int, start: Int, end: Int) {
  require 0 <= at <= start <= end <= text.size
  require every i in at..start { plain.is_blank(text[i]) },
    start == text.size or not plain.is_blank(text[start])
  require every i in start..end { not plain.is_space(text[i]) },
    end == text.size or plain.is_space(text[end])
  claim blanks_size(text[at..]) == start - at and token_size(text[start..]) == end - start
  claim text[at..][start - at..] == text[start..]
    and text[start..][..end - start] == text[start..end]
  claim at + step_size(text[at..]) == end + Int(text.get(start) == '\n')
}

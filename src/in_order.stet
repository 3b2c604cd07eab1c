// Compares an output with the expected answer from start to end. It races through the bytes that
// they share, and only looks at tokens where they diverge.
import ./plain { all_match, blanks_size, is_first_mistake, split, step_size, token_size }
import ./policy { Policy }
import ./proofs/splitting { is_cut }
import ./scanning
import ./tokens

part proofs/in_order

pub type Kind =
  | wrong_token
  | missing_token  // The output's line ends too soon.
  | ended_early    // The whole output does.
  | extra_token
  | extra_line
  | spacing

// The two offsets are just before the tokens or the white space at fault, or before the blanks that
// lead up to them.
pub data Mismatch { kind: Kind, expected_at: Size, output_at: Size }

// What can follow a run of blanks.
type Next = token | line_break | end

inline fn next_at(text: [u8], at: Size) -> Next {
  if at == text.size { :end } else if text[at] == '\n' { :line_break } else { :token }
}

inline fn is_in_token(text: [u8], at: Size) -> Bool {
  at < text.size and not scanning.is_space(text[at])
}

inline fn is_line_start(text: [u8], at: Size) -> Bool { at == 0 or text[at - 1] == '\n' }

// Returns how far both texts can be skipped: to the end of the last whole token or line break in
// the prefix that they share. Returns none if that prefix is all there is.
inline fn skippable_size(expected: [u8], output: [u8], ignores_case: Bool) -> Size? {
  claim if expected == output { result is none }
  claim if result is some(skipped) {
    is_skippable(expected, output, skipped, ignores_case)
  } else {
    are_copies(expected, output, ignores_case)
  }

  var size = if ignores_case {
    scanning.shared_prefix_any_case(expected, output)
  } else {
    scanning.shared_prefix(expected, output)
  }

  if size == expected.size and size == output.size { return none }
  if is_in_token(expected, size) or is_in_token(output, size) {
    size = scanning.token_start(expected, size)
  }

  scanning.blanks_start(expected, size)
}

// Returns the first difference that the policy doesn't excuse.
pub simd fn first_mismatch(expected: [u8], output: [u8], policy: Policy) -> Mismatch? {
  // An exact match passes under every policy.
  claim if expected == output { result is none }

  // Nothing else passes unless the teacher has allowed something.
  claim if policy == Policy {} and result is none { expected == output }

  // The verdict is the plain comparison's, and a mismatch is at the first mistake.
  claim (result is none) == plain.passes(expected, output, policy)
  claim if result is some(first) {
    is_first_mistake(expected, output, first.expected_at, first.output_at, policy)
  }

  // Further lines can only put an output right if it has run out, and then they start afresh.
  claim if result is some(first) and plain.is_line_start(output, output.size) {
    if first.output_at < output.size {
      not plain.starts_well(expected, output, policy)
    } else {
      splitting.is_between_lines(expected, first.expected_at, policy)
    }
  }

  var expected_at: Size = 0, output_at: Size = 0
  loop {
    // The texts pass as far as these offsets, and neither is in the middle of a token.
    invariant is_at_rest(expected, output, expected_at, output_at, policy)
    invariant if policy == Policy {} {
      expected_at == output_at and expected[..expected_at] == output[..output_at]
    }

    proof ends_with_copies(expected, output, expected_at, output_at, policy)
    skipped = try skippable_size(expected[expected_at..], output[output_at..], policy.ignores_case)
    proof skips_copies(expected, output, expected_at, output_at, skipped, policy)
    expected_at += skipped
    output_at += skipped

    // These only disagree once a text has ended without a line break.
    starts_line = is_line_start(expected, expected_at) or is_line_start(output, output_at)
    if starts_line and policy.ignores_spacing {
      spec (expected_from, output_from) = (expected_at, output_at)
      expected_at = scanning.space_end(expected, expected_at)
      output_at = scanning.space_end(output, output_at)
      proof skips_blank_lines(
        expected, output, expected_from, output_from, expected_at, output_at, policy,
      )
    }

    expected_start = scanning.blanks_end(expected, expected_at)
    output_start = scanning.blanks_end(output, output_at)
    expected_end = scanning.token_end(expected, expected_start)
    output_end = scanning.token_end(output, output_start)
    wanted = next_at(expected, expected_start)
    found = next_at(output, output_start)
    is_spaced_well = policy.ignores_spacing
      or (wanted == found
        and expected[expected_at..expected_start] == output[output_at..output_start])

    proof {
      finds_step(expected, expected_at, expected_start, expected_end)
      finds_step(output, output_at, output_start, output_end)
      if steps_match(expected[expected_at..], output[output_at..], policy) {
        takes_step(expected, output, expected_at, output_at, policy)
      } else {
        stops_at_step(expected, output, expected_at, output_at, policy)
        runs_out(expected, output, expected_at, output_at, policy)
      }
    }

    fault: Kind? = match (wanted, found) {
      (:token, :line_break) => :missing_token
      (:token, :end) => :ended_early
      (:end, :token) if starts_line => :extra_line
      (:end | :line_break, :token) => :extra_token
      _ if not is_spaced_well => :spacing
      (:token, :token)
        if not tokens.matches(
          expected[expected_start..expected_end],
          output[output_start..output_end],
          policy,
        ) => :wrong_token
      (:end, :end) => return none
      else => none
    }

    if fault is some(kind) { return Mismatch { kind, expected_at, output_at } }
    expected_at = expected_end + Int(wanted == :line_break)
    output_at = output_end + Int(found == :line_break)
  }
}

pub fn matches(expected: [u8], output: [u8], policy: Policy) -> Bool {
  claim result == plain.passes(expected, output, policy)

  first_mismatch(expected, output, policy) is none
}

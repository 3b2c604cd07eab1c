// The rules that must always hold, proved of the plain comparison. They're about any texts, so they
// cover those that `split punctuation` has spaced.
import ./numbers { Tolerance }
import ./plain { Atom, all_match, is_blank, is_space, split }
import ./plain_numbers { is_integer, is_number, is_whole, scale, value_of, integer_value }
import ./plain_punctuation { compared, cut, letters_start, mark_size, spaced, spaced_after }
import ./policy { Policy }
import ./proofs/line_facts
import ./proofs/line_outlines { needs_no_folding }
import ./proofs/outline_facts
import ./proofs/spacing
import ./proofs/splitting

part proofs/rules, proofs/punctuation_rules

// Whether `loose` excuses all that `tight` does, line order aside.
pub spec fn is_looser(loose: Policy, tight: Policy) -> Bool {
  (loose.ignores_spacing or not tight.ignores_spacing)
    and (loose.ignores_case or not tight.ignores_case)
    and match (loose.tolerance, tight.tolerance) {
      (_, none) => true
      (none, some(_)) => false
      (some(wide), some(narrow)) => wide.absolute.value() >= narrow.absolute.value()
        and wide.relative.value() >= narrow.relative.value()
        and (wide.allows_rounding or not narrow.allows_rounding)
    }
}

// A token that's accepted is still accepted under a looser policy.
pub proof fn loosening_keeps_a_token(expected: [u8], found: [u8], tight: Policy, loose: Policy) {
  require is_looser(loose, tight), plain.token_matches(expected, found, tight)
  claim plain.token_matches(expected, found, loose)
}

// Under any policy, a whole number is only matched by a number of exactly its value.
pub proof fn whole_numbers_are_exact(expected: [u8], found: [u8], policy: Policy) {
  require is_whole(expected), plain.token_matches(expected, found, policy)
  claim is_number(found) and value_of(found) == value_of(expected)
}

// So a wrong count never passes, whether or not the answer has a full stop after it.
pub proof fn a_count_is_exact(count: [u8], expected: [u8], found: [u8], policy: Policy) {
  require is_integer(count), expected == count or expected == count + ['.']
  require plain.token_matches(expected, found, policy)
  claim is_number(found) and value_of(found) == integer_value(count) * scale(0)
  claim if is_integer(found) { integer_value(found) == integer_value(count) }

  integer_is_whole(count)
  stop_keeps_whole(count)
  whole_numbers_are_exact(expected, found, policy)
}

// With `rounded answer`, a number that isn't whole is matched by any within half a unit of its last
// digit. One that's further off, and outside both errors, fails.
pub proof fn half_a_unit_decides(
  expected: [u8],
  found: [u8],
  tolerance: Tolerance,
  policy: Policy,
) {
  error = (value_of(found) - value_of(expected)).abs()
  unit = scale(plain_numbers.last_power(expected))

  require is_number(expected), is_number(found)
  require policy.tolerance == tolerance, tolerance.allows_rounding

  claim if 2 * error <= unit and not is_whole(expected) {
    plain.token_matches(expected, found, policy)
  }

  claim if 2 * error > unit
      and error > tolerance.absolute.value()
      and error * scale(0) > tolerance.relative.value() * value_of(expected).abs() {
    not plain.token_matches(expected, found, policy)
  }

  if expected.equals_no_case_ascii(found) { outline_facts.case_keeps_value(expected, found) }
}

// An exact match always passes.
pub proof fn exact_match_passes(text: [u8], policy: Policy) {
  claim plain.passes(text, text, policy)
}

// Ignoring spacing or case, or allowing a larger error, never turns a pass into a failure.
pub proof fn loosening_keeps_a_pass(expected: [u8], output: [u8], tight: Policy, loose: Policy) {
  require is_looser(loose, tight), plain.passes(expected, output, tight)
  claim plain.passes(expected, output, loose)

  if loose.ignores_spacing and not tight.ignores_spacing {
    drops_spacing(expected, output, tight, false)
  }

  (wanted, found) = (plain.atoms(expected, loose), plain.atoms(output, loose))
  prove every at in 0..wanted.size { plain.atom_matches(wanted[at], found[at], loose) } by {
    if wanted[at] is :token(left) and found[at] is :token(right) {
      loosening_keeps_a_token(left, right, tight, loose)
    }
  }
}

// Nor does adding `rounded answer`.
pub proof fn rounding_keeps_a_pass(expected: [u8], output: [u8], policy: Policy) {
  require plain.passes(expected, output, policy)
  claim plain.passes(expected, output, policy.with_rounding())

  // The rule takes no allowance away.
  loosening_keeps_a_pass(expected, output, policy, policy.with_rounding())
}

pub spec fn tokens(text: [u8]) -> [List<u8>] {
  decreases text.size

  if text.size == 0 { return [] }
  size = plain.token_size(text)
  if size == 0 { tokens(text[1..]) } else { [text[..size]] + tokens(text[size..]) }
}

// A missing or extra token always fails, and so does one that doesn't match its counterpart.
pub proof fn every_token_counts(expected: [u8], output: [u8], policy: Policy) {
  (wanted, found) = (tokens(expected), tokens(output))

  require plain.passes(expected, output, policy)

  claim wanted.size == found.size
    and every at in 0..wanted.size { plain.token_matches(wanted[at], found[at], policy) }

  keeps_tokens(expected, policy.ignores_spacing, false)
  keeps_tokens(output, policy.ignores_spacing, false)
  pairs_tokens(plain.atoms(expected, policy), plain.atoms(output, policy), policy)
}

// The same holds in any order: no token is missing or extra, and each expected line has a match.
pub proof fn every_line_counts(expected: [u8], output: [u8], policy: Policy) {
  (wanted, found) = (plain.lines_of(expected, policy), plain.lines_of(output, policy))

  require plain.passes_in_any_order(expected, output, policy)

  claim tokens(expected).size == tokens(output).size
  claim every line in wanted {
    any other in found { plain.passes(line, other, policy) }
  }

  counts_by_line(expected, policy)
  counts_by_line(output, policy)
  pairs_keep_tokens(wanted, found, policy)
}

// So the number of tokens is enough to fail an output, under any policy.
pub proof fn miscount_fails(expected: [u8], output: [u8], policy: Policy) {
  claim if tokens(expected).size != tokens(output).size {
    not plain.passes(expected, output, policy)
      and not plain.passes_in_any_order(expected, output, policy)
  }

  if plain.passes(expected, output, policy) { every_token_counts(expected, output, policy) }
  if plain.passes_in_any_order(expected, output, policy) {
    every_line_counts(expected, output, policy)
  }
}

// If punctuation is split and spacing is ignored, blanks around a mark other than + or - change no
// verdict, whether they're in the answer or in the output.
pub proof fn blanks_around_a_mark_are_ignored(
  before: [u8],
  left: [u8],
  mark: [u8],
  right: [u8],
  after: [u8],
  other: [u8],
  policy: Policy,
) {
  tight = spaced(before + mark + after)
  loose = spaced(before + left + mark + right + after)

  require policy.ignores_spacing, every byte in left + right { is_blank(byte) }
  require mark.size > 0, mark_size([], mark) == mark.size, mark[0] is not '+' | '-'

  claim plain.passes(tight, other, policy) == plain.passes(loose, other, policy)
  claim plain.passes(other, tight, policy) == plain.passes(other, loose, policy)

  // Each side of the mark is cut as if it stood alone.
  cuts_at_mark([], before, mark, after)
  cuts_at_mark([], before + left, mark, right + after)
  keeps_blanks(before, left)
  keeps_blanks(after, right)
  (start, end) = (spaced(before), [' '] + mark + right + spaced(after))
  prove loose == start + left + end
  drops_blanks(start, left, end)
  drops_blanks(start + [' '] + mark, right, spaced(after))
}

// Adding `split punctuation` keeps a pass, and so does loosening a policy that has it. Adding it
// leaves out texts that aren't ASCII, if case is ignored.
pub proof fn splitting_keeps_a_pass(expected: [u8], output: [u8], tight: Policy, loose: Policy) {
  require loose.splits_punctuation, is_looser(loose, tight)
  require tight.splits_punctuation or needs_no_folding(expected + output, tight)
  require plain.passes(compared(expected, tight), compared(output, tight), tight)
  claim plain.passes(compared(expected, loose), compared(output, loose), loose)

  if not tight.splits_punctuation {
    splits_spaced(expected, tight.ignores_spacing, false)
    splits_spaced(output, tight.ignores_spacing, false)
    line_outlines.tokens_need_no_folding(expected, tight, false)
    line_outlines.tokens_need_no_folding(output, tight, false)
    refines_match(plain.atoms(expected, tight), plain.atoms(output, tight), tight)
  }

  loosening_keeps_a_pass(spaced(expected), spaced(output), tight, loose)
}

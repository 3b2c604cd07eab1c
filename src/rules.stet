// The rules of SPEC.md, proved of the plain comparison.
import ./plain
import ./plain_numbers { is_number, is_whole, value_of, whole_value }
import ./policy { Policy }
import ./proofs/line_facts
import ./proofs/splitting

part proofs/rules

// Whether `loose` excuses all that `tight` does, line order aside.
pub spec fn is_looser(loose: Policy, tight: Policy) -> Bool {
  (loose.ignores_spacing or not tight.ignores_spacing)
    and (loose.ignores_case or not tight.ignores_case)
    and match (loose.tolerance, tight.tolerance) {
      (_, none) => true
      (none, some(_)) => false
      (some(wide), some(narrow)) => wide.absolute.value() >= narrow.absolute.value()
        and wide.relative.value() >= narrow.relative.value()
    }
}

// A token that's accepted is still accepted under a looser policy.
pub proof fn loosening_keeps_a_token(expected: [u8], found: [u8], tight: Policy, loose: Policy) {
  require is_looser(loose, tight), plain.token_matches(expected, found, tight)
  claim plain.token_matches(expected, found, loose)
}

// Under any policy, a whole number is only matched by a number of exactly its value.
pub proof fn whole_numbers_are_exact(expected: [u8], found: [u8], policy: Policy) {
  require is_whole(expected), plain.token_matches(expected, found, policy)
  claim is_number(found) and value_of(found) == value_of(expected)
  claim if is_whole(found) { whole_value(found) == whole_value(expected) }

  whole_is_a_number(expected)
}

// An exact match always passes.
pub proof fn exact_match_passes(text: [u8], policy: Policy) {
  claim plain.passes(text, text, policy)
}

// Ignoring spacing or case, or allowing a larger error, never turns a pass into a failure.
pub proof fn loosening_keeps_a_pass(expected: [u8], output: [u8], tight: Policy, loose: Policy) {
  require is_looser(loose, tight), plain.passes(expected, output, tight)
  claim plain.passes(expected, output, loose)

  if loose.ignores_spacing and not tight.ignores_spacing {
    drops_spacing(expected, output, tight, false)
  }

  (wanted, found) = (plain.pieces(expected, loose), plain.pieces(output, loose))
  prove every at in 0..wanted.size { plain.piece_matches(wanted[at], found[at], loose) } by {
    if wanted[at] is :token(left) and found[at] is :token(right) {
      loosening_keeps_a_token(left, right, tight, loose)
    }
  }
}

pub spec fn tokens(text: [u8]) -> [List<u8>] {
  decreases text.size

  if text.size == 0 { return [] }
  size = plain.token_size(text)
  if size == 0 { tokens(text[1..]) } else { [text[..size]] + tokens(text[size..]) }
}

// A missing or extra token always fails, and so does one that doesn't match its counterpart.
pub proof fn every_token_counts(expected: [u8], output: [u8], policy: Policy) {
  (wanted, found) = (tokens(expected), tokens(output))

  require plain.passes(expected, output, policy)

  claim wanted.size == found.size
    and every at in 0..wanted.size { plain.token_matches(wanted[at], found[at], policy) }

  keeps_tokens(expected, policy.ignores_spacing, false)
  keeps_tokens(output, policy.ignores_spacing, false)
  pairs_tokens(plain.pieces(expected, policy), plain.pieces(output, policy), policy)
}

// The same holds in any order: no token is missing or extra, and each expected line has a match.
pub proof fn every_line_counts(expected: [u8], output: [u8], policy: Policy) {
  (wanted, found) = (plain.lines_of(expected, policy), plain.lines_of(output, policy))

  require plain.passes_in_any_order(expected, output, policy)

  claim tokens(expected).size == tokens(output).size
  claim every line in wanted {
    any other in found { plain.passes(line, other, policy) }
  }

  counts_by_line(expected, policy)
  counts_by_line(output, policy)
  pairs_keep_tokens(wanted, found, policy)
}

// So the number of tokens is enough to fail an output, under any policy.
pub proof fn miscount_fails(expected: [u8], output: [u8], policy: Policy) {
  claim if tokens(expected).size != tokens(output).size {
    not plain.passes(expected, output, policy)
      and not plain.passes_in_any_order(expected, output, policy)
  }

  if plain.passes(expected, output, policy) { every_token_counts(expected, output, policy) }
  if plain.passes_in_any_order(expected, output, policy) {
    every_line_counts(expected, output, policy)
  }
}

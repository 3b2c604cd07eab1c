// The plain token-by-token comparison, against which verdicts are proved. Only claims use this, so
// it's never run. It shares only a policy's data with the grader.
import unicode
import ./numbers { Tolerance }
import ./plain_numbers { is_number, is_whole, is_within, rounds_to, value_of }
import ./policy { Policy }

pub spec fn is_close(expected: [u8], found: [u8], tolerance: Tolerance) -> Bool {
  if not (is_number(expected) and is_number(found)) { return false }
  if is_whole(expected) { return value_of(expected) == value_of(found) }
  if tolerance.allows_rounding and rounds_to(expected, value_of(found)) { return true }
  is_within(
    value_of(expected),
    value_of(found),
    tolerance.absolute.value(),
    tolerance.relative.value(),
  )
}

// Unicode's tables only matter if a byte isn't ASCII, and there may be a letter to fold.
pub spec fn equal_in_any_case(left: [u8], right: [u8]) -> Bool {
  left.equals_no_case_ascii(right)
    or ((left + right).any(byte => byte >= 128)
      and left.any(byte => byte >= 'A')
      and is_utf8(left)
      and is_utf8(right)
      and unicode.folded(left) == unicode.folded(right))
}

pub spec fn token_matches(expected: [u8], found: [u8], policy: Policy) -> Bool {
  opaque

  claim if expected == found or (policy.ignores_case and expected.equals_no_case_ascii(found)) {
    result
  }

  expected == found
    or (policy.tolerance is some(tolerance) and is_close(expected, found, tolerance))
    or (policy.ignores_case and equal_in_any_case(expected, found))
}

pub spec fn is_space(byte: u8) -> Bool { byte is ' ' | '\t'..='\r' }

pub spec fn is_blank(byte: u8) -> Bool { is_space(byte) and byte != '\n' }

// The size of the token that the text starts with, or 0 if it starts with none.
pub spec fn token_size(text: [u8]) -> Int {
  claim 0 <= result <= text.size
  claim every at in 0..result { not is_space(text[at]) }
  claim result == text.size or is_space(text[result])

  if text.size == 0 or is_space(text[0]) { 0 } else { 1 + token_size(text[1..]) }
}

// The unit of comparison: a token, or a byte of white space.
pub spec type Atom = token(List<u8>) | space(u8)

// Splits a text into its tokens and the white space that matters. If spacing is ignored, that's a
// separator after each token: a line break if the token ends its line, and otherwise a space.
// `is_owed` says that the last token hasn't had its separator yet.
pub spec fn split(text: [u8], ignores_spacing: Bool, is_owed: Bool) -> [Atom] {
  decreases text.size

  if text.size == 0 { return spaces('\n', is_owed) }
  if text[0] == '\n' {
    return spaces('\n', is_owed or not ignores_spacing) + split(text[1..], ignores_spacing, false)
  }

  if is_blank(text[0]) {
    return spaces(text[0], not ignores_spacing) + split(text[1..], ignores_spacing, is_owed)
  }

  size = token_size(text)
  spaces(' ', is_owed)
    + [Atom.token(text[..size])]
    + split(text[size..], ignores_spacing, ignores_spacing)
}

pub spec fn spaces(byte: u8, matters: Bool) -> [Atom] {
  if matters { [Atom.space(byte)] } else { [] }
}

pub spec fn atoms(text: [u8], policy: Policy) -> [Atom] {
  split(text, policy.ignores_spacing, false)
}

pub spec fn atom_matches(expected: Atom, found: Atom, policy: Policy) -> Bool {
  match (expected, found) {
    (:token(wanted), :token(token)) => token_matches(wanted, token, policy)
    else => expected == found
  }
}

pub spec fn all_match(expected: [Atom], found: [Atom], policy: Policy) -> Bool {
  expected.size == found.size
    and every at in 0..expected.size { atom_matches(expected[at], found[at], policy) }
}

// The verdict when the lines have to be in order.
pub spec fn passes(expected: [u8], output: [u8], policy: Policy) -> Bool {
  all_match(atoms(expected, policy), atoms(output, policy), policy)
}

// Whether the output is right as far as it goes.
pub spec fn starts_well(expected: [u8], output: [u8], policy: Policy) -> Bool {
  (wanted, found) = (atoms(expected, policy), atoms(output, policy))
  found.size <= wanted.size and all_match(wanted[..found.size], found, policy)
}

pub spec fn is_line_start(text: [u8], at: Int) -> Bool { at == 0 or text.get(at - 1) == '\n' }

pub spec fn blanks_size(text: [u8]) -> Int {
  claim 0 <= result <= text.size
  claim every at in 0..result { is_blank(text[at]) }
  claim result == text.size or not is_blank(text[result])

  if text.size > 0 and is_blank(text[0]) { 1 + blanks_size(text[1..]) } else { 0 }
}

// A step takes any blanks, and then a token or a line break if there is one.
pub spec fn step_size(text: [u8]) -> Int {
  claim blanks_size(text) <= result <= text.size

  start = blanks_size(text)
  min(start + max(token_size(text[start..]), 1), text.size)
}

// Whether the texts pass as far as these offsets, and not one step further.
pub spec fn is_first_mistake(
  expected: [u8],
  output: [u8],
  expected_at: Int,
  output_at: Int,
  policy: Policy,
) -> Bool {
  if not (0 <= expected_at <= expected.size and 0 <= output_at <= output.size) { return false }
  expected_end = expected_at + step_size(expected[expected_at..])
  output_end = output_at + step_size(output[output_at..])
  passes(expected[..expected_at], output[..output_at], policy)
    and not passes(expected[..expected_end], output[..output_end], policy)
}

// The lines that count, without their line breaks.
pub spec fn lines_of(text: [u8], policy: Policy) -> [List<u8>] {
  decreases text.size

  if text.size == 0 { return [] }
  line = text[..text.find_or_end('\n')]
  later = lines_of(text[min(line.size + 1, text.size)..], policy)
  if policy.ignores_spacing and blanks_size(line) == line.size { later } else { [line] + later }
}

pub spec fn lines_pass(expected: [List<u8>], found: [List<u8>], policy: Policy) -> Bool {
  expected.size == found.size
    and every at in 0..found.size { passes(expected[at], found[at], policy) }
}

pub spec data Order { lines: List<List<u8>> }

// Whether the expected lines can be put in an order in which each passes.
pub spec fn can_pair(expected: [List<u8>], found: [List<u8>], policy: Policy) -> Bool {
  opaque

  any order: Order {
    is_permutation(order.lines, expected) and lines_pass(order.lines, found, policy)
  }
}

// The verdict when line order is ignored.
pub spec fn passes_in_any_order(expected: [u8], output: [u8], policy: Policy) -> Bool {
  can_pair(lines_of(expected, policy), lines_of(output, policy), policy)
    and (policy.ignores_spacing or (expected.last() == '\n') == (output.last() == '\n'))
}

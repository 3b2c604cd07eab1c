// The plain token-by-token comparison, against which verdicts are proved. Only claims use this, so
// it's never run. It calls none of the grader's code.
import unicode
import ./numbers { Tolerance }
import ./plain_numbers { is_number, is_whole, is_within, value_of }
import ./policy { Policy }

pub spec fn is_close(expected: [u8], found: [u8], tolerance: Tolerance) -> Bool {
  if not (is_number(expected) and is_number(found)) { return false }
  if is_whole(expected) { return value_of(expected) == value_of(found) }
  is_within(
    value_of(expected),
    value_of(found),
    tolerance.absolute.value(),
    tolerance.relative.value(),
  )
}

// Unicode's tables only matter if a byte isn't ASCII, and there may be a letter to fold.
pub spec fn equal_in_any_case(left: [u8], right: [u8]) -> Bool {
  left.equals_no_case_ascii(right)
    or ((left + right).any(byte => byte >= 128)
      and left.any(byte => byte >= 'A')
      and is_utf8(left)
      and is_utf8(right)
      and unicode.folded(left) == unicode.folded(right))
}

pub spec fn token_matches(expected: [u8], found: [u8], policy: Policy) -> Bool {
  opaque

  claim if expected == found or (policy.ignores_case and expected.equals_no_case_ascii(found)) {
    result
  }

  expected == found
    or (policy.tolerance is some(tolerance) and is_close(expected, found, tolerance))
    or (policy.ignores_case and equal_in_any_case(expected, found))
}

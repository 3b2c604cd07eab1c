// Decides whether a student's token may stand for the expected one.
import unicode
import ./numbers { Number, Tolerance }
import ./plain
import ./policy { Policy }

// Only the ASCII letters of a token that isn't UTF-8 have another case.
pub fn equal_in_any_case(left: [u8], right: [u8]) -> Bool {
  claim result == plain.equal_in_any_case(left, right)

  if left.equals_no_case_ascii(right) { return true }
  if left.is_ascii() and right.is_ascii() { return false }

  // Digits and signs have one case, so a whole number's exactness doesn't rest on Unicode's tables.
  if left.all(byte => byte < 'A') { return false }
  left_text = left.utf8() else return false
  right_text = right.utf8() else return false
  unicode.equals_no_case(left_text, right_text)
}

fn is_close(expected: [u8], found: [u8], tolerance: Tolerance) -> Bool {
  claim result == plain.is_close(expected, found, tolerance)

  expected_number = Number.parse(expected) else return false
  found_number = Number.parse(found) else return false
  tolerance.allows(expected_number, found_number)
}

pub fn matches(expected: [u8], found: [u8], policy: Policy) -> Bool {
  claim result == plain.token_matches(expected, found, policy)
  claim if policy == Policy {} { result == (expected == found) }

  expected == found
    or (policy.tolerance is some(tolerance) and is_close(expected, found, tolerance))
    or (policy.ignores_case and equal_in_any_case(expected, found))
}

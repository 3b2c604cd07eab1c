// The rules of SPEC.md, proved of the plain comparison.
import ./plain
import ./plain_numbers { is_number, is_whole, value_of, whole_value }
import ./policy { Policy }

part proofs/rules

// Whether `loose` excuses all that `tight` does, line order aside.
pub spec fn is_looser(loose: Policy, tight: Policy) -> Bool {
  (loose.ignores_spacing or not tight.ignores_spacing)
    and (loose.ignores_case or not tight.ignores_case)
    and match (loose.tolerance, tight.tolerance) {
      (_, none) => true
      (none, some(_)) => false
      (some(wide), some(narrow)) => wide.absolute.value() >= narrow.absolute.value()
        and wide.relative.value() >= narrow.relative.value()
    }
}

// A token that's accepted is still accepted under a looser policy.
pub proof fn loosening_keeps_a_token(expected: [u8], found: [u8], tight: Policy, loose: Policy) {
  require is_looser(loose, tight), plain.token_matches(expected, found, tight)
  claim plain.token_matches(expected, found, loose)

  unfold plain.token_matches(expected, found, tight)
  unfold plain.token_matches(expected, found, loose)
}

// Under any policy, a whole number is only matched by a number of exactly its value.
pub proof fn whole_numbers_are_exact(expected: [u8], found: [u8], policy: Policy) {
  require is_whole(expected), plain.token_matches(expected, found, policy)
  claim is_number(found) and value_of(found) == value_of(expected)
  claim if is_whole(found) { whole_value(found) == whole_value(expected) }

  unfold plain.token_matches(expected, found, policy)
  whole_is_a_number(expected)
  if is_whole(found) { whole_is_a_number(found) }
  if plain.equal_in_any_case(expected, found) { digits_have_one_case(expected, found) }
}

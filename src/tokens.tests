const any_case = Policy { ignores_case: true }

test "letter case matters unless the policy ignores it" {
  (expected, found) = each(("Yes", "yES"), ("école", "ÉCOLE"), ("οδός", "ΟΔΌΣ"))
  expect matches(expected, expected, Policy {})
  expect not matches(expected, found, Policy {})
  expect matches(expected, found, any_case)
}

test "ignoring case excuses no other change" {
  (expected, found) = each(("yes", "ye"), ("école", "ecole"), ("[", "\{"))
  expect not matches(expected, found, any_case)
}

test "bytes that aren't UTF-8 have to be the same" {
  expect matches(['a', 0xe9], ['A', 0xe9], any_case)
  expect not matches(['a', 0xe9], ['a', 0xc9], any_case)
}

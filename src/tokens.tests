const any_case = Policy { ignores_case: true }

test "letter case matters unless the policy ignores it" {
  (expected, found) = each(("Yes", "yES"), ("école", "ÉCOLE"), ("οδός", "ΟΔΌΣ"))
  expect matches(expected, expected, Policy {})
  expect not matches(expected, found, Policy {})
  expect matches(expected, found, any_case)
}

test "ignoring case excuses no other change" {
  (expected, found) = each(("yes", "ye"), ("école", "ecole"), ("[", "\{"))
  expect not matches(expected, found, any_case)
}

// The shortcuts fold whole lines before they look for tokens and numbers, and so rely on this.
test "folding case never makes or changes a digit, a sign or white space" {
  for code in 0..0x11_0000 {
    char = Char.of(u32(code)) else continue
    folded = unicode.fold_char(char)
    if code < 128 {
      expect folded == char.lower_ascii()
    } else {
      expect Int(folded) >= 128 or folded is 'k' | 's'
    }
  }
}

test "bytes that aren't UTF-8 have to be the same" {
  expect matches(['a', 0xe9], ['A', 0xe9], any_case)
  expect not matches(['a', 0xe9], ['a', 0xc9], any_case)
}

test "numbers are compared by value only if the policy allows an error" {
  (expected, found) = each(("0.5", "0.50"), ("7", "007"), ("7.0", "7"))
  expect not matches(expected, found, any_case)
  expect matches(expected, found, Policy.parse("absolute error 0"))
}

test "a tolerance doesn't apply to whole numbers or to words" {
  policy = Policy.parse("absolute error 5")
  (expected, found) = each(("7", "8"), ("x=7.0", "x=8.0"), ("7.0", "nan"), ("7.0", "7.0,"))
  expect matches("7.0", "8", policy)
  expect not matches(expected, found, policy)
}

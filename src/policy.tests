test "an empty policy excuses nothing" {
  expect Policy.parse(each("", "\n", "# ignore case\n")) == Policy {}
}

test "each rule excuses one thing" {
  expect Policy.parse("ignore spacing") == Policy { ignores_spacing: true }
  expect Policy.parse("  ignore\tcase  # YES or yes\r\n") == Policy { ignores_case: true }
}

test "a misspelled rule is refused, with its line" {
  expect Policy.parse("ignore case\n\nignore spaces\n") fails InvalidPolicy {
    line_number: 3,
    problem: :unknown_rule,
  }
}

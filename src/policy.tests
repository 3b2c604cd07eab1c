test "an empty policy excuses nothing" {
  expect Policy.parse(each("", "\n", "# ignore case\n")) == Policy {}
}

test "each rule excuses one thing" {
  expect Policy.parse("ignore spacing") == Policy { ignores_spacing: true }
  expect Policy.parse("ignore line order") == Policy { ignores_line_order: true }
  expect Policy.parse("split punctuation") == Policy { splits_punctuation: true }
  expect Policy.parse("  ignore\tcase  # YES or yes\r\n") == Policy { ignores_case: true }
}

test "a misspelled rule is refused, with its line" {
  expect Policy.parse("ignore case\n\nignore spaces\n") fails InvalidPolicy {
    line_number: 3,
    problem: :unknown_rule,
  }
}

test "a policy may give both kinds of error" {
  tolerance = Policy.parse("absolute error 0.5\nrelative error 1e-6").tolerance
  expect tolerance?.absolute == numbers.parse_limit(".50")
  expect tolerance?.relative == numbers.parse_limit("0.000001")
}

test "an error that's invalid or given twice is refused" {
  expect Policy.parse(
    "absolute error {each("-1", "1%", "nan", "0.1234567890123456789")}"
  ) fails InvalidPolicy { line_number: 1, problem: :invalid_limit }
  expect Policy.parse("absolute error 1\nabsolute error 0.1") fails InvalidPolicy {
    line_number: 2,
    problem: :repeated_rule,
  }
}

test "split punctuation can't be given twice, and is listed among the rules" {
  expect Policy.parse("split punctuation\nsplit  punctuation") fails InvalidPolicy {
    line_number: 2,
    problem: :repeated_rule,
  }

  expect Problem.unknown_rule.message.contains("'split punctuation'")
}

test "rounded answer keeps the errors that come before or after it" {
  absolute = numbers.parse_limit("0.5") else panic("a limit")
  expect Policy.parse(
    each("rounded answer\nabsolute error 0.5", "absolute error 0.5\nrounded answer")
  ) == Policy { tolerance: Tolerance { absolute, allows_rounding: true } }
}

test "rounded answer can't be given twice, and is listed among the rules" {
  expect Policy.parse("rounded answer\nrounded  answer") fails InvalidPolicy {
    line_number: 2,
    problem: :repeated_rule,
  }

  expect Problem.unknown_rule.message.contains("'rounded answer'")
}

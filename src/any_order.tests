import ./model { Rules }
import ./samples { Sample, policy_of }

const strict = Policy {}

test "lines may come in any order, but each as often as in the answer" {
  expect first_difference("a\nb\na\n", "b\na\na\n", strict) is none
  expect first_difference("a\nb\na\n", "b\nb\na\n", strict) == :missing_line(3, 2)
  expect first_difference("a\nb\nc\n", "a\nc\n", strict) == :missing_line(2, none)
  expect first_difference("a\nb\n", "b\na\nb\n", strict) == :extra_line(3)
}

test "the tokens of a line keep their order" {
  expect first_difference("a b\n", "b a\n", strict) == :missing_line(1, 1)
}

test "spacing still matters unless it's ignored" {
  expect first_difference("a\nb", "b\na", strict) is none
  expect first_difference("a\nb\n", "b\na", strict) == :last_line_break
  expect first_difference("a\nb\n", "\nb\na", strict) == :extra_line(1)
  expect first_difference("a\nb c\n", "\n b\t c\r\na", Policy { ignores_spacing: true }) is none
}

test "a token that isn't UTF-8 doesn't change how the others are folded" {
  expected = concat(["x\né a", [0xff]])
  output = concat(["É A", [0xff], "\nX"])
  expect first_difference(expected, output, Policy { ignores_case: true }) is none
}

test "verdicts match the plain comparison" (
  sample: Sample,
  ignores_spacing: Bool,
  ignores_case: Bool,
  seed: u8,
) {
  rules = Rules { ignores_spacing, ignores_case, errors: none }
  (expected, ordered) = sample.texts()
  output = samples.shuffled(ordered, seed)
  expect (first_difference(expected, output, policy_of(rules)) is none)
    == model.passes_in_any_order(expected, output, rules)
}

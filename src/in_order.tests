import ./model { Rules }
import ./punctuation { as_compared }
import ./samples { Sample }

const any_spacing = Policy { ignores_spacing: true }

fn kind_of(expected: Str, output: Str, policy: Policy = Policy {}) -> Kind? {
  first_mismatch(expected, output, policy)?.kind
}

test "each kind of mismatch is told apart" {
  expect kind_of("a b\n", "a b\n") is none
  expect kind_of("a b\n", "a bc\n") == :wrong_token
  expect kind_of("a b\n", "a\n") == :missing_token
  expect kind_of("a\nb\n", "a\n") == :ended_early
  expect kind_of("a\n", "a b\n") == :extra_token
  expect kind_of("a\n", "a\nb\n") == :extra_line
  expect kind_of("a b\n", each("a  b\n", " a b\n", "a b\r\n", "a b", "a b\n\n")) == :spacing
}

test "ignoring spacing excuses blanks and blank lines" {
  expect kind_of("a b\nc\n", "\n  a\t b \r\n\n c", any_spacing) is none
}

test "ignoring spacing doesn't let tokens join, split or leave their lines" {
  expect kind_of("a b\n", "ab\n", any_spacing) == :wrong_token
  expect kind_of("ab\n", "a b\n", any_spacing) == :wrong_token
  expect kind_of("a b\n", "a\nb\n", any_spacing) == :missing_token
  expect kind_of("a\nb\n", "a b\n", any_spacing) == :extra_token
}

test "verdicts match the model" (sample: Sample, rules: Rules) {
  (expected, output) = sample.texts()
  policy = samples.policy_of(rules)
  (wanted, found) = (as_compared(expected.bytes, policy), as_compared(output.bytes, policy))
  expect (first_mismatch(wanted, found, policy) is none)
    == (model.in_order(expected, output, rules) == :passes)
}

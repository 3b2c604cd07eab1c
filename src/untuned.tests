// Grades a whole output at once, by the full comparison alone. That's `in_order` or `any_order`,
// with no batches, outline or index.
import ./any_order
import ./in_order
import ./mistakes { Mistake }
import ./policy { Policy }
import ./punctuation

pub fn full_comparison(answer: [u8], printed: [u8], policy: Policy) -> Mistake? {
  expected = punctuation.as_compared(answer, policy)
  output = punctuation.as_compared(printed, policy)
  if policy.ignores_line_order {
    difference = try any_order.first_difference(expected, output, policy)
    return mistakes.explain_any_order(difference, expected, output, policy)
  }

  mismatch = try in_order.first_mismatch(expected, output, policy)
  line = expected[..mismatch.expected_at].split('\n').count()
  output_line = output[..mismatch.output_at].split('\n').count()
  mistakes.explain(mismatch, expected, output, line, output_line, policy)
}

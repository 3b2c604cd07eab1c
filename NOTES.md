# Notes

## Open questions
SPEC.md is a brief, so these were decided here. The owner may want another answer.

- **Does ignoring spacing also ignore line breaks?** No: tokens have to stay on their lines. If they
  could move, an output could pass in order and then fail once line order was ignored too.
- **Is `7.0` or `007` right where `7` is expected?** Only if the policy allows some numeric error.
  Numbers are then compared by value, and an expected whole number allows an error of zero.
- **Is the number in `x=1.5,` a number?** No. Only white space separates tokens, so that's a word.

## Rules that must always hold
1. A student whose output is exactly the expected answer passes.
2. Loosening a policy never turns a pass into a failure.
3. A whole number in the answer has to be matched exactly, however long it is.
4. A missing or extra token always fails.
5. Every verdict is the one that a plain token-by-token comparison gives.
6. A hint points at the first mistake that the policy doesn't excuse, and students are grouped
   together only if they first went wrong at the same place.
7. Nothing that a student leaves in their folder changes another's verdict, gets a file outside the
   folder graded, or sends control codes to the teacher's terminal.

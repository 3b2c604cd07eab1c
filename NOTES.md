# Notes

## Open questions
SPEC.md is a brief, so these were decided here. The owner may want another answer.

- **Does ignoring spacing also ignore line breaks?** No: tokens have to stay on their lines. If they
  could move, an output could pass in order and then fail once line order was ignored too.
- **Is `7.0` or `007` right where `7` is expected?** Only if the policy allows some numeric error.
  Numbers are then compared by value, and an expected whole number allows an error of zero.
- **Is the number in `x=1.5,` a number?** No. Only white space separates tokens, so that's a word.
- **May an output take too long to grade?** No, since its verdict would then depend on the machine. So
  one slow output delays the report. Pairing crowded numbers in any order can take minutes, and so can
  a student's long numbers if the answer has one of many thousands of digits, or such an exponent.
- **Is `é` the same as `e` with a combining accent?** No, though they look the same in a hint. A policy
  could have a rule to excuse that.
- **Is an output with a second hard link graded?** Yes, unless it's the answer itself, or its owner
  isn't the owner of the student's folder. So rule 7 needs students to own their folders and outputs.
  If they write into the teacher's folders, a classmate's link can still leave them `UNGRADED`. If one
  account owns everything, a link to a classmate's output is graded as a copy of it would be.
- **May students see the hints?** They quote the answer, so the report is for the teacher to pass on.

## Rules that must always hold
1. A student whose output is exactly the expected answer passes, in both commands and under any
   memory limit.
2. Loosening a policy never turns a pass into a failure.
3. A whole number in the answer has to be matched exactly, however long it is.
4. An output with more or fewer tokens than the answer fails, whatever its size, the policy and the
   memory limit.
5. Every pass or FAIL is the one that a plain token-by-token comparison gives. The memory limit never
   turns one into the other.
6. A hint points at the first mistake that the policy doesn't excuse, and students are grouped
   together only if they first went wrong at the same place.
7. Nothing that a student leaves in their folder changes another's verdict, gets someone else's file
   graded, or sends control codes to the teacher's terminal.

## Other rules
- A number looks like `7`, `-0.25`, `.5`, `3.` or `+1.5E-9`. `nan`, `inf`, `0x1f` and anything with an
  exponent of over 18 digits are words.
- An allowed error has at most 18 significant digits, and a policy can't give a rule twice.
- Case is folded a letter at a time, so `ß` doesn't match `SS`. In a token that isn't UTF-8, only
  ASCII letters have another case.
- When line order is ignored, as many lines as possible are paired, and the hint names the first
  that's left on each side. A line that the student printed exactly, and often enough, is never
  named. If several close lines compete for one partner, any of them may be.
- When line order is ignored but spacing isn't, the output ends with a line break just if the answer does.
- A hint shows about 40 bytes of a long token or line, around the first difference that isn't excused.
  Within a wrong number, that's the first character that differs, however the two are written.
- The largest group is listed first. Outputs that are missing, ungraded or too large are in no group.
- Names that start with a dot are skipped, and so are plain files beside the students' folders.
- A bad policy, or one with no answer, stops `class` before it grades anyone. So does a policy that's a
  broken link, or a link out of the folders on the command line.
- A policy with no answer stops `check` too, unless the exercise has a policy of its own. So does a
  folder of answers that can't be listed.

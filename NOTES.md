# Notes

## Rules that must always hold
1. A student whose output is exactly the expected answer passes, in both commands and under any
   memory limit.
2. Loosening a policy, by a larger error or any further rule, never turns a pass into a failure.
3. A whole number in the answer has to be matched exactly, however long it is. That holds with
   `rounded answer`, before a full stop, and wherever `split punctuation` cuts one out.
4. An output with more or fewer tokens than the answer fails, whatever its size, the policy and the
   memory limit. With `split punctuation`, every rule here is about its finer tokens, so a missing or
   extra mark fails too.
5. Every pass or FAIL is the one that a plain token-by-token comparison gives. The memory limit never
   turns one into the other.
6. With `split punctuation` and `ignore spacing`, spaces around a mark other than `+` or `-` never
   decide between pass and FAIL.
7. With `rounded answer`, a number fails if it's off by more than half a unit of the last digit that the
   answer writes, however slightly, and is outside any allowed error. Allowances are never added up.
8. A hint points at the first mistake that the policy doesn't excuse, and its quotes show that
   difference, however long the text is. If an otherwise right output lacks one line, the hint names it,
   wherever rounding tells the lines apart.
9. Students are grouped together only if they first went wrong at the same place.
10. Nothing that a student leaves in their folder changes another's verdict, gets someone else's file
    graded, or sends control codes to the teacher's terminal. This needs students to own their folders
    and outputs.

## Other rules
### Tokens and numbers
- A number looks like `7`, `-0.25`, `.5`, `3.` or `+1.5E-9`. `nan`, `inf`, `0x1f` and anything with an
  exponent of over 18 digits are words.
- `7.0` or `007` matches an expected `7` only if the policy allows some error, or has `rounded answer`.
- Only ASCII white space separates tokens.
- Case is folded a letter at a time. In a token that isn't UTF-8, only ASCII letters have another case.
- When line order is ignored but spacing isn't, the output ends with a line break just if the answer does.

### Split punctuation
- A `+` or `-` is a sign, and not a mark, if a digit or `.` comes next, and it starts a line or follows
  white space, a mark, or an `e` or `E` after a digit or `.`. So `5-3` is `5` `-` `3`, and `5 -3` is `5` `-3`.
- A piece is the text between marks and white space. Full stops come off its end while it isn't a
  number, so an endless run of them is one token.
- A number followed only by letters is then two tokens, but `v1.5` and `1.2.3` stay as they are.
- `€` and `£` are marks wherever their UTF-8 bytes appear. Any other byte outside ASCII is a letter,
  even a Latin-1 `£`.
- Hints and groups number the finer tokens. Without `ignore spacing`, the white space between two of
  them, or the lack of any, has to match.

### Hints and groups
- A hint shows about 40 bytes of a long token, line or run of blanks, from 20 before the first difference
  that isn't excused. Inside a wrong number, that's the first character that differs, however the two
  are written. In a missing or extra line, it's the first byte, or with `ignore spacing` the first token.
- When line order is ignored, as many lines as possible are paired, and the hint names the first
  that's left on each side. Exact copies are paired first, and then as many matching lines as round to
  the answer's, even without `rounded answer`. An exact copy may change partners if that lets more lines
  round or match. Of identical lines, the later is named.
- The largest group is listed first. Outputs that are missing, ungraded or too large are in no group.

### Files and policies
- Names that start with a dot are skipped, and so are plain files beside the students' folders.
- An output with a second hard link is graded, unless it's the answer itself, or its owner isn't the
  owner of the student's folder. If one account owns everything, a link to a classmate's output is
  graded as a copy of it would be.
- An allowed error has at most 18 significant digits, and a policy can't give a rule twice.
- A bad policy, or one with no answer, stops `class` before it grades anyone. So does a policy that's a
  broken link, or a link out of the folders on the command line.
- An exercise with no `NAME.policy` can't have a `NAME.policy.txt`, or either ending in another letter
  case. `class` then grades nobody, and `check` refuses that exercise.
- A policy with no answer stops `check` too, unless the exercise has a policy of its own. So does a
  folder of answers that can't be listed.

### Memory
- Besides `--memory-mb`, a comparison gets three times the answer's longest line, or five to ten times
  with `split punctuation`. If the limit stops it, the tokens of the whole output are counted.
- If line order is ignored, `check` keeps a copy of a pipe, which counts toward the limit. Once that no
  longer fits, the output is too large if it has extra tokens or needs a second reading.

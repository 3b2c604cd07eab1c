# Forgiving Output Grader

This command is for programming teachers. It compares what students' programs printed with your
answers, and excuses only the differences that you allow. Every student gets a verdict and a hint about
their first real mistake, and the class is grouped by where it first went wrong.

Build it with `stet build -o tmp/grader`, and put that file on your PATH.

## Grading a class
The answer to an exercise is `ANSWERS/NAME.out`, its policy is `ANSWERS/NAME.policy`, and a
student's output is `STUDENTS/STUDENT/NAME.out`.

```sh
mkdir -p answers class/ann class/bob class/cy class/dee
printf 'Count 3\nMean 2.333\n' > answers/mean.out
printf 'ignore case\nignore spacing\nabsolute error 0.001\n' > answers/mean.policy
printf 'count   3\nmean    2.3333333\n' > class/ann/mean.out
printf 'Count 3\nMean 2\n' > class/bob/mean.out
printf 'COUNT 3\n\nMEAN\n' > class/cy/mean.out
grader class answers class
```
```text
mean: 1 of 4 passed
  ann  pass
  bob  FAIL     line 2, token 2: expected "2.333", but found "2" (not close enough)
  cy   FAIL     line 2, token 2: expected "2.333", but the line ends [output line 3]
  dee  MISSING

  First went wrong
    line 2, token 2  2 students  bob, cy

Exercises passed
  ann  1 of 1
  bob  0 of 1
  cy   0 of 1
  dee  0 of 1
```

Hints count places in your answer and quote it, so the report is for you to pass on. An output is
`UNGRADED`, with the reason, if it can't be read, or is a pipe, a symbolic link or a hard link to
someone else's file.

`grader check answers mean class/bob/mean.out` grades one file, or standard input if you name none.
Both commands exit with 0 if everything passed, 1 if something didn't, and 2 if they couldn't run.

## Writing a policy
A policy has a rule on each line, and `#` starts a comment. Without a policy, only an exact match passes.
If the only one has a wrong ending, such as `.policy.txt` or `.Policy`, you're asked to rename it.
Outputs are compared by tokens, which are the words and numbers between white space.

| Rule | What it excuses |
|-|-|
| `ignore spacing` | Any spaces, tabs and carriage returns around tokens, blank lines, and the last line break. Tokens have to stay on their lines. |
| `ignore case` | `YES` for `yes`, and `É` for `é`. |
| `ignore line order` | Any order of lines. Each expected line still needs a line of its own. |
| `split punctuation` | Nothing by itself, but the other rules then work on finer tokens. |
| `absolute error 0.001` | A number that's up to 0.001 from yours. |
| `relative error 1e-6` | A number that's off by up to a millionth of yours. |
| `rounded answer` | A number within half a unit of your last digit, such as 2.325 to 2.335 for `2.33`, or 1450 to 1550 for `1.5e3`. |

Any one of the last three is enough, and they're never added together. They compare exact values, so
0.4 is within 0.1 of 0.3, and `2.5` passes for `2.50`.

**Whole numbers allow no error.** A number in your answer is whole if it has no exponent and no digit
after its point, like `7` or `7.`. Write `7.0` if 7.0001 should pass, or `7e0` for a number that you
rounded to 7.

**Print a rounded answer with a format such as `%.2f`.** `%g` and Python's `round` drop zeros, so 2.50
becomes `2.5`, which allows 2.45 to 2.55.

**Use `split punctuation` when numbers touch punctuation or units,** since `mean=2.333,` is otherwise one
word. It makes a token of each mark, which is `€`, `£` or any ASCII punctuation but a full stop or a
number's sign. It also cuts off final full stops and units, so `t=21.5°C.` is `t` `=` `21.5` `°C` `.`.

**With `ignore line order`,** a hint names a line that's missing, a line that's left over, or both. It
passes over exact copies, and as many lines as possible that round to yours.

## Limits
### Numbers and words
- An answer that was rounded to a whole number fails right students. `%.3g` prints 1.998 as `2`, and
  then `1.998` fails, even with `rounded answer`.
- Text that looks like a number is treated as one. With `rounded answer`, `1234` passes for the
  checksum `12e2`.
- `split punctuation` makes two numbers of `2,05`, `1,050.25` or `12:05`. So `2,5` passes for `2,05` if
  you allow an error or rounding.
- A full stop straight after a whole number is its point. So with `split punctuation`, a sentence
  that ends in `2.` fails for `2.00.`, and `7.0.` fails for `7.`.
- A number inside a longer word gets no allowance, even with `split punctuation`. That includes
  `x≈2.33`, `₹2.50`, `1.5±0.2`, `平均分：2.33` and `12.50m2`.
- `ignore case` doesn't match `ß` with `SS`, or `ı` with `I`.

### Hints
- If line order is ignored and several lines could be the mistake, any of them may be named, and
  students are grouped by that one. This happens if `0.105` could be `0.10` or `0.11`, or if numbers are
  close enough but don't round to yours.
- An `é` differs from an `e` with a combining accent, so a hint can say `expected "café", but found "café"`.
- If your answer ends in blanks on a line of their own, with no line break, an extra token there is
  placed "after the last line".

### Students' files
- Students need to own their folders and outputs. In folders that you own, a classmate's hard link can
  leave them `UNGRADED`.
- A student who hard-links a classmate's output is graded on it once the classmate replaces their own.

### Runaway programs
- Each output gets 2048 MB, unless you set `--memory-mb`, and `class` compares one on each core. One that
  needs more fails as `too large to compare` if it has too many or too few tokens. Otherwise it's `UNGRADED`.
- A looser policy can need more memory. So under a small limit, adding `rounded answer` can turn a pass
  into `UNGRADED`. A pipe can also need more than a file.
- Reaching the limit may print `task stopped: Memory` and a stack trace, which are harmless.
- A looping program that's piped into `check` fails if it keeps printing tokens. If it prints only white
  space, or one endless token, `check` may wait forever.

### Speed
A class of 30 outputs of 200,000 lines usually takes two seconds or less. With `ignore line order`,
lines that differ only in closely spaced numbers take longer, often 5 to 30 seconds, and up to 650 MB for
each million lines. There's no time limit, so one slow output delays the report. These are still slow:
- Such lines take 15 to 60 seconds an output if they have several numbers, and many don't round to yours,
  as when a student truncates them or prints fewer decimals.
- Many columns that each span only a few steps of the error or the last digit take 30 to 60 seconds for
  an output of 100,000 shuffled lines.
- Shuffled lines whose columns mix many precisions can take a minute a class.
- An answer with a number of thousands of digits, or such an exponent, can take minutes if a student's
  numbers are long too. So can counting the tokens of an enormous file, even a sparse one.

To avoid the first three, ask for the lines in order, or give each its own label or whole number.

## What's proved, and what's only tested
Verdicts are proved against a plain token-by-token comparison that takes no shortcuts.
- **An exact match passes** under every policy.
- **If line order matters,** the verdict is the plain comparison's. So:
  - A missing or extra token fails, and with no policy, so does any other difference.
  - A whole number is only matched by exactly its value, at any length, even before a full stop.
  - With `rounded answer`, any other number is matched within half a unit of its last digit. One that's
    further off, and outside any allowed error, fails.
  - An output that passes still does if you allow a larger error, or add any rule but `ignore line order`.
  - With `split punctuation` and `ignore spacing`, spaces around a mark other than `+` or `-` change no
    verdict.
- **If line order is ignored,** no wrong output passes. The search that pairs lines isn't always proved,
  but then its pairs are checked on every call. If that check ever failed, `class` would say `UNGRADED`,
  and `check` would crash.
- **The tokens of a too-large output** are counted rightly, so the count never fails a right output.
- **A group** has just the students whose hints name its place.
- **`class` opens outputs only through the class's folder.** It reads one with a second hard link only
  if that isn't the answer, and belongs to the student's account.

The proofs don't rule out a crash, a hang or a stop at the memory limit. They assume that an output is
read correctly and doesn't change meanwhile, and they trust Unicode's case tables.

These are only tested:
- If line order is ignored, a right but inexact output passes, a looser policy keeps a pass, and spaces
  around a mark don't matter. Adding that rule keeps a pass too.
- With `ignore case` and text that isn't ASCII, adding `split punctuation` keeps a pass, and no wrong
  output passes when line order is ignored.
- `check` rightly recognizes a copy of the answer, which it passes at once from a pipe, or if line
  order is ignored.
- No other token can stand for a mark.
- Hints have the right words, quotes and places, and the report gives each student their own verdict.
- The right files and policies are read, with the right owners, and a link to the answer is recognized.
- Links, pipes, huge files and control codes do no harm.
- An exact match fits in the memory limit, reaching it leads to the count, and endless tokens fail.
- Large classes, overlong numbers and closely spaced numbers that round to yours are graded in good time.

## For programmers
NOTES.md has the rules that must always hold, and the finer ones. Check a change with
`stet prove --thorough` and `stet test --thorough --scripts`, and run slow/default_limit.sh by hand.

| Part | Where it is in src/ |
|-|-|
| The plain comparison, which only claims use | plain.stet and plain_*.stet |
| The claims about verdicts, the rules that follow, and their lemmas | `grading.first_mistake`, rules.stet and proofs/ |
| The full comparison, which can grade anything | in_order.stet and any_order.stet |
| Its choice among close lines | close_lines.stet, pairing.stet and blame.stet |
| The vector shortcuts, and what they leave to the full comparison | answers.stet, sequence.stet and line_index.stet |
| A hint's place, words and quotes | mistakes.stet, hints.stet and excerpts.stet |

Generated tests compare the grader with a slow model (src/model.tests), with the full comparison alone
(src/untuned.tests), and with a grader in Python (test/fuzz.py). Keep those and the plain comparison
independent of the code that they check. After any tuning, compare two builds byte for byte:

```sh
PROGRAM=tmp/grader REFERENCE=tmp/old-grader test/fuzz.py 0 300
```

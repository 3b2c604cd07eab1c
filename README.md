# Forgiving Output Grader

Compares students' program output with the expected answers, and excuses only the differences that
each exercise's policy allows. Every student gets a verdict and a hint about their first real
mistake, and the class is grouped by where it first went wrong.

Build it with `stet build -o tmp/grader`, and put that file on your PATH.

## Grading a class
The answer to an exercise is `ANSWERS/NAME.out`, its policy is `ANSWERS/NAME.policy`, and a
student's output is `STUDENTS/STUDENT/NAME.out`.

```sh
mkdir -p answers class/ann class/bob class/cy class/dee
printf 'Count 3\nMean 2.333\n' > answers/mean.out
printf 'ignore case\nignore spacing\nabsolute error 0.001\n' > answers/mean.policy
printf 'count   3\nmean    2.3333333\n' > class/ann/mean.out
printf 'Count 3\nMean 2\n' > class/bob/mean.out
printf 'COUNT 3\n\nMEAN\n' > class/cy/mean.out
grader class answers class
```
```text
mean: 1 of 4 passed
  ann  pass
  bob  FAIL     line 2, token 2: expected "2.333", but found "2" (not close enough)
  cy   FAIL     line 2, token 2: expected "2.333", but the line ends [output line 3]
  dee  MISSING

  First went wrong
    line 2, token 2  2 students  bob, cy

Exercises passed
  ann  1 of 1
  bob  0 of 1
  cy   0 of 1
  dee  0 of 1
```

Places are counted in the answer. Hints quote it, so the report is for the teacher to pass on. An
output is `UNGRADED`, with the reason, if it can't be read, or is a pipe, a symbolic link or a hard link
to someone else's file.

**Students need to own their folders** and outputs. If they write into folders that the teacher owns, a
classmate's hard link can leave them `UNGRADED`.

`grader check answers mean class/bob/mean.out` grades one file, or standard input if none is named.
Both commands exit with 0 if everything passed, 1 if something didn't, and 2 if they couldn't run.

## Runaway programs
In both commands, `--memory-mb` limits the memory for comparing one output. It's 2048 by default, plus
three times the answer's longest line, or five to ten times with `split punctuation`, and `class`
compares an output on each core. Where the limit stops the comparison, the number of tokens in the whole
output settles it:

| Tokens | Verdict |
|-|-|
| More than the answer has | `FAIL  too large to compare, and has extra tokens` |
| Fewer | `FAIL  too large to compare, and has tokens missing` |
| Just as many | `UNGRADED  it needs more than --memory-mb allows` |

Reaching the limit may print `task stopped: Memory` and a stack trace on standard error. **That's
harmless.** It comes from Stet's runtime, and can't be turned off.

A looping program can be piped into `check`, and fails if it keeps printing tokens. If it prints only
white space, or one endless token, it may be read forever, within the limit. With `split punctuation`,
endless `*` fails, but endless `.` is one endless token, since full stops only come off a piece's end.

A pipe can't be read twice, so if line order is ignored, `check` keeps a copy of it, which counts
toward the limit. Once that no longer fits, the output is too large if it has extra tokens or needs a
second reading, as for the full comparison below. The same output in a file may still be compared.

## Policies
A policy has a rule on each line, and `#` starts a comment. Without one, only an exact match passes.
A token is a run of anything but ASCII white space, unless punctuation is split.

If there's no `NAME.policy`, but there is a `NAME.policy.txt`, or either of those endings in another
letter case, you're asked to rename it. `class` then grades nobody, and `check` refuses that exercise.

| Rule | What it excuses |
|-|-|
| `ignore spacing` | Any spaces, tabs and carriage returns around tokens, blank lines, and the last line break. Tokens have to stay on their lines. |
| `ignore case` | `YES` for `yes`, and `É` for `é`. |
| `ignore line order` | Any order of lines. Each expected line still needs a line of its own. |
| `split punctuation` | Nothing by itself. The other rules then work on finer tokens, as below. |
| `absolute error 0.001` | A number that's up to 0.001 from the expected one. |
| `relative error 1e-6` | A number that's off by up to a millionth of the expected one. |
| `rounded answer` | A number that's within half a unit of the last digit that the answer writes, as below. |

Any one of the last three is enough, and they're never added together. Numbers are compared as exact
decimals, so 0.4 is within 0.1 of 0.3. A number in the answer is whole if it has no exponent and no
digit after its point, like `7` or `7.`, and then it allows no error. Write `7.0` there if 7.0001 should
pass.

## Rounded answers
With `rounded answer`, each number in the answer shows how precise it is:

| Answer | Passes, ends included |
|-|-|
| `2.33` | 2.325 to 2.335 |
| `2.50` | 2.495 to 2.505 |
| `0.00` | -0.005 to 0.005 |
| `1.5e3` | 1450 to 1550 |
| `7e0` | 6.5 to 7.5 |
| `7` or `7.` | Only 7, since whole numbers are always exact |

**Write an answer that's rounded to a whole number as `7e0`.** For `7`, a student's `7.4` fails.

Only the value of the student's number matters. So `2.5` passes for `2.50`, but `2.3` fails for `2.33`.

**An answer that drops its trailing zeros allows more.** If it writes `2.5` for 2.50, then 2.45 to 2.55
all pass. So print answers with a format such as `%.2f`, and not with `%g` or Python's `round`.

## Lines in any order
With `ignore line order`, a hint names a line that's missing, a line that's left over, or both. If lines
are close enough to stand for one another, these are accounted for first, and are never named:
1. Exact copies.
2. As many other lines as possible that match under the policy and also round to the answer's, within
   half a unit of its last digit. This needs no `rounded answer`, and changes no verdict.

Of identical lines, the later is named. **Where several lines could still be the mistake, any of them may
be named,** and students are grouped by that one. This happens if `0.105` could be either `0.10` or `0.11`,
or if a student's numbers are within the allowed error but don't round to the answer's.

## Numbers beside punctuation
```sh
printf 'Sorted: [1, 2, 4]\nn=3, mean=2.333, width=12.5cm\n' > answers/stats.out
printf 'split punctuation\nignore spacing\nabsolute error 0.01\n' > answers/stats.policy
printf 'Sorted: [1,2,4]\nn = 3, mean = 2.3333333, width = 12.50 cm\n' | grader check answers stats
printf 'Sorted: [1,2,4]\nn=3, mean=2, width=12.5cm\n' | grader check answers stats
```
```text
pass
FAIL  line 2, token 7: expected "2.333" in "mean=2.333,", but found "2" (not close enough)
```

`split punctuation` cuts the answer and the output alike, in three steps:
1. **Each mark is a token.** The marks are `€`, `£` and all ASCII punctuation but `.`. A `+` or `-` is
   a sign instead if a digit or `.` comes next, and it starts a line or follows white space, a mark, or
   an `e` or `E` after a digit or `.`. So `5-3` is `5` `-` `3`, and `5 -3` is `5` `-3`.
2. **Full stops** come off the end of each piece that's left, while it isn't a number. So `78.54.` is
   `78.54` `.`.
3. **Units.** A number followed only by letters is two tokens, and anything outside ASCII is a letter.
   So `21.5°C` is `21.5` `°C`, but `v1.5` and `1.2.3` stay whole.

Hints and groups number these tokens. Without `ignore spacing`, the white space between two of them, or
the lack of any, still has to match. The rule has two limits:
- `1,050.25` and `12:05` are each two numbers around a mark, so `12:5` passes if an error is allowed.
- A full stop straight after a whole number is that number's point, and not a token of its own. So `2.`
  fails for `2.00.`, which is `2.00` `.`, and `7.0.` fails for `7.`.

## Speed
Four cores grade 30 students on 25 exercises in 0.5 seconds and 55 MB, or 0.7 seconds without
AVX-512. That's 6.4 GB of cached files. Each answer has 200,000 lines of a word and three numbers. A
third of the outputs are exact, a third differ on every line as the policy allows, and a third also
go wrong.

| Five exercises that | Seconds |
|-|-|
| have no policy | 0.03 |
| ignore spacing and case | 0.06 |
| ignore spacing, and allow an error | 0.11 |
| ignore spacing and line order | 0.14 |
| ignore spacing and line order, and allow an error | 0.22 |

With `split punctuation`, 30 outputs of 200,000 lines like `Node(17): x=1.500000, y=-2.250000`, which
differ on every line, take 0.3 seconds, or 0.4 to 1.2 if shuffled. They take about 6 if they need the full
comparison below, as when they're shuffled, the nodes' numbers repeat and the decimals are crowded.

With `rounded answer`, 30 outputs of 200,000 numbered lines, each with three decimals that have more
digits than the answer's, take 0.7 seconds, or 2 if shuffled. Shuffled lines that differ only in crowded
decimals need the full comparison, at about 3 seconds for each number on a line. That can reach a minute
in all if each column also mixes many precisions, so that its coarse numbers cover its fine ones.

An allowed error adds little to that, so long as nearly every line rounds to the answer's. 30 shuffled
outputs of 200,000 random points, with six decimals for the answer's three and `absolute error 0.005`,
take about 6 seconds, even if each lacks a point. They take 13 if each has a wrong point, or 26 with 100.

**What's still slow** is shuffled lines of several crowded numbers, in two cases:
- Many of them don't round to the answer's. If those 200,000 points are all truncated, a little off, or
  printed with fewer decimals than the answer has, one output takes 15 to 60 seconds. With 2,000 wrong
  points it takes about 10.
- There are many columns, and their numbers often round either way. With 20 columns below 0.1, and two
  decimals for the answer's one, an output of 100,000 lines takes 35 to 50 seconds. A wrong one takes
  that long however large an error is allowed, since its hint goes by rounding.

Each answer is outlined or indexed once, and the outputs are streamed past it. Two answers are held at
a time, which takes up to about seven times the size of one, or more if lines are very short or
punctuation is split. For a single output in order, as in `check`, outlining may cost more than it saves.

Whatever those shortcuts can't decide goes to the full comparison, which can be 40 times slower. If
line order is ignored, that holds the whole output, at 250 to 650 MB for a million lines. It's used for:
- lines of more than 16 to 32 KB
- a shuffled line that's close enough to two different lines of the answer. With several numbers a
  line and hundreds of fits for each, a million lines took 15 seconds. It can be far worse if there are
  many columns that each span only a few times the allowed error: with eight, 100,000 lines took 30.
- shuffled lines with an allowed error, if the output has spare copies of over eight lines, or the
  answer writes `007` or `1e-7`, or has both `7` and `7.5` in a column. So too if it has a line of
  over 63 tokens, or over 32 lines that differ only in their middle decimals or in words with a point.
- an answer of over 256 MB whose line order is ignored
- a line or a batch that has a decimal above 1e50, or where the answer writes a number like `7.`, if an
  error is allowed
- a relative error above 4

In that list and the next paragraph, `rounded answer` counts as an allowed error. In order, a batch that
only passes by rounding also gets the full comparison.

With line order ignored and an error allowed, even one spare copy of a line means holding all of the
output's lines that have the same words.

## What's proved
Verdicts are proved against a plain token-by-token comparison that takes no shortcuts.
- **An exact match passes** under every policy.
- **If line order matters,** the verdict is the plain comparison's. So:
  - A missing or extra token fails.
  - A whole number in the answer is only matched by exactly its value, at any length, and even if
    a full stop follows it.
  - With `rounded answer`, any other number is matched by one that's within half a unit of its last
    digit. One that's further off, and outside any allowed error, fails.
  - An output that passes still does if you allow a larger error, or add any rule but
    `ignore line order`.
  - With `split punctuation` and `ignore spacing`, spaces around a mark other than `+` or `-` change no
    verdict.
- **If line order is ignored,** no wrong output passes: each of the answer's lines needs a matching line
  of its own, with none left over. So a missing or extra token fails there too, whole numbers are exact,
  and no number is further off than the policy allows. That a right but inexact output passes is only
  tested.

With `ignore case`, two of these are only proved if the answer and the output are all ASCII: that adding
`split punctuation` keeps a pass, and that no wrong output passes when line order is ignored. For other
texts they're tested.

These are proved of parts of the program:
- The full comparison passes only an exact match if there's no policy. If line order matters, it stops
  at the first mistake.
- The count that settles a too-large output rightly finds more tokens than the answer has, fewer or
  just as many. So it never fails an output that the plain comparison passes, under any policy.
- A group has just the students whose hints name its place.
- `class` opens an output only through the class's folder. If it finds a second hard link, it reads
  the file only if that isn't the answer, and belongs to the student's account. Choosing the right
  student's file, finding their account and recognizing the answer are only tested.

The proofs don't rule out a crash, a hang or a stop at the memory limit. They assume that an output is
read correctly and doesn't change meanwhile, and they trust Unicode's case tables.

**Checked on every call:** if line order is ignored, the full comparison's way of pairing lines isn't
proved. So before an output passes, a proved check compares each pair again. If that ever failed, `class`
would call the output `UNGRADED`, and `check` would crash. A FAIL gets no such check.

**Only tested:**
- That adding `ignore line order` keeps a pass. With that rule, also that a larger error or another
  rule keeps a pass, and that spaces around a mark don't matter.
- That `check` is right when it sees a copy of the answer, and passes it without the proved comparison.
  It does that for a pipe, or if line order is ignored.
- That no other token can stand for a mark.
- The words, quotes and places in hints, which line they name, and the layout of the report.
- Reading files and policies, and giving each student's verdict to the report.
- That links, pipes, huge files and control codes do no harm (test/hostile.sh).
- That an exact match fits in the memory limit (test/long_lines.sh).
- That reaching the limit leads to the count, that a pipe loses no byte on the way, and that endless
  tokens end in FAIL (test/runaway.py, and slow/default_limit.sh, which is run by hand).
- That overlong numbers and tables of mostly zeros are graded in good time (test/costly.py), and so
  are large classes with rounded answers (test/rounded.py) or crowded points (test/crowded.py).

Generated tests compare verdicts and places with a second plain comparison (src/model.tests), and
hints and whole reports with a grader that takes no shortcuts (src/untuned.tests). test/large.sh runs
the built program on million-line outputs. test/fuzz.py checks its reports against a grader in Python,
and can compare two builds byte for byte. Use that after any tuning:

```sh
PROGRAM=tmp/grader REFERENCE=tmp/old-grader test/fuzz.py 0 300
```

The plain comparison is src/plain.stet, with src/plain_numbers.stet and src/plain_punctuation.stet. The
claims about verdicts are on `grading.first_mistake`, the rules that follow are in src/rules.stet, and
the lemmas are in src/proofs/. `stet doc FILE --code` prints a file without its proofs.

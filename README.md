# Forgiving Output Grader

Compares students' program output with the expected answers, and excuses only the differences that
each exercise's policy allows. Every student gets a verdict and a hint about their first real
mistake, and the class is grouped by where it first went wrong.

Build it with `stet build -o tmp/grader`, and put that file on your PATH.

## Grading a class
The answer to an exercise is `ANSWERS/NAME.out`, its policy is `ANSWERS/NAME.policy`, and a
student's output is `STUDENTS/STUDENT/NAME.out`.

```sh
mkdir -p answers class/ann class/bob class/cy class/dee
printf 'Count 3\nMean 2.333\n' > answers/mean.out
printf 'ignore case\nignore spacing\nabsolute error 0.001\n' > answers/mean.policy
printf 'count   3\nmean    2.3333333\n' > class/ann/mean.out
printf 'Count 3\nMean 2\n' > class/bob/mean.out
printf 'COUNT 3\n\nMEAN\n' > class/cy/mean.out
grader class answers class
```
```text
mean: 1 of 4 passed
  ann  pass
  bob  FAIL     line 2, token 2: expected "2.333", but found "2" (not close enough)
  cy   FAIL     line 2, token 2: expected "2.333", but the line ends [output line 3]
  dee  MISSING

  First went wrong
    line 2, token 2  2 students  bob, cy

Exercises passed
  ann  1 of 1
  bob  0 of 1
  cy   0 of 1
  dee  0 of 1
```

Places are counted in the answer. An output is `UNGRADED`, with the reason, if it can't be read, is
a link or a pipe, or needs more memory than `--memory-mb` allows (2048 by default, for each core).

`grader check answers mean class/bob/mean.out` grades one file, or standard input if none is named.
Both commands exit with 0 if everything passed, 1 if something didn't, and 2 if they couldn't run.

## Policies
A policy has a rule on each line, and `#` starts a comment. Without one, only an exact match passes.
A token is a run of anything but ASCII white space.

| Rule | What it excuses |
|-|-|
| `ignore spacing` | Any spaces, tabs and carriage returns around tokens, blank lines, and the last line break. Tokens have to stay on their lines. |
| `ignore case` | `YES` for `yes`, and `É` for `é`. |
| `ignore line order` | Any order of lines. Each expected line still needs a line of its own. |
| `absolute error 0.001` | A number that's up to 0.001 from the expected one. |
| `relative error 1e-6` | A number that's off by up to a millionth of the expected one. With both errors, either is enough. |

Numbers are compared as exact decimals, so 0.4 is within 0.1 of 0.3. A number that the answer writes
with no point or exponent is whole, and allows no error. Write `7.0` there if 7.0001 should pass.

## Speed
On one core, an output of a million lines (30 MB, three numbers a line) takes about this long:

| The output | Seconds |
|-|-|
| is exact, or differs in case | 0.02 |
| differs in spacing or digits on every line | 0.15, or 1 with over 18 digits a number |
| is shuffled | 0.4 |
| is shuffled, and has numeric errors | 1.6 |

Four cores grade 30 students on 24 exercises (3.6 GB, in order, cached) in 2.3 seconds. Outputs are
streamed, unless line order is ignored: the shuffled ones above take 250 to 450 MB. Shuffled lines
are slowest when each has several numbers and is close enough to hundreds of others, where a million
took 15 seconds.

## What's proved
These are proved of the comparison of two texts in memory, whenever it returns:
- An exact match passes under every policy.
- Nothing else passes under an empty policy.
- An output that passes in order also passes when line order is ignored.

The rest is only tested, including reading files and policies, and feeding the comparison in pieces:
- Generated tests compare verdicts, and the places of mistakes, with a plain token-by-token
  comparison (src/model.tests). They also check that loosening a policy in any way keeps a pass, and
  that a missing or extra token fails.
- Examples check whole numbers of up to 1,500 digits, the hints and the groups.
- Scripts run the built program on million-line outputs, and on links, pipes and a huge file.

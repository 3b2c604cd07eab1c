# Reviews

## 2027-01-08, of 1e04073
I found two bugs, one of speed and one in a hint, and no verdict that breaks the written rules.

### What I tried
- 240,000 generated outputs against a separate exact grader, mostly rounded and in any order. They had
  ties, numbers at and just past each limit, hundreds of digits, odd spellings, non-ASCII case and split
  punctuation. Verdicts, places and the lines named in hints agreed.
- 800 outputs of up to 120,000 lines, as files and pipes, under limits from 1 MB up. Each got its usual
  verdict or the right count.
- About 130 shuffled loads of 200,000 lines, for time, and the given cases.
- Named and stalled pipes, endless input, the program piped into itself, links, files cut short or
  replaced during grading, odd names and dates, 20,000 students, and policies with a BOM or CRLF.

### Bugs
**1. A class of right, shuffled points takes five minutes if an error is allowed.** Make the class with
this, and run `grader class a c`:

```python
import os, random
random.seed(1)
points = [(random.random(), random.random()) for _ in range(200_000)]
os.makedirs("a")
open("a/x.out", "w").writelines("%.3f %.3f\n" % p for p in points)
open("a/x.policy", "w").write("ignore line order\nrounded answer\nabsolute error 0.005\n")
for s in range(30):
    random.shuffle(points)
    os.makedirs(f"c/s{s}")
    open(f"c/s{s}/x.out", "w").writelines("%.6f %.6f\n" % p for p in points)
```

- It should pass all 30 in seconds. The ticket says that the rule works with every other, and that 30
  ordinary outputs of 200,000 lines take "seconds, not minutes, shuffled or not". Without the
  `absolute error` line, the same class passes in 10 s.
- It passed all 30 after **286 s** on four cores.
- One of these outputs takes 1.3 s with no error allowed, 34 s as above, and 41 s with
  `relative error 0.01` instead. The absolute error takes 34 s without `rounded answer` too.
- NOTES.md warns that crowded numbers can take minutes. But README.md blames many columns or mixed
  precisions, and gives 15 s for a million lines with hundreds of fits each. These have two columns, one
  precision and about 20 fits each.

**2. A hint about a long run of blanks cuts off the mistake, and quotes two identical strings.** With no
policy, as for a padded table from a student on Windows:

```sh
mkdir b; printf '%-60s\n' Name > b/x.out
printf '%-60s\r\n' Name | grader check b x
```
```text
FAIL  line 1, token 2: expected "                                        "..., but found "                                        "... (spacing matters)
```

- It should show the `\r`, as it does at a width of 30, or with `ignore line order`. SPEC.md asks for a
  useful hint, and NOTES.md says that a hint shows the bytes around the first difference.
- One space too few (`%-59s\n`) gets the same hint.
- Likewise, with `ignore spacing` and `ignore line order`, a missing or extra line of 50 spaces and `Done`
  is quoted as just 40 spaces. That's only the part that's excused.

### Gaps for the owner to decide
I saw each of these. They follow the rules as written, but could hurt.
- **A whole number that ends a sentence isn't exact.** With `rounded answer`, `The count is 7.4` passes for
  `The count is 7.`. With `relative error 1e-6`, `2432902008176640512.` passes for `2432902008176640000.`.
- **A right value can fail before a full stop.** With `rounded answer` and `split punctuation`,
  `The mean is 2.` fails for `The mean is 2.00.`, and the hint asks for a `.` that the student printed.
  `7.0.` fails for `7.` too.
- **A number that was rounded to a whole one fails right students.** `%.3g` prints 1.998 as `2`, and then
  `1.998` fails under `rounded answer`. This is NOTES.md's open question. README.md's warning about `%g`
  only says that it allows more.
- **Text that looks like a number is rounded like one.** With `rounded answer`, `1234` passes for the hex
  checksum `12e2`, and `4711` for `0e12`. With `split punctuation` too, `2,5` passes for `2,05`.
- **Adding `rounded answer` can turn a pass into UNGRADED.** The answer was `0 1.5` to `199999 1.5` and
  then `0 1.52`, and the output was its lines reversed, with `ignore line order` and `--memory-mb 16`. It
  passes at the default limit.
- **A classmate's old file can be graded.** If bob hard-links ann's output, he's UNGRADED. Once she
  replaces hers, his is its only link, and he passes with a file that she owns.
- **`check` can wait forever.** With just `ignore line order` and `rounded answer`, `yes ''` had no verdict
  when I stopped it after 10 s, though an extra blank line can't pass.
- **A hint can look like no mistake at all:** `expected "café", but found "café"`, for a combining accent.

## 2027-01-08, of c9add33
The code hasn't changed since the review above, so I looked mainly at what hints and groups tell the
teacher. I found three more bugs, all in those, and no wrong pass or FAIL.

### What I tried
- 37,000 short outputs of odd bytes, each under 64 policies, against the plain grader in test/fuzz.py.
  Every verdict agreed, nothing crashed, and adding a rule always kept a pass.
- Classes in which I knew each student's one mistake, to see whether the hints and groups named it.
- Unicode's 2,838 case pairs outside ASCII, in and out of order. Only `ı` and `I` didn't match.
- test/fuzz.py under Valgrind, which has no AVX-512. Its reports were the same, byte for byte.
- About 440 large outputs, right and wrong, for time: curves, grids, ties, wide matrices and long numbers.
- A terminal, partly read or closed standard input, a full disk, names that aren't UTF-8, answers inside
  the class's folder, and 3,000 runaway students with only 64 open files allowed.

### Bugs
**1. If line order is ignored and an error is allowed, a hint blames a line that the student got right,
and students with different mistakes are grouped together.**

```sh
mkdir -p a c/ann c/bob c/cy c/dee
printf 'ignore line order\nabsolute error 0.01\n' > a/x.policy
seq -f %.2f 0 0.01 1 > a/x.out
right() { seq -f %.3f 0 0.01 1; }
right | grep -vx 0.100 > c/ann/x.out
right | grep -vx 0.500 > c/bob/x.out
right | sed 's/0.300/-0.300/' > c/cy/x.out
right | sed '/0.200/p' > c/dee/x.out
grader class a c
```
```text
x: 0 of 4 passed
  ann  FAIL  line 101: "1.00" is missing
  bob  FAIL  line 101: "1.00" is missing
  cy   FAIL  line 101: "1.00" is missing, and "-0.300" is left over [output line 31]
  dee  FAIL  after the last line: "1.000" is left over [output line 102]

  First went wrong
    line 101             3 students  ann, bob, cy
    after the last line  1 student   dee
```

- It should name lines 11, 51 and 31, in three groups, and dee's second `0.200`. SPEC.md asks for the
  first real mistake, and NOTES.md's rule 6 groups students only if they went wrong at the same place.
  All four printed `1.000` just once, which is right. With `%.2f` in `right`, the hints are as they should be.
- NOTES.md lets any of "several close lines" that compete for one partner be named. But `1.00` is 90 times
  the allowed error from ann's `0.10`, and no line fits both.
- Random data does it too. I took 20,000 points in the unit square, with `%.2f` in the answer, `%.6f` in
  the outputs and the same policy. Of 30 students who each left out a different point, seven were grouped
  at `0.28 0.00`. They had left out points such as `0.13 0.85` and `0.65 0.79`.
- It's milder with just `rounded answer`. Among 2,000 numbers up to 10, with `%.1f` in the answer and
  `%.2f` in the output, leaving out a `1.3` gave `"1.5" is missing`.

**2. With `split punctuation`, a hint can cut off the mistake after a number, and quote two identical
strings.** This takes a long run of letters, as in Chinese. The answer says that student 12's mark is
"absent", and the output says that it's 0:

```sh
mkdir b; printf 'split punctuation\nignore line order\n' > b/x.policy
echo '12号学生的期末数学考试总成绩是缺考' > b/x.out
echo '12号学生的期末数学考试总成绩是0' | grader check b x
```
```text
FAIL  line 1: "12号学生的期末数学考试总成"... is missing, and "12号学生的期末数学考试总成"... is left over [output line 1]
```

- It should show `缺考` and `0`, as it does without `split punctuation`. NOTES.md says that a hint shows
  the bytes around the first difference. Unlike bug 2 above, this has no blanks.
- In order, it's hidden too: `expected "12" in "12号学生的期末数学考试总成"..., but found "12号学生的期末数学考试总成"...`.

**3. An extra token on a last line of blanks is placed after that line.** This one is minor. With no policy:

```sh
mkdir d; printf 'x\n ' > d/x.out
printf 'x\n oops' | grader check d x
```
```text
FAIL  after the last line: expected the output to end, but found " oops"
```

- It should be `line 2, token 1`, since the output has no third line. That's what test/fuzz.py's grader
  says, and where the program puts an extra space on that line.

### More inputs for the slow pairing above
Each is one right output of 200,000 lines, with `ignore line order`.
- 42 s: that bug's answer and `absolute error 0.005`, with an output that's the answer's own lines,
  shuffled, and only the first of them printed with `%.4f`.
- 29 s: the grid of points `(i / 100, j / 100)` for `i < 400` and `j < 500`, with `%.2f` in the answer and
  `absolute error 0.01`. The output has the same values, printed by Python's `repr`, with the loops swapped.

### Gaps for the owner to decide
I saw each of these. They follow the rules as written, but could hurt.
- **A policy with the wrong ending is ignored without a word.** With `x.policy.txt`, as Notepad may save
  it, or `x.Policy`, both commands grade strictly and fail right students. A misspelled `maen.policy` stops them.
- **A number inside a longer word gets no allowance, even after a symbol.** With `split punctuation` and
  `rounded answer`, `x≈2.3333` fails for `x≈2.33`, and `₹2.5` for `₹2.50`. So do `1.52±0.2` for `1.5±0.2`,
  `平均分：2.3333` for `平均分：2.33`, and `12.5m2` for `12.50m2`, whose unit has a digit.
- **Many coarse columns are slow even with just `rounded answer`.** One right, shuffled output of 100,000
  lines took 61 s. It had 20 random numbers below 0.1 on a line, with `%.1f` in the answer and `%.2f` in
  the output. README.md warns of such columns.

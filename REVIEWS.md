# Reviews

## 2027-01-08, of 1e04073
I found two bugs, one of speed and one in a hint, and no verdict that breaks the written rules.

### What I tried
- 240,000 generated outputs against a separate exact grader, mostly rounded and in any order. They had
  ties, numbers at and just past each limit, hundreds of digits, odd spellings, non-ASCII case and split
  punctuation. Verdicts, places and the lines named in hints agreed.
- 800 outputs of up to 120,000 lines, as files and pipes, under limits from 1 MB up. Each got its usual
  verdict or the right count.
- About 130 shuffled loads of 200,000 lines, for time, and the given cases.
- Named and stalled pipes, endless input, the program piped into itself, links, files cut short or
  replaced during grading, odd names and dates, 20,000 students, and policies with a BOM or CRLF.

### Bugs
**1. A class of right, shuffled points takes five minutes if an error is allowed.** Make the class with
this, and run `grader class a c`:

```python
import os, random
random.seed(1)
points = [(random.random(), random.random()) for _ in range(200_000)]
os.makedirs("a")
open("a/x.out", "w").writelines("%.3f %.3f\n" % p for p in points)
open("a/x.policy", "w").write("ignore line order\nrounded answer\nabsolute error 0.005\n")
for s in range(30):
    random.shuffle(points)
    os.makedirs(f"c/s{s}")
    open(f"c/s{s}/x.out", "w").writelines("%.6f %.6f\n" % p for p in points)
```

- It should pass all 30 in seconds. The ticket says that the rule works with every other, and that 30
  ordinary outputs of 200,000 lines take "seconds, not minutes, shuffled or not". Without the
  `absolute error` line, the same class passes in 10 s.
- It passed all 30 after **286 s** on four cores.
- One of these outputs takes 1.3 s with no error allowed, 34 s as above, and 41 s with
  `relative error 0.01` instead. The absolute error takes 34 s without `rounded answer` too.
- NOTES.md warns that crowded numbers can take minutes. But README.md blames many columns or mixed
  precisions, and gives 15 s for a million lines with hundreds of fits each. These have two columns, one
  precision and about 20 fits each.

**2. A hint about a long run of blanks cuts off the mistake, and quotes two identical strings.** With no
policy, as for a padded table from a student on Windows:

```sh
mkdir b; printf '%-60s\n' Name > b/x.out
printf '%-60s\r\n' Name | grader check b x
```
```text
FAIL  line 1, token 2: expected "                                        "..., but found "                                        "... (spacing matters)
```

- It should show the `\r`, as it does at a width of 30, or with `ignore line order`. SPEC.md asks for a
  useful hint, and NOTES.md says that a hint shows the bytes around the first difference.
- One space too few (`%-59s\n`) gets the same hint.
- Likewise, with `ignore spacing` and `ignore line order`, a missing or extra line of 50 spaces and `Done`
  is quoted as just 40 spaces. That's only the part that's excused.

### Gaps for the owner to decide
I saw each of these. They follow the rules as written, but could hurt.
- **A whole number that ends a sentence isn't exact.** With `rounded answer`, `The count is 7.4` passes for
  `The count is 7.`. With `relative error 1e-6`, `2432902008176640512.` passes for `2432902008176640000.`.
- **A right value can fail before a full stop.** With `rounded answer` and `split punctuation`,
  `The mean is 2.` fails for `The mean is 2.00.`, and the hint asks for a `.` that the student printed.
  `7.0.` fails for `7.` too.
- **A number that was rounded to a whole one fails right students.** `%.3g` prints 1.998 as `2`, and then
  `1.998` fails under `rounded answer`. This is NOTES.md's open question. README.md's warning about `%g`
  only says that it allows more.
- **Text that looks like a number is rounded like one.** With `rounded answer`, `1234` passes for the hex
  checksum `12e2`, and `4711` for `0e12`. With `split punctuation` too, `2,5` passes for `2,05`.
- **Adding `rounded answer` can turn a pass into UNGRADED.** The answer was `0 1.5` to `199999 1.5` and
  then `0 1.52`, and the output was its lines reversed, with `ignore line order` and `--memory-mb 16`. It
  passes at the default limit.
- **A classmate's old file can be graded.** If bob hard-links ann's output, he's UNGRADED. Once she
  replaces hers, his is its only link, and he passes with a file that she owns.
- **`check` can wait forever.** With just `ignore line order` and `rounded answer`, `yes ''` had no verdict
  when I stopped it after 10 s, though an extra blank line can't pass.
- **A hint can look like no mistake at all:** `expected "café", but found "café"`, for a combining accent.

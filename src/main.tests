// These tests run the real main on a simulated machine.
import server/scenarios { CommandResult, run_command, write_file }
import ./expected_verdicts
import ./report { Grade }
import ./tables

fn with_answers(scene: fn()) {
  scenarios.run(
    main,
    autostart: false,
    files: [
      ("answers/greeting.out", "Hello, world\n"),
      ("answers/greeting.policy", "ignore case\nignore spacing\n"),
      ("answers/squares.out", "1 1\n2 4\n3 9\n"),
    ],
    scene,
  )
}

fn trouble(message: Str) -> CommandResult {
  CommandResult { exit_code: 2, stderr: "grader: {message}\n" }
}

// Checks the output from a pipe, and from a file.
fn expect_verdict(policy: Str, answer: Str, input: Str, verdict: Str) {
  scenarios.run(main, autostart: false, () => {
    write_file("a/x.out", answer)
    write_file("a/x.policy", policy)
    write_file("mine", input)
    wanted = CommandResult { exit_code: u8(verdict != "pass"), stdout: "{verdict}\n" }
    expect run_command("check a x", input: input) == wanted
    expect run_command("check a x mine") == wanted
  })
}

fn too_far(token: Int, expected: Str, found: Str) -> Text {
  "FAIL  line 1, token {token}: expected \"{expected}\", but found \"{found}\" (not close enough)"
}

// The two commands

test "check grades a file or standard input by the exercise's policy" with scenarios {
  with_answers(() => {
    write_file("mine", "HELLO,   WORLD")
    expect run_command("check answers greeting mine") == CommandResult { stdout: "pass\n" }
    expect run_command("check answers squares", input: "1 1\n2 4\n3 6\n") == CommandResult {
      exit_code: 1,
      stdout: "FAIL  line 3, token 2: expected \"9\", but found \"6\"\n",
    }
  })
}

test "check reads standard input only once, even if line order is ignored" with scenarios {
  with_answers(() => {
    write_file("answers/squares.policy", "ignore line order")
    for input in ["1 1\n2 4\n3 9\n", "3 9\n1 1\n2 4\n"] {
      expect run_command("check answers squares", input: input)
        == CommandResult { stdout: "pass\n" }
    }
  })
}

test "check grades as usual within its memory limit" with scenarios {
  with_answers(() => {
    check = "check --memory-mb 8 answers fruit"
    for name in ["answers/fruit.out", "mine"] { write_file(name, "apple 1.5\npear 2.5\n") }
    expect run_command(check, input: "Enter a number: ".repeat(50)) == CommandResult {
      exit_code: 1,
      stdout: "FAIL  line 1, token 1: expected \"apple\", but found \"Enter\"\n",
    }

    write_file("answers/fruit.policy", "ignore line order\nabsolute error 0.01\n")
    expect run_command(check, input: "pear 2.51\napple 1.49\n")
      == CommandResult { stdout: "pass\n" }
    expect run_command("check --memory-mb 1 answers fruit mine")
      == CommandResult { stdout: "pass\n" }
    hint = `line 2: "pear 2.5" is missing, and "apple 1.5" is left over [output line 2]`
    expect run_command(check, input: "apple 1.5\n".repeat(50))
      == CommandResult { exit_code: 1, stdout: "FAIL  {hint}\n" }

    refused = run_command("check --memory-mb 0 answers fruit mine")
    expect refused.exit_code == 2 and refused.stdout == "" and refused.stderr.contains("memory-mb")
  })
}

test "class gives each student a verdict, and groups the failures" with scenarios {
  with_answers(() => {
    write_file("class/ann/greeting.out", "hello,  world")
    write_file("class/ann/squares.out", "1 1\n2 4\n3 9\n")
    expect run_command("class answers class").exit_code == 0

    write_file("class/bob/squares.out", "1 1\n2 4\n3 6\n")
    write_file("class/cy/greeting.out", "Hello, world\nBye\n")
    write_file("class/cy/squares.out", "1 1\n2 4\n3 8\n")
    write_file("class/roster.txt", "")
    write_file("class/.git/config", "")
    stdout = """
      greeting: 1 of 3 passed
        ann  pass
        bob  MISSING
        cy   FAIL     after the last line: expected the output to end, but found "Bye"

        First went wrong
          after the last line  1 student  cy

      squares: 1 of 3 passed
        ann  pass
        bob  FAIL  line 3, token 2: expected "9", but found "6"
        cy   FAIL  line 3, token 2: expected "9", but found "8"

        First went wrong
          line 3, token 2  2 students  bob, cy

      Exercises passed
        ann  2 of 2
        bob  0 of 2
        cy   0 of 2

      """
    expect run_command("class answers class") == CommandResult { exit_code: 1, stdout }
  })
}

test "class skips what isn't a student, and spells out control codes" with scenarios {
  scenarios.run(main, autostart: false, () => {
    write_file("a/hi.out", "Hello\n")
    write_file("a/hi.policy", "ignore case  # any capitals\n")
    write_file("a/sum.out", "42\n")
    write_file("c/ann/hi.out", "HELLO\n")
    write_file("c/ann/sum.out", "42\n")
    write_file("c/bob/sum.out", "\u{1b}[2J42\n")
    write_file("c/cal/hi.out", "hello\nBye\n")
    write_file("c/cal/sum.out", "\u{feff}42\n")
    write_file("c/.old/hi.out", "Hello\n")
    write_file("c/roster.txt", "ann bob cal\n")
    stdout = """
      hi: 1 of 3 passed
        ann  pass
        bob  MISSING
        cal  FAIL     after the last line: expected the output to end, but found "Bye"

        First went wrong
          after the last line  1 student  cal

      sum: 1 of 3 passed
        ann  pass
        bob  FAIL  line 1, token 1: expected "42", but found "\\u001b[2J42"
        cal  FAIL  line 1, token 1: expected "42", but found "\\ufeff42"

        First went wrong
          line 1, token 1  2 students  bob, cal

      Exercises passed
        ann  2 of 2
        bob  0 of 2
        cal  0 of 2

      """
    expect run_command("class a c") == CommandResult { exit_code: 1, stdout }
  })
}

// Repeating a table gives it several batches, and gives each of its lines rivals.
test "whole reports are the same as with no shortcuts" (seed: u32, is_long: Bool) with scenarios {
  scenarios.run(main, autostart: false, () => {
    var stdout = "", passes = Map<Text, Int>()
    for index, name in ["first", "second", "third"] {
      short = tables.any_table(3 * Int(seed) + index)
      copies = if is_long { min(20_000 / (short.output.size + 1), 100) } else { 0 }
      table = tables.Table { ..short, answer: short.answer.repeat(copies + 1) }
      write_file("answers/{name}.out", table.answer)
      write_file("answers/{name}.policy", table.rules)
      var grades = List<Grade>()
      for (student, output) in [
        ("exact", short.answer.repeat(copies + 1)),
        ("late", short.answer.repeat(copies) + short.output),
        ("short", short.output.repeat(copies)),
        ("varied", short.output.repeat(copies + 1)),
      ] {
        write_file("class/{student}/{name}.out", output)
        grade = Grade { student, verdict: expected_verdicts.usual(table, output) }
        passes.get_or_insert(student, 0) += Int(grade.verdict is :passed)
        expect run_command("check answers {name}", input: output) == match grade.verdict {
          :failed(mistake) => CommandResult { exit_code: 1, stdout: "FAIL  {mistake.message()}\n" }
          else => CommandResult { stdout: "pass\n" }
        }

        grades.push(grade)
      }

      stdout += report.exercise_section(name, grades)
    }

    expect run_command("class answers class") == CommandResult {
      exit_code: if passes.all((_, count) => count == 3) { 0 } else { 1 },
      stdout: stdout + report.totals_section(passes, 3),
    }
  })
}

// Mistakes in the setup

test "check gives no verdict without its files, or with a bad policy" with scenarios {
  with_answers(() => {
    expect run_command("check answers cubes")
      == trouble("answers/cubes.out: no such file or folder")
    expect run_command("check answers squares mine") == trouble("mine: no such file or folder")
    write_file("answers/squares.policy", "ignore everything")
    refused = run_command("check answers squares")
    expect refused.exit_code == 2 and refused.stdout == ""
    expect refused.stderr.starts_with("grader: squares.policy, line 1: expected 'ignore spacing'")
  })
}

test "class grades nobody if it's set up wrongly" with scenarios {
  with_answers(() => {
    write_file("class/ann/greeting.out", "")
    expect run_command("class class answers") == trouble("the folder of answers has no .out files")
    expect run_command("class answers answers") == trouble("answers has no students' folders")
    write_file("answers/squares.policy", "ignore case\nignore case")
    expect run_command("class answers class")
      == trouble("squares.policy, line 2: this rule was given on an earlier line")
    write_file("answers/square.policy", "ignore case")
    expect run_command("class answers class") == trouble("square.policy has no square.out")
  })
}

test "the exercises before an unreadable answer are still reported" with scenarios {
  with_answers(() => {
    write_file("class/ann/greeting.out", "hello, world")
    write_file("answers/maze.out/file", "")
    expect run_command("class answers class") == CommandResult {
      ..trouble("answers/maze.out: it's a folder"),
      stdout: "greeting: 1 of 1 passed\n  ann  pass\n\n",
    }
  })
}

test "a bad rule's line is counted with the comments and blank lines before it" with scenarios {
  with_answers(() => {
    write_file("answers/squares.policy", "# Week 3\n\nabsolute error 1%\n")
    refused = run_command("check answers squares answers/squares.out")
    expect refused.exit_code == 2 and refused.stdout == ""
    expect refused.stderr.starts_with("grader: squares.policy, line 3: ")
  })
}

test "check stops at a misnamed policy, unless the exercise has its own" with scenarios {
  with_answers(() => {
    write_file("answers/mean.out", "Yes\n")
    write_file("answers/maen.policy", "ignore case\n")
    expect run_command("check answers mean", input: "yes\n")
      == trouble("maen.policy has no maen.out")
    write_file("answers/mean.policy", "ignore case\n")
    expect run_command("check answers mean", input: "yes\n") == CommandResult { stdout: "pass\n" }
  })
}

test "a policy with the wrong ending stops class, and check for that exercise" with scenarios {
  scenarios.run(main, autostart: false, () => {
    file = each("x.policy.txt", "x.Policy")
    for name in ["a/w.out", "c/ann/w.out"] { write_file(name, "1\n") }
    write_file("a/x.out", "Yes\n")
    write_file("c/ann/x.out", "yes\n")
    write_file("a/{file}", "ignore case\n")
    for command in ["class a c", "check a x"] {
      expect run_command(command, input: "yes\n") == trouble("{file} has to be named x.policy")
    }

    expect run_command("check a w", input: "1\n") == CommandResult { stdout: "pass\n" }
    write_file("a/x.policy", "ignore case\n")
    write_file("a/{file}", "an old draft\n")
    expect run_command("check a x", input: "yes\n") == CommandResult { stdout: "pass\n" }
    expect run_command("class a c").exit_code == 0
  })
}

test "an exercise with no policy is checked just if class would grade it" with scenarios {
  with_answers(() => {
    write_file("class/ann/squares.out", "1 1\n2 4\n3 9\n")
    write_file(
      "answers/{each("a", "Squares", "squares.out", "squares ", ".squares", "")}.policy",
      "",
    )
    write_file("answers/{each("a.out", "a.out.bak", "z.policy", "notes")}", "")
    class = run_command("class answers class")
    expect run_command("check answers squares class/ann/squares.out")
      == if class.exit_code == 2 { class } else { CommandResult { stdout: "pass\n" } }
  })
}

test "other policies don't stop check if they have answers, or it has even an empty one"
    with scenarios {
  with_answers(() => {
    write_file("answers/greeting.policy", "ignore everything")
    if each(false, true) {
      for name in ["squares", "old"] { write_file("answers/{name}.policy", "") }
    }

    expect run_command("check answers squares answers/squares.out")
      == CommandResult { stdout: "pass\n" }
  })
}

// The policies' rules

test "a rule excuses only its own kind of difference" with scenarios {
  (policy, answer, input, hint) = each(
    (
      "ignore case\n",
      "École Straße\n",
      "éCOLE STRASSE\n",
      `line 1, token 2: expected "Straße", but found "STRASSE"`,
    ),
    (
      "ignore spacing\n",
      "n 2\nmean 0.5\n",
      "n  2\r\n\r\nmean 0.50\r\n",
      `line 2, token 2: expected "0.5", but found "0.50" (right value, wrong format) [output line 3]`,
    ),
    (
      "ignore line order\n",
      "a\nb\n",
      "b\na",
      `after the last line: expected a line break (spacing matters)`,
    ),
    (
      "ignore line order\nabsolute error 0.1\n",
      "a 7. 1.5\nb 8. 2.5\n",
      "b 8 2.51\na 7.01 1.5\n",
      `line 1: "a 7. 1.5" is missing, and "a 7.01 1.5" is left over [output line 2]`,
    ),
  )

  expect_verdict(policy, answer, input, "FAIL  {hint}")
}

test "check grades by split tokens, if the policy says so" with scenarios {
  loose = "split punctuation\nignore spacing\nabsolute error 0.01\n"
  (policy, answer, input, verdict) = each(
    (
      loose,
      "5-3=2\n1->2->3\nx=-1.50e-3, t=21.5°C, d=12.50cm.\n£3.20 (4.0%)\nDone...\n",
      "5 - 3 = 2\n1 -> 2 -> 3\nx = -0.0015, t = 21.51 °C, d = 12.5 cm .\n£ 3.2 ( 4 % )\nDone ...\n",
      "pass",
    ),
    (loose, "5 - 3 = 2\n", "5 -3=2\n", `FAIL  line 1, token 2: expected "-", but found "-3"`),
    (
      "split punctuation\nabsolute error 0.01\n",
      "(1.50, 2.25) n=3\n",
      "(1.5, 2.251) n = 3\n",
      `FAIL  line 1, token 7: expected no space, but found 1 space (spacing matters)`,
    ),
    (
      "split punctuation\nrelative error 1e-6\n",
      "fact(25)=15511210043330985984000000;\n",
      "fact(25)=15511210043330986055303168;\n",
      `FAIL  line 1, token 6: expected "15511210043330985984000000" in "fact(25)=15511210043330985984000000;", but found "15511210043330986055303168" (whole numbers have to be exact)`,
    ),
    (
      "split punctuation\nignore spacing\nabsolute error 0.01\nignore line order\n",
      "(1.50, 2.25)\n(1.52, 2.25)\n(3.00, -4.00)\n",
      "(3,-4.004)\n(1.51,2.25)\n(1.49,2.25)\n",
      "pass",
    ),
    (
      loose,
      "version=1.20.3\n",
      "version = 1.21.3\n",
      `FAIL  line 1, token 3: expected "1.20.3" in "version=1.20.3", but found "1.21.3"`,
    ),
    (
      "ignore spacing\nabsolute error 0.01\n",
      "n=3, mean=2.333, sd=1.528\n",
      "n=3, mean=2.3333, sd=1.528\n",
      `FAIL  line 1, token 2: expected "mean=2.333,", but found "mean=2.3333,"`,
    ),
  )

  expect_verdict(policy, answer, input, verdict)
}

test "class grades and groups by split tokens" with scenarios {
  scenarios.run(main, autostart: false, () => {
    write_file("a/stats.out", "Sorted: [1, 2, 4]\nn=3, mean=2.333, sd=1.528\nThe area is 78.54.\n")
    write_file(
      "a/stats.policy",
      "split punctuation\nignore spacing\nabsolute error 0.01\nignore case\n",
    )
    write_file(
      "c/ann/stats.out",
      "sorted : [1,2,4]\n"
        + "N = 3, mean = 2.3333333333333335, sd = 1.5275\n"
        + "The area is 78.53981633974483.\n",
    )
    write_file("c/bob/stats.out", "Sorted: [1, 2, 4]\nn=3, mean=2, sd=1.528\nThe area is 78.54.\n")
    write_file(
      "c/cy/stats.out",
      "Sorted:[1,2,4]\nn = 3 , mean = 3.5 , sd = 1.528\nThe area is 78.54.\n",
    )
    write_file("c/dee/stats.out", "Sorted: [1,2,4\nn=3, mean=2.333, sd=1.528\nThe area is 78.54.\n")
    write_file(
      "c/eve/stats.out",
      "Sorted: [1, 2, 4]\nn=3, mean=2.3333, sd=1.528\nThe area is 31.42.\n",
    )
    stdout = """
      stats: 1 of 5 passed
        ann  pass
        bob  FAIL  line 2, token 7: expected "2.333" in "mean=2.333,", but found "2" (not close enough)
        cy   FAIL  line 2, token 7: expected "2.333" in "mean=2.333,", but found "3.5" (not close enough)
        dee  FAIL  line 1, token 9: expected "]" in "4]", but the line ends
        eve  FAIL  line 3, token 4: expected "78.54" in "78.54.", but found "31.42" (not close enough)

        First went wrong
          line 2, token 7  2 students  bob, cy
          line 1, token 9  1 student   dee
          line 3, token 4  1 student   eve

      Exercises passed
        ann  1 of 1
        bob  0 of 1
        cy   0 of 1
        dee  0 of 1
        eve  0 of 1

      """
    expect run_command("class a c") == CommandResult { exit_code: 1, stdout }
  })
}

test "check allows for a rounded answer, along with the other rules" with scenarios {
  (rules, answer, input, verdict) = each(
    (
      "",
      "2.5 2.50\n",
      "2.54 2.50500000000000000001\n",
      too_far(2, "2.50", "2.50500000000000000001"),
    ),
    ("", "2.50 2.50 -0.10 0.00 2.50\n", "2.495 2.505 -0.105 -4e-3 2.5\n", "pass"),
    ("", "1.5e3 6.02E-5 1.5e3\n", "1549 0.000060249 1551\n", too_far(3, "1.5e3", "1551")),
    ("absolute error 0.01\n", "1.5 0.125 1.5\n", "1.54 0.134 1.555\n", too_far(3, "1.5", "1.555")),
    (
      "ignore spacing\nignore line order\nsplit punctuation\n",
      "x=1.5,\nx=1.52,\n",
      "x = 1.521,\nx = 1.46,\n",
      "pass",
    ),
    (
      "",
      "7 7e0 7\n",
      "7.0 7.4 7.4\n",
      `FAIL  line 1, token 3: expected "7", but found "7.4" (whole numbers have to be exact)`,
    ),
  )

  expect_verdict("rounded answer\n{rules}", answer, input, verdict)
}

test "class grades each number of a rounded answer by its own last digit" with scenarios {
  scenarios.run(main, autostart: false, () => {
    write_file("a/x.out", "Mean 2.33\nRate 0.0125\nTotal 1050.5\n")
    write_file("a/x.policy", "rounded answer\n")
    write_file("c/ann/x.out", "Mean 2.3333333\nRate 0.01254\nTotal 1050.46\n")
    write_file("c/bob/x.out", "Mean 2.33\nRate 0.0150\nTotal 1050.5\n")
    write_file("c/cal/x.out", "Mean 2.333\nRate 0.013\nTotal 1050.460\n")
    write_file("c/dee/x.out", "Mean 2.33\nRate 0.0126\nTotal 1051.5\n")
    stdout = """
      x: 1 of 4 passed
        ann  pass
        bob  FAIL  line 2, token 2: expected "0.0125", but found "0.0150" (not close enough)
        cal  FAIL  line 2, token 2: expected "0.0125", but found "0.013" (not close enough)
        dee  FAIL  line 2, token 2: expected "0.0125", but found "0.0126" (not close enough)

        First went wrong
          line 2, token 2  3 students  bob, cal, dee

      Exercises passed
        ann  1 of 1
        bob  0 of 1
        cal  0 of 1
        dee  0 of 1

      """
    expect run_command("class a c") == CommandResult { exit_code: 1, stdout }

    write_file("a/x.policy", "rounded answer\nrounded answer\n")
    expect run_command(each("class a c", "check a x"), input: "2.5\n")
      == trouble("x.policy, line 2: this rule was given on an earlier line")
  })
}

test "a wrong whole number fails, even before a full stop" with scenarios {
  (policy, answer, input, verdict) = each(
    (
      "split punctuation\nignore spacing\nrounded answer\n",
      "The count is 7.\n",
      "The count is 7.4\n",
      `FAIL  line 1, token 4: expected "7.", but found "7.4" (whole numbers have to be exact)`,
    ),
    (
      "relative error 1e-6\n",
      "20! is 2432902008176640000.\n",
      "20! is 2432902008176640512.\n",
      `FAIL  line 1, token 3: expected "2432902008176640000.", but found "2432902008176640512." (whole numbers have to be exact)`,
    ),
    ("rounded answer\n", "7. 7e0 7.e0 2.00\n", "7.0 7.4 6.5 2.\n", "pass"),
    (
      "split punctuation\nignore spacing\nrounded answer\n",
      "2.00.\n",
      "2.\n",
      `FAIL  line 1, token 2: expected "." in "2.00.", but the line ends`,
    ),
  )

  expect_verdict(policy, answer, input, verdict)
}

// Hints

test "a hint shows a mistake that comes after many blanks" with scenarios {
  (name, done, shown) = ("Name".pad_end(60), "Done".pad_start(54), " ".repeat(20))
  any_order = "ignore spacing\nignore line order\n"
  (policy, answer, input, hint) = each(
    (
      "",
      "{name}\n",
      "{name}\r\n",
      "line 1, token 2: expected ...\"{shown}\\n\", but found ...\"{shown}\\r\\n\" (spacing matters)",
    ),
    (
      "",
      "{name}\n",
      "{name[..59]}\n",
      "line 1, token 2: expected ...\"{shown} \\n\", but found ...\"{shown}\\n\" (spacing matters)",
    ),
    (any_order, "a\n{done}\n", "a\n", "line 2: ...\"{shown}Done\" is missing"),
    (
      any_order,
      "a\n",
      "a\n{done}\n",
      "after the last line: ...\"{shown}Done\" is left over [output line 2]",
    ),
  )

  expect_verdict(policy, answer, input, "FAIL  {hint}")
}

test "a hint quotes a long run or number at the first character that differs" with scenarios {
  ones = "1".repeat(49)
  (policy, answer, input, hint) = each(
    (
      "split punctuation\n",
      "12号学生的期末数学考试总成绩是0\n",
      "12号学生的期末数学考试总成绩是缺考\n",
      `expected ..."学考试总成绩是0", but found "12" in ..."学考试总成绩是缺考"`,
    ),
    (
      "absolute error 0.1\n",
      "{ones}2\n",
      "+{ones}3\n",
      "expected \"{ones[..40]}\"..., but found \"+{ones[..39]}\"... (whole numbers have to be exact)",
    ),
  )

  expect_verdict(policy, answer, input, "FAIL  line 1, token 1: {hint}")
}

test "check names the point that no other rounds to" with scenarios {
  expect_verdict(
    "ignore line order\nabsolute error 0.01\n",
    "0.10 0.50\n0.11 0.50\n0.12 0.51\n0.13 0.51\n",
    "0.1262 0.5071\n0.1171 0.5064\n0.1083 0.5012\n",
    `FAIL  line 1: "0.10 0.50" is missing`,
  )
}

test "class names each student's own mistake among close lines" with scenarios {
  scenarios.run(main, autostart: false, () => {
    right = List.filled_by(101, row => "{row / 100}.{(row % 100).zero_pad(2)}0\n").join("")
    write_file("a/x.out", right.replace("0\n", "\n"))
    write_file("a/x.policy", "ignore line order\nabsolute error 0.01\n")
    write_file("c/ann/x.out", right.replace("0.100\n", ""))
    write_file("c/bob/x.out", right.replace("0.500\n", ""))
    write_file("c/cal/x.out", right.replace("0.300", "-0.300"))
    write_file("c/dee/x.out", right.replace("0.200\n", "0.200\n0.200\n"))
    stdout = """
      x: 0 of 4 passed
        ann  FAIL  line 11: "0.10" is missing
        bob  FAIL  line 51: "0.50" is missing
        cal  FAIL  line 31: "0.30" is missing, and "-0.300" is left over [output line 31]
        dee  FAIL  after the last line: "0.200" is left over [output line 22]

        First went wrong
          line 11              1 student  ann
          line 31              1 student  cal
          line 51              1 student  bob
          after the last line  1 student  dee

      Exercises passed
        ann  0 of 1
        bob  0 of 1
        cal  0 of 1
        dee  0 of 1

      """
    expect run_command("class a c") == CommandResult { exit_code: 1, stdout }
  })
}

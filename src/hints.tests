// These tests grade whole texts, so they cover `mistakes`, `excerpts` and `cursors` too.
import ./batches
import ./grading { ChunkSize, strict }
import ./mistakes { Mistake }
import ./model { Rules }
import ./punctuation
import ./samples { Sample, both_orders, policy_of, with_split }

const any_spacing = Policy { ignores_spacing: true }
const split = Policy { splits_punctuation: true }

fn grade(expected: [u8], output: [u8], policy: Policy, chunk_size: ChunkSize = 1000) -> Mistake? {
  // `grading.grade` claims this too, but that's only tried on the calls of its own module's tests.
  tested claim batches.reads_gave(output)

  grading.grade(expected, output, policy, chunk_size)
}

fn hint(expected: Str, output: Str, policy: Policy = strict) -> Text {
  grade(expected, output, policy)?.message() else "pass"
}

type Hundredths = Int where 1 <= it <= 9
type Nudge = Int where -4 <= it <= 4

table Excused     | written: Str | printed: Str {
  nothing         | "same"       | "same"
  case            | "yes"        | "YES"
  accents         | "élève"      | "ÉLÈVE"
  wider_letter    | "k"          | "\u{212a}"
  narrower_letter | "\u{212a}"   | "k"
  spacing         | " "          | " \t                                           "
  error           | " 1.5 "      | " 1.50000001 "
}

table Stretch | text: Str {
  spaces      | " "
  form_feeds  | "\u{c}"
  letters     | "x"
  chinese     | "号"
  digits      | "1"
  stops       | "."
  marks       | ","
}

// Each stretch is just one character, or else is too long to quote.
fn stretched(stretches: [(Stretch, Bool)]) -> Text {
  stretches.map(((stretch, is_long)) => stretch.text.repeat(if is_long { 45 } else { 1 })).join("")
}

// No stretch has any of these.
table Slip | text: Str | shown: Str {
  letter   | "Q"       | "Q"
  other    | "Z"       | "Z"
  digit    | "7"       | "7"
  tab      | "\t"      | `\t`
  carriage | "\r"      | `\r`
}

fn is_quoted(slip: Slip, message: Str) -> Bool {
  parts = message.split('"').list()
  List.filled_by(parts.size / 2, at => parts[2 * at + 1]).any(part => part.contains(slip.shown))
}

// What a hint says

test "a hint says what was expected and what was found" {
  expect hint("a\nb c\n", "a\nb d\n") == `line 2, token 2: expected "c", but found "d"`
  expect hint("a b\n", "a\n") == `line 1, token 2: expected "b", but the line ends`
  expect hint("a\nb\n", "a\n") == `line 2, token 1: expected "b", but the output ends`
  expect hint("a\n", "a b\n") == `line 1, token 2: expected the line to end, but found "b"`
  expect hint("a\n", "a\nb c\n")
    == `after the last line: expected the output to end, but found "b c"`
  expect hint("Yes", "YES")
    == `line 1, token 1: expected "Yes", but found "YES" (letter case matters)`
}

test "a hint spells out wrong spacing" {
  (output, message) = each(
    ("a  b\n", `token 2: expected 1 space, but found 2 spaces`),
    ("\ta b\n", `token 1: expected no space, but found "\t"`),
    ("a b\r\n", `token 3: expected "\n", but found "\r\n"`),
    ("a b", `token 3: expected "\n", but found the end of the output`),
  )

  expect hint("a b\n", output) == "line 1, {message} (spacing matters)"
}

test "a hint says what's wrong with a number" {
  (expected, output, policy, diagnosis) = each(
    ("0.5", "0.50", "", "right value, wrong format"),
    ("0.5", "0.7", "absolute error 0.1", "not close enough"),
    ("5", "5.01", "absolute error 0.1", "whole numbers have to be exact"),
  )

  expect hint(expected, output, Policy.parse(policy))
    == "line 1, token 1: expected \"{expected}\", but found \"{output}\" ({diagnosis})"
}

test "a hint passes over excused differences, and gives the student's own line" {
  expect hint("a b\nc\n", "a   b\n\n\nd\n", any_spacing)
    == `line 2, token 1: expected "c", but found "d" [output line 4]`
}

test "a hint doesn't depend on how the output arrives" (sample: Sample, rules: Rules) {
  (expected, output) = sample.texts()
  expect grade(expected, output, policy_of(rules), 1) == grade(expected, output, policy_of(rules))
}

// Which place and lines it names

test "an extra blank line is at the same place as any other extra line" {
  expect grade("a\n", "a\n" + each("b\n", "\n", "\nb\n", " "), strict)?.place == :past_end
}

test "a place is never a line that the answer doesn't have" (sample: Sample, rules: Rules) {
  (expected, varied) = sample.texts()
  last_line = expected.lines().size
  for policy in both_orders(rules) {
    for output in [varied, expected + varied] {
      if grade(expected, output, policy)?.place is some(:token(line, _) | :line(line)) {
        expect 1 <= line <= last_line
      }
    }
  }
}

test "a hint names the lines that have no partner, if their order is ignored" {
  (output, message) = each(
    ("b\n", `line 1: "a" is missing`),
    ("c\na\n", `line 2: "b" is missing, and "c" is left over [output line 1]`),
    ("b\nc\na\n", `after the last line: "c" is left over [output line 2]`),
    ("b\na", `after the last line: expected a line break (spacing matters)`),
  )

  expect hint("a\nb\n", output, Policy { ignores_line_order: true }) == message
}

// Lines are often identical, and within the error of many others. Each rounds to just one of them.
test "the one line that an output lacks or repeats is named, or else its last copy" (
  first: (Hundredths, Hundredths, Nudge),
  others: List<(Hundredths, Hundredths, Nudge)>,
  has_two_columns: Bool,
  seed: u8,
) {
  rows = [first] + others.first_items(15)
  wanted = rows.map(((x, y, _)) => if has_two_columns { "0.0{x} 0.0{y}\n" } else { "0.0{x}\n" })
  printed = rows.map(((x, y, nudge)) => {
    if nudge == 0 {
      return if has_two_columns { "0.0{x} 0.0{y}\n" } else { "0.0{x}\n" }
    }

    (left, right) = ((10 * x + nudge).zero_pad(3), (10 * y - nudge).zero_pad(3))
    if has_two_columns { "0.{left} 0.{right}\n" } else { "0.{left}\n" }
  })

  rules = each("absolute error 0.01", "relative error 0.5", "rounded answer\nabsolute error 0.03")
  (policy, expected) = (Policy.parse("ignore line order\n{rules}"), wanted.join(""))
  for at, line in printed {
    lacking = samples.shuffled((printed[..at] + printed[at + 1..]).join(""), seed)
    last_copy = wanted.find_last_where(other => other == wanted[at]) else panic("it's there")
    expect grade(expected, lacking, policy)?.place == :line(last_copy + 1)

    // Another line that rounds to the same one could be the spare instead.
    rivals = List.filled_by(rows.size, row => row).filter(row => wanted[row] == wanted[at])
    if rivals.any(row => printed[row] != line) { continue }
    repeating = samples.shuffled(printed.join("") + line, seed)
    spare =
      repeating.lines().find_last_where(other => other == line.trim()) else panic("it's there")
    expect hint(expected, repeating, policy)
      == "after the last line: \"{line.trim()}\" is left over [output line {spare + 1}]"
  }
}

// Which part of a long text it quotes

test "a hint shows the part of a long token that's wrong" {
  shown = "x".repeat(20)
  expect hint("x".repeat(500) + "a", "x".repeat(500) + "b")
    == "line 1, token 1: expected ...\"{shown}a\", but found ...\"{shown}b\""
}

test "a hint shows the wrong part of a long line, and not an excused one" {
  policy = Policy { ignores_case: true, ignores_line_order: true }
  start = "the average score of the student alice this year is"
  expect hint("{start} 2.5\n", "{start.upper_ascii()} 9.9\n", policy)
    == `line 1: ..." alice this year is 2.5" is missing, and ..." ALICE THIS YEAR IS 9.9" is left over`
      + " [output line 1]"
}

test "a hint shows the mistake, whatever is excused around it" (
  before: List<Excused>,
  after: List<Excused>,
) {
  policy = Policy.parse(
    "ignore case\nignore spacing\nabsolute error 0.1\n" + each("", "ignore line order")
  )
  expected = [before, after].map(parts => parts.map(part => part.written).join("")).join("right")
  output = [before, after].map(parts => parts.map(part => part.printed).join("")).join("wrong")
  message = hint(expected, output, policy)
  expect message.contains("right") and message.contains("wrong")
}

test "a hint's quotes show the one difference, however long the text around it is" (
  before: List<(Stretch, Bool)>,
  after: List<(Stretch, Bool)>,
  rules: Rules,
) {
  (start, end) = (stretched(before.first_items(4)), stretched(after.first_items(2)))
  for policy in both_orders(rules) {
    for wanted in Slip.all {
      for found in Slip.all {
        message = hint("{start}{wanted.text}{end}\n", "{start}{found.text}{end}\n", policy)
        if message == "pass" { continue }
        expect is_quoted(wanted, message) or is_quoted(found, message)
      }
    }
  }
}

test "a hint quotes a missing or extra line from where it stops being excused" (
  indent: u8,
  after: List<(Stretch, Bool)>,
  rules: Rules,
) {
  blanks = " ".repeat(indent)
  line = "{blanks}Q{stretched(after)}\n"
  for policy in both_orders(Rules { ..rules, ignores_spacing: true }) {
    expect is_quoted(:letter, hint("a\n{line}", "a\n", policy))
    expect is_quoted(:letter, hint("a\n", "a\n{line}", policy))
  }

  // Here the answer has the blanks too.
  expect is_quoted(:letter, hint("a\n{blanks}", "a\n{line}", policy_of(rules)))
}

// With punctuation split

test "split tokens are numbered, and the gaps between them are described as written" {
  (output, message) = each(
    ("a =1, 2m\n", `token 2: expected no space, but found 1 space`),
    ("a=1,2m\n", `token 5: expected 1 space, but found no space`),
    ("a=1, 2\tm\n", `token 6: expected no space, but found "\t"`),
    ("  a=1, 2m\n", `token 1: expected no space, but found 2 spaces`),
    ("a=1, 2m \n", `token 7: expected "\n", but found " \n"`),
    ("a=1, 2m", `token 7: expected "\n", but found the end of the output`),
  )

  expect hint("a=1, 2m\n", output, split) == "line 1, {message} (spacing matters)"
}

test "a hint adds the run that the expected token was cut from" {
  (output, message) = each(
    ("g(1) y\n", `token 1: expected "f" in "f(1)", but found "g"`),
    ("f(1\n", `token 4: expected ")" in "f(1)", but the line ends`),
    ("f(", `token 3: expected "1" in "f(1)", but the output ends`),
    ("", `token 1: expected "f" in "f(1)", but the output ends`),
    ("f(1) x=\n", `token 5: expected "y", but found "x"`),
    ("f(1) y 2M", `token 7: expected "m" in "2m", but found "M" (letter case matters)`),
    ("f(1) y 2m;a", `token 8: expected the line to end, but found ";"`),
  )

  policy = Policy { ..split, ignores_spacing: each(false, true) }
  expect hint("f(1) y 2m", output, policy) == "line 1, {message}"
}

test "a long run is shortened around the mistake, and shown safely" {
  (long, shown) = ("1,".repeat(100), "1,".repeat(9))
  expect hint("{long}555,{long}", "{long}556,{long}", split)
    == "line 1, token 201: expected \"555\" in ...\"{shown}555,{shown}\"..., but found \"556\""
  expect hint("\u{1b}[2J", "\u{1b}[3J", split)
    == `line 1, token 3: expected "2" in "\u001b[2J", but found "3"`
}

test "a late difference is shown, though it changes where its run is cut" {
  start = "12号学生的期末数学考试总成绩是"
  (absent, zero) = (`..."学考试总成绩是缺考"`, `..."学考试总成绩是0"`)
  expect hint("{start}缺考", "{start}0", split)
    == "line 1, token 1: expected \"12\" in {absent}, but found {zero}"
  expect hint("{start}0", "{start}缺考", split)
    == "line 1, token 1: expected {zero}, but found \"12\" in {absent}"
  expect hint("{start}缺考", "{start}0", Policy { ..split, ignores_line_order: true })
    == "line 1: {absent} is missing, and {zero} is left over [output line 1]"
}

test "split lines are quoted as written" {
  any_order = Policy { ..split, ignores_line_order: true }
  expect hint("a\n", "a\n f(x), 2m.\n", split)
    == `after the last line: expected the output to end, but found " f(x), 2m."`
  expect hint("a=1\n", "", any_order) == `line 1: "a=1" is missing`
  expect hint("a=1\n", "a=1\nb= 2\n", any_order)
    == `after the last line: "b= 2" is left over [output line 2]`
  long = "1,".repeat(30)
  for output in ["{long}3,{long}", "{long} 2,{long}", "{long}2"] {
    expect hint("{long}2,{long}", output, any_order)
      == hint("{long}2,{long}", output, Policy { ignores_line_order: true })
  }
}

test "splitting changes no hint where there's nothing to cut" (sample: Sample, rules: Rules) {
  (answer, printed) = sample.texts()
  (expected, output) = (punctuation.spaced(answer), punctuation.spaced(printed))
  for policy in both_orders(with_split(rules)) {
    expect grade(expected, output, policy)
      == grade(expected, output, Policy { ..policy, splits_punctuation: false })
  }
}

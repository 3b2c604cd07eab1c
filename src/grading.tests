import ./model { Rules }
import ./samples { Phrase, Sample, Scrap, policy_of }
import ./tables
import ./untuned { full_comparison }

const strict = Policy {}
const any_spacing = Policy { ignores_spacing: true }

type ChunkSize = Int where 1 <= it <= 1000

fn grade(expected: [u8], output: [u8], policy: Policy, chunk_size: ChunkSize = 1000) -> Mistake? {
  // The claims of `first_mistake` would say nothing if real reads couldn't meet their condition.
  tested claim batches.reads_gave(output)

  first_mistake(Answer(expected, policy, chunk_size), (at, edit into) => {
    batches.read_from(output, at, edit into.first_items(chunk_size))
  })
}

fn passes(expected: [u8], output: [u8], policy: Policy) -> Bool {
  grade(expected, output, policy) is none
}

fn hint(expected: Str, output: Str, policy: Policy = strict) -> Text {
  grade(expected, output, policy)?.message() else "pass"
}

fn verdict(expected: Str, output: Str, policy: Policy, chunk_size: ChunkSize) -> model.Verdict {
  match grade(expected, output, policy, chunk_size)?.place {
    none => :passes
    some(:token(line, token)) => :wrong_at(line, token)
    some(:past_end) => :goes_on
    some(:line(_)) => panic("a whole line is only named if line order is ignored")
  }
}

test "a hint says what was expected and what was found" {
  expect hint("a\nb c\n", "a\nb d\n") == `line 2, token 2: expected "c", but found "d"`
  expect hint("a b\n", "a\n") == `line 1, token 2: expected "b", but the line ends`
  expect hint("a\nb\n", "a\n") == `line 2, token 1: expected "b", but the output ends`
  expect hint("a\n", "a b\n") == `line 1, token 2: expected the line to end, but found "b"`
  expect hint("a\n", "a\nb c\n")
    == `after the last line: expected the output to end, but found "b c"`
  expect hint("Yes", "YES")
    == `line 1, token 1: expected "Yes", but found "YES" (letter case matters)`
}

test "an extra blank line is at the same place as any other extra line" {
  expect grade("a\n", "a\n" + each("b\n", "\n", "\nb\n", " "), strict)?.place == :past_end
}

test "a hint spells out wrong spacing" {
  (output, message) = each(
    ("a  b\n", `token 2: expected 1 space, but found 2 spaces`),
    ("\ta b\n", `token 1: expected no space, but found "\t"`),
    ("a b\r\n", `token 3: expected "\n", but found "\r\n"`),
    ("a b", `token 3: expected "\n", but found the end of the output`),
  )

  expect hint("a b\n", output) == "line 1, {message} (spacing matters)"
}

test "a hint passes over excused differences, and gives the student's own line" {
  expect hint("a b\nc\n", "a   b\n\n\nd\n", any_spacing)
    == `line 2, token 1: expected "c", but found "d" [output line 4]`
}

test "a hint shows the part of a long token that's wrong" {
  shown = "x".repeat(20)
  expect hint("x".repeat(500) + "a", "x".repeat(500) + "b")
    == "line 1, token 1: expected ...\"{shown}a\", but found ...\"{shown}b\""
}

test "a hint shows the wrong part of a long line, and not an excused one" {
  policy = Policy { ignores_case: true, ignores_line_order: true }
  start = "the average score of the student alice this year is"
  expect hint("{start} 2.5\n", "{start.upper_ascii()} 9.9\n", policy)
    == `line 1: ..." alice this year is 2.5" is missing, and ..." ALICE THIS YEAR IS 9.9" is left over`
      + " [output line 1]"
}

table Excused     | written: Str | printed: Str {
  nothing         | "same"       | "same"
  case            | "yes"        | "YES"
  accents         | "élève"      | "ÉLÈVE"
  wider_letter    | "k"          | "\u{212a}"
  narrower_letter | "\u{212a}"   | "k"
  spacing         | " "          | " \t                                           "
  error           | " 1.5 "      | " 1.50000001 "
}

test "a hint shows the mistake, whatever is excused around it" (
  before: List<Excused>,
  after: List<Excused>,
) {
  policy = Policy.parse(
    "ignore case\nignore spacing\nabsolute error 0.1\n" + each("", "ignore line order")
  )
  expected = [before, after].map(parts => parts.map(part => part.written).join("")).join("right")
  output = [before, after].map(parts => parts.map(part => part.printed).join("")).join("wrong")
  message = hint(expected, output, policy)
  expect message.contains("right") and message.contains("wrong")
}

table Stretch | text: Str {
  spaces      | " "
  form_feeds  | "\u{c}"
  letters     | "x"
  chinese     | "号"
  digits      | "1"
  stops       | "."
  marks       | ","
}

// Each stretch is just one character, or else is too long to quote.
fn stretched(stretches: [(Stretch, Bool)]) -> Text {
  stretches.map(((stretch, is_long)) => stretch.text.repeat(if is_long { 45 } else { 1 })).join("")
}

// No stretch has any of these.
table Slip | text: Str | shown: Str {
  letter   | "Q"       | "Q"
  other    | "Z"       | "Z"
  digit    | "7"       | "7"
  tab      | "\t"      | `\t`
  carriage | "\r"      | `\r`
}

fn is_quoted(slip: Slip, message: Str) -> Bool {
  parts = message.split('"').list()
  List.filled_by(parts.size / 2, at => parts[2 * at + 1]).any(part => part.contains(slip.shown))
}

test "a hint's quotes show the one difference, however long the text around it is" (
  before: List<(Stretch, Bool)>,
  after: List<(Stretch, Bool)>,
  rules: Rules,
) {
  (start, end) = (stretched(before.first_items(4)), stretched(after.first_items(2)))
  for policy in both_orders(rules) {
    for wanted in Slip.all {
      for found in Slip.all {
        message = hint("{start}{wanted.text}{end}\n", "{start}{found.text}{end}\n", policy)
        if message == "pass" { continue }
        expect is_quoted(wanted, message) or is_quoted(found, message)
      }
    }
  }
}

test "a hint quotes a missing or extra line from where it stops being excused" (
  indent: u8,
  after: List<(Stretch, Bool)>,
  rules: Rules,
) {
  blanks = " ".repeat(indent)
  line = "{blanks}Q{stretched(after)}\n"
  for policy in both_orders(Rules { ..rules, ignores_spacing: true }) {
    expect is_quoted(:letter, hint("a\n{line}", "a\n", policy))
    expect is_quoted(:letter, hint("a\n", "a\n{line}", policy))
  }

  // Here the answer has the blanks too.
  expect is_quoted(:letter, hint("a\n{blanks}", "a\n{line}", policy_of(rules)))
}

test "an endless output is only read as far as its first mistake" {
  mistake = first_mistake(
    Answer(copy "y\ny\n".bytes, strict),
    (_, edit into) => batches.read_from("y\n", 0, edit into),
  )
  expect mistake?.place == :past_end
}

test "a hint says what's wrong with a number" {
  (expected, output, policy, diagnosis) = each(
    ("0.5", "0.50", "", "right value, wrong format"),
    ("0.5", "0.7", "absolute error 0.1", "not close enough"),
    ("5", "5.01", "absolute error 0.1", "whole numbers have to be exact"),
  )

  expect hint(expected, output, Policy.parse(policy))
    == "line 1, token 1: expected \"{expected}\", but found \"{output}\" ({diagnosis})"
}

test "a hint names the lines that have no partner, if their order is ignored" {
  (output, message) = each(
    ("b\n", `line 1: "a" is missing`),
    ("c\na\n", `line 2: "b" is missing, and "c" is left over [output line 1]`),
    ("b\nc\na\n", `after the last line: "c" is left over [output line 2]`),
    ("b\na", `after the last line: expected a line break (spacing matters)`),
  )

  expect hint("a\nb\n", output, Policy { ignores_line_order: true }) == message
}

// Returns the policy as it is, and with line order ignored as well.
fn both_orders(rules: Rules) -> [Policy; 2] {
  [policy_of(rules), Policy { ..policy_of(rules), ignores_line_order: true }]
}

test "an exact match always passes" (bytes: List<u8>, rules: Rules, chunk_size: ChunkSize) {
  for policy in both_orders(rules) { expect grade(bytes, bytes, policy, chunk_size) is none }
}

test "only an exact match passes a strict policy" (sample: Sample) {
  (expected, output) = sample.texts()
  expect passes(expected, output, strict) == (expected == output)
}

test "loosening a policy never turns a pass into a failure" (
  sample: Sample,
  rules: Rules,
  more: Rules,
  seed: u8,
) {
  (expected, ordered) = sample.texts()
  loose = both_orders(samples.loosened(rules, more))
  for output in [samples.shuffled(ordered, seed), ordered] {
    for index, tight in both_orders(rules) {
      if passes(expected, output, tight) {
        expect loose[index..].all(policy => passes(expected, output, policy))
      }
    }
  }
}

test "a missing or extra token always fails" (
  before: List<Phrase>,
  after: List<Phrase>,
  rules: Rules,
) {
  start = before.map(phrase => phrase.usual).join("")
  end = after.map(phrase => phrase.usual).join("")
  for token in [" a ", " 0.0 ", "\n 1.0\n"] {
    for policy in both_orders(rules) {
      expect not passes("{start} {end}", "{start}{token}{end}", policy)
      expect not passes("{start}{token}{end}", "{start} {end}", policy)
    }
  }
}

test "the first mistake is where the model finds it" (
  sample: Sample,
  rules: Rules,
  chunk_size: ChunkSize,
) {
  (expected, output) = sample.texts()
  expect verdict(expected, output, policy_of(rules), chunk_size)
    == model.in_order(expected, output, rules)
}

test "every pair of short texts is graded as the model grades it" {
  rules = Rules { ignores_spacing: each(false, true), ignores_case: false, errors: none }
  policy = policy_of(rules)
  texts = samples.all_texts(["a", " ", "\n"], 3)
  for expected in texts {
    for output in texts {
      plain = model.in_order(expected, output, rules)
      expect verdict(expected, output, policy, 1) == plain
      expect verdict(expected, output, policy, 1000) == plain
    }
  }
}

test "a place is never a line that the answer doesn't have" (sample: Sample, rules: Rules) {
  (expected, varied) = sample.texts()
  last_line = expected.lines().size
  for policy in both_orders(rules) {
    for output in [varied, expected + varied] {
      if grade(expected, output, policy)?.place is some(:token(line, _) | :line(line)) {
        expect 1 <= line <= last_line
      }
    }
  }
}

test "a hint doesn't depend on how the output arrives" (sample: Sample, rules: Rules) {
  (expected, output) = sample.texts()
  expect grade(expected, output, policy_of(rules), 1) == grade(expected, output, policy_of(rules))
}

test "shortcuts change no verdict or hint on a table" (seed: u32, chunk_size: ChunkSize) {
  for round in 0..10 {
    tables.Table { answer, output, policy, .. } = tables.any_table(10 * Int(seed) + round)
    expect grade(answer, output, policy, chunk_size) == full_comparison(answer, output, policy)
  }
}

test "shortcuts change no verdict or hint on a ragged text" (
  sample: Sample,
  rules: Rules,
  chunk_size: ChunkSize,
  seed: u8,
) {
  (expected, ordered) = sample.texts()
  for policy in both_orders(rules) {
    output = if policy.ignores_line_order { samples.shuffled(ordered, seed) } else { ordered }
    expect grade(expected, output, policy, chunk_size) == full_comparison(expected, output, policy)
  }
}

fn look_up(expected: Str, output: Str, policy: Policy) -> Mistake? {
  answer = Answer(expected.bytes, policy)
  some(:index(index)) = answer.shortcut else fail GaveUp {}
  look_up_lines(answer, index, (at, edit into) => batches.read_from(output, at, edit into))
}

// There are enough lines here to fill some buckets, and to take several batches.
test "the index grades thousands of shuffled lines by itself" {
  policy = Policy { ignores_spacing: true, ignores_line_order: true }
  expected = List.filled_by(5000, row => "row {row % 4900}\n").join("")
  (part, by) = each(("", ""), ("row 7\n", ""), ("row 700\n", "row 7\n"), ("row 700\n", "row\n"))
  changed = if part.is_empty() { expected } else { expected.replace(part, by) }
  output = samples.shuffled(changed, 1).replace("\n", " \n\n")
  expect look_up(expected, output, policy) == full_comparison(expected, output, policy)
}

test "the index allows errors by itself, and blames the same rival as the full comparison" (
  seed: u8,
  victim: u8,
) {
  policy = Policy.parse("ignore line order\n" + each("absolute error 1e-3", "relative error 1e-5"))
  rows = List.filled_by(256, row => "w{row % 2} {row % 3} {100 + row}.{row * 37 % 90 + 10}")
  expected = rows.join("\n") + "\n"
  close = rows.join("09\n") + "\n"
  for extra in ["", "{rows[victim]}\n", "{rows[victim]}09\n", "{rows[victim]}02\n", "w0 1 2.5\n"] {
    output = samples.shuffled(close + extra, seed)
    expect look_up(expected, output, policy) == full_comparison(expected, output, policy)
  }
}

test "a line that's too long to outline is still graded" {
  long = "x ".repeat(batches.max_outlined_size)
  policy = Policy { ignores_spacing: true, ignores_line_order: each(false, true) }
  expected = each("a\nb\nc\n{long}\n", "a\nb\nc\n")
  output = each("a \nb \nc \n{long}", "c\n{long}\nb\na\n")
  expect grade(expected, output, policy) == full_comparison(expected, output, policy)
}

// Some of these lines straddle two cells of the grid, and those that are alike overflow a bucket.
test "the index finds lines whose errors are nearly at the limit" {
  policy = Policy.parse("ignore line order\nabsolute error 0.01")
  (alike, last, ending) = (each(1, 30), each("-3.50", "-3.495"), each("4901", "5099"))
  expected =
    List.filled_by(600, row => "g{row / alike} {row / alike}.50 {row}.50 {last}\n").join("")
  output = samples.shuffled(expected.replace(".50", ".{ending}"), 1)
  expect look_up(expected, output, policy) is none
}

test "what the index can't decide is left to the full comparison" {
  policy = Policy.parse("ignore line order\nabsolute error 0.1")
  crowded = List.filled_by(40, row => "1.0 {row}.0 1.0\n").join("")
  sparse = List.filled_by(20, row => "{row}.0\n").join("")
  (expected, output) = each(
    (crowded, samples.shuffled(crowded, 1)),
    (sparse, sparse + sparse),
    ("1.0\n1.1\n", "1.05\n1.2\n"),
    ("1.0e300\na\n", "a\n10.0e299\n"),
  )

  expect look_up(expected, output, policy) fails GaveUp {}
  expect grade(expected, output, policy) == full_comparison(expected, output, policy)
}

const split = Policy { splits_punctuation: true }

fn with_split(rules: Rules) -> Rules { Rules { ..rules, splits_punctuation: true } }

test "split tokens are numbered, and the gaps between them are described as written" {
  (output, message) = each(
    ("a =1, 2m\n", `token 2: expected no space, but found 1 space`),
    ("a=1,2m\n", `token 5: expected 1 space, but found no space`),
    ("a=1, 2\tm\n", `token 6: expected no space, but found "\t"`),
    ("  a=1, 2m\n", `token 1: expected no space, but found 2 spaces`),
    ("a=1, 2m \n", `token 7: expected "\n", but found " \n"`),
    ("a=1, 2m", `token 7: expected "\n", but found the end of the output`),
  )

  expect hint("a=1, 2m\n", output, split) == "line 1, {message} (spacing matters)"
}

test "a hint adds the run that the expected token was cut from" {
  (output, message) = each(
    ("g(1) y\n", `token 1: expected "f" in "f(1)", but found "g"`),
    ("f(1\n", `token 4: expected ")" in "f(1)", but the line ends`),
    ("f(", `token 3: expected "1" in "f(1)", but the output ends`),
    ("", `token 1: expected "f" in "f(1)", but the output ends`),
    ("f(1) x=\n", `token 5: expected "y", but found "x"`),
    ("f(1) y 2M", `token 7: expected "m" in "2m", but found "M" (letter case matters)`),
    ("f(1) y 2m;a", `token 8: expected the line to end, but found ";"`),
  )

  policy = Policy { ..split, ignores_spacing: each(false, true) }
  expect hint("f(1) y 2m", output, policy) == "line 1, {message}"
}

test "a long run is shortened around the mistake, and shown safely" {
  (long, shown) = ("1,".repeat(100), "1,".repeat(9))
  expect hint("{long}555,{long}", "{long}556,{long}", split)
    == "line 1, token 201: expected \"555\" in ...\"{shown}555,{shown}\"..., but found \"556\""
  expect hint("\u{1b}[2J", "\u{1b}[3J", split)
    == `line 1, token 3: expected "2" in "\u001b[2J", but found "3"`
}

test "a late difference is shown, though it changes where its run is cut" {
  start = "12号学生的期末数学考试总成绩是"
  (absent, zero) = (`..."学考试总成绩是缺考"`, `..."学考试总成绩是0"`)
  expect hint("{start}缺考", "{start}0", split)
    == "line 1, token 1: expected \"12\" in {absent}, but found {zero}"
  expect hint("{start}0", "{start}缺考", split)
    == "line 1, token 1: expected {zero}, but found \"12\" in {absent}"
  expect hint("{start}缺考", "{start}0", Policy { ..split, ignores_line_order: true })
    == "line 1: {absent} is missing, and {zero} is left over [output line 1]"
}

test "split lines are quoted as written" {
  any_order = Policy { ..split, ignores_line_order: true }
  expect hint("a\n", "a\n f(x), 2m.\n", split)
    == `after the last line: expected the output to end, but found " f(x), 2m."`
  expect hint("a=1\n", "", any_order) == `line 1: "a=1" is missing`
  expect hint("a=1\n", "a=1\nb= 2\n", any_order)
    == `after the last line: "b= 2" is left over [output line 2]`
  long = "1,".repeat(30)
  for output in ["{long}3,{long}", "{long} 2,{long}", "{long}2"] {
    expect hint("{long}2,{long}", output, any_order)
      == hint("{long}2,{long}", output, Policy { ignores_line_order: true })
  }
}

test "splitting changes no hint where there's nothing to cut" (sample: Sample, rules: Rules) {
  (answer, printed) = sample.texts()
  (expected, output) = (punctuation.spaced(answer), punctuation.spaced(printed))
  for policy in both_orders(with_split(rules)) {
    expect grade(expected, output, policy)
      == grade(expected, output, Policy { ..policy, splits_punctuation: false })
  }
}

test "the first mistake among split tokens is where the model finds it" (
  before: List<Scrap>,
  after: List<Scrap>,
  rules: Rules,
  chunk_size: ChunkSize,
) {
  // Scraps can make exponents that are too large for the model's arithmetic.
  exact = Rules { ..with_split(rules), is_rounded: false, errors: none }
  (policy, expected) = (policy_of(exact), samples.joined(before + after))
  for slip in Scrap.all {
    output = samples.joined(before + [slip] + after)
    expect verdict(expected, output, policy, chunk_size) == model.in_order(expected, output, exact)
    expect verdict(output, expected, policy, chunk_size) == model.in_order(output, expected, exact)
  }
}

test "spaces around a mark other than a sign never decide a verdict" (
  before: List<Scrap>,
  after: List<Scrap>,
  slip: Scrap?,
  rules: Rules,
  choice: u8,
) {
  marks = model.marks.char_list().filter(mark => mark is not '+' | '-')
  (start, mark, end) =
    (samples.joined(before), marks[Int(choice) % marks.size], samples.joined(after))
  texts = ["{mark}", " {mark}", "{mark}\t", "  {mark} "].map(middle => start + middle + end)
  stray = slip?.text else ""
  for policy in both_orders(Rules { ..with_split(rules), ignores_spacing: true }) {
    is_right = slip is none or passes(texts[0], texts[0] + stray, policy)
    for expected in texts {
      expect texts.all(output => passes(expected, output + stray, policy) == is_right)
    }
  }
}

test "splitting keeps the pass of a text in another case" (scraps: List<Scrap>, rules: Rules) {
  expected = samples.joined(scraps)
  for policy in both_orders(Rules { ..with_split(rules), ignores_case: true }) {
    expect passes(expected, expected.replace("k", "\u{212a}").upper_ascii(), policy)
  }
}

test "a missing or extra mark, or a wrong whole number beside one, always fails" (rules: Rules) {
  for policy in both_orders(with_split(rules)) {
    for mark in model.marks.chars {
      (bare, marked) = ("1.5 x", "1.5{mark} x")
      expect not passes(bare, marked, policy) and not passes(marked, bare, policy)
      expect not passes("n{mark}100000000000000000001m", "n{mark}100000000000000000002m", policy)
    }
  }
}

test "no other token can stand for a mark" {
  policy = Policy.parse(
    "split punctuation\nignore spacing\nignore case\nabsolute error 2\n"
      + each("", "ignore line order")
  )
  for mark in model.marks.chars {
    for other in "{model.marks}.0aé".chars {
      expect passes("a {mark} b", "a {other} b", policy) == (mark == other)
      expect passes("a {other} b", "a {mark} b", policy) == (mark == other)
    }
  }
}

// Each of these allows some of what another does. `ends` are the least and the most that it allows.
table Rounded | text: Str | ends: Str {
  whole       | "2"       | "2.0 02"
  stopped     | "2."      | "2 2.00"
  units       | "2e0"     | "1.5 2.5"
  tenths      | "2.5"     | "2.45 2.55"
  next_tenth  | "2.6"     | "2.55 2.65"
  hundredths  | "2.50"    | "2.495 2.505"
  near_end    | "2.55"    | "2.545 2.555"
  tens        | "0.0e2"   | "-5 5"
}

test "shuffled lines of mixed precision are paired as the model pairs them" (
  rows: List<(Rounded, Rounded, Bool, Bool)>,
  stray: (Rounded, Rounded),
  rules: Rules,
  seed: u8,
) {
  var expected = "2.5 2.50\n", ordered = "{stray.0.text} {stray.1.text}\n"
  for (x, y, is_x_high, is_y_high) in rows.first_items(12) {
    expected += "{x.text} {y.text}\n"
    ordered += "{x.ends.words().list()[Int(is_x_high)]} {y.ends.words().list()[Int(is_y_high)]}\n"
  }

  (output, rounded) = (samples.shuffled(ordered, seed), Rules { ..rules, is_rounded: true })
  policy = both_orders(rounded)[1]
  expect passes(expected, output, policy) == model.passes_in_any_order(expected, output, rounded)
  expect grade(expected, output, policy) == full_comparison(expected, output, policy)
}

test "the index finds a rounded answer's lines at either end, and not beyond" {
  policy = Policy.parse("ignore line order\nrounded answer\n" + each("", "absolute error 1e-4"))
  expected = List.filled_by(600, row => "{row}.5 0.125\n").join("")
  close = expected.replace(".5", each(".45", ".55")).replace(".125", each(".1245", ".1255"))
  expect look_up(expected, samples.shuffled(close, 1), policy) is none
  wrong = expected.replace("300.5 0.125", each("300.55000000000000000001 0.125", "300.5 0.1256"))
  expect look_up(expected, samples.shuffled(wrong, 1), policy)?.place == :line(301)
}

test "a line gives up its exact copy to a more precise one of the same value" {
  policy = Policy.parse("ignore line order\nrounded answer\n" + each("", "absolute error 1e-4"))
  expected = each("2.5\n2.50\n", "2.50\n2.5\n")
  expect passes(expected, each("2.5\n2.54\n", "2.54\n2.5\n"), policy)
  expect not passes(expected, "2.54\n2.54\n", policy)
}

// Every line differs in an excused way, so that outlines and the index get their turn.
test "a wrong whole number never passes, however it ends and whatever is around it" (
  count: i32,
  rules: Rules,
  victim: u8,
  chunk_size: ChunkSize,
) {
  (stop, wrong) = (each("", "."), Int(victim) % 40)
  (gap, mean) =
    (if rules.ignores_spacing { "  " } else { " " }, if rules.errors is none { "" } else { "0" })
  expected = List.filled_by(40, row => "r{row} 1.5 {count}{stop}\n").join("")
  for (ending, is_right) in [(stop, true), (".01", false), (".00000000000000000001", false)] {
    rows = List.filled_by(40, row => {
      "r{row}{gap}1.5{mean} {count}{if row == wrong { ending } else { stop }}\n"
    })

    for policy in both_orders(rules) {
      expect (grade(expected, rows.join(""), policy, chunk_size) is none) == is_right
    }
  }
}

type Hundredths = Int where 1 <= it <= 9
type Nudge = Int where -4 <= it <= 4

// Lines are often identical, and within the error of many others. Each rounds to just one of them.
test "the one line that an output lacks or repeats is named, or else its last copy" (
  first: (Hundredths, Hundredths, Nudge),
  others: List<(Hundredths, Hundredths, Nudge)>,
  has_two_columns: Bool,
  seed: u8,
) {
  rows = [first] + others.first_items(15)
  wanted = rows.map(((x, y, _)) => if has_two_columns { "0.0{x} 0.0{y}\n" } else { "0.0{x}\n" })
  printed = rows.map(((x, y, nudge)) => {
    if nudge == 0 {
      return if has_two_columns { "0.0{x} 0.0{y}\n" } else { "0.0{x}\n" }
    }

    (left, right) = ((10 * x + nudge).zero_pad(3), (10 * y - nudge).zero_pad(3))
    if has_two_columns { "0.{left} 0.{right}\n" } else { "0.{left}\n" }
  })

  rules = each("absolute error 0.01", "relative error 0.5", "rounded answer\nabsolute error 0.03")
  (policy, expected) = (Policy.parse("ignore line order\n{rules}"), wanted.join(""))
  for at, line in printed {
    lacking = samples.shuffled((printed[..at] + printed[at + 1..]).join(""), seed)
    last_copy = wanted.find_last_where(other => other == wanted[at]) else panic("it's there")
    expect grade(expected, lacking, policy)?.place == :line(last_copy + 1)

    // Another line that rounds to the same one could be the spare instead.
    rivals = List.filled_by(rows.size, row => row).filter(row => wanted[row] == wanted[at])
    if rivals.any(row => printed[row] != line) { continue }
    repeating = samples.shuffled(printed.join("") + line, seed)
    spare =
      repeating.lines().find_last_where(other => other == line.trim()) else panic("it's there")
    expect hint(expected, repeating, policy)
      == "after the last line: \"{line.trim()}\" is left over [output line {spare + 1}]"
  }
}

// These tests are about verdicts. Those about hints are in hints.tests.
import ./model { Rules }
import ./samples { Phrase, Sample, Scrap, both_orders, policy_of, with_split }
import ./tables
import ./untuned { full_comparison }

pub const strict = Policy {}

pub type ChunkSize = Int where 1 <= it <= 1000

pub fn grade(
  expected: [u8],
  output: [u8],
  policy: Policy,
  chunk_size: ChunkSize = 1000,
) -> Mistake? {
  // The claims of `first_mistake` would say nothing if real reads couldn't meet their condition.
  tested claim batches.reads_gave(output)

  first_mistake(Answer(expected, policy, chunk_size), (at, edit into) => {
    batches.read_from(output, at, edit into.first_items(chunk_size))
  })
}

fn passes(expected: [u8], output: [u8], policy: Policy) -> Bool {
  grade(expected, output, policy) is none
}

fn verdict(expected: Str, output: Str, policy: Policy, chunk_size: ChunkSize) -> model.Verdict {
  match grade(expected, output, policy, chunk_size)?.place {
    none => :passes
    some(:token(line, token)) => :wrong_at(line, token)
    some(:past_end) => :goes_on
    some(:line(_)) => panic("a whole line is only named if line order is ignored")
  }
}

fn look_up(expected: Str, output: Str, policy: Policy) -> Mistake? {
  answer = Answer(expected.bytes, policy)
  some(:index(index)) = answer.shortcut else fail GaveUp {}
  look_up_lines(answer, index, (at, edit into) => batches.read_from(output, at, edit into))
}

// Each of these allows some of what another does. `ends` are the least and the most that it allows.
table Rounded | text: Str | ends: Str {
  whole       | "2"       | "2.0 02"
  stopped     | "2."      | "2 2.00"
  units       | "2e0"     | "1.5 2.5"
  tenths      | "2.5"     | "2.45 2.55"
  next_tenth  | "2.6"     | "2.55 2.65"
  hundredths  | "2.50"    | "2.495 2.505"
  near_end    | "2.55"    | "2.545 2.555"
  tens        | "0.0e2"   | "-5 5"
}

// The rules that hold under every policy

test "an exact match always passes" (bytes: List<u8>, rules: Rules, chunk_size: ChunkSize) {
  for policy in both_orders(rules) { expect grade(bytes, bytes, policy, chunk_size) is none }
}

test "only an exact match passes a strict policy" (sample: Sample) {
  (expected, output) = sample.texts()
  expect passes(expected, output, strict) == (expected == output)
}

test "loosening a policy never turns a pass into a failure" (
  sample: Sample,
  rules: Rules,
  more: Rules,
  seed: u8,
) {
  (expected, ordered) = sample.texts()
  loose = both_orders(samples.loosened(rules, more))
  for output in [samples.shuffled(ordered, seed), ordered] {
    for index, tight in both_orders(rules) {
      if passes(expected, output, tight) {
        expect loose[index..].all(policy => passes(expected, output, policy))
      }
    }
  }
}

test "a missing or extra token always fails" (
  before: List<Phrase>,
  after: List<Phrase>,
  rules: Rules,
) {
  start = before.map(phrase => phrase.usual).join("")
  end = after.map(phrase => phrase.usual).join("")
  for token in [" a ", " 0.0 ", "\n 1.0\n"] {
    for policy in both_orders(rules) {
      expect not passes("{start} {end}", "{start}{token}{end}", policy)
      expect not passes("{start}{token}{end}", "{start} {end}", policy)
    }
  }
}

// Every line differs in an excused way, so that outlines and the index get their turn.
test "a wrong whole number never passes, however it ends and whatever is around it" (
  count: i32,
  rules: Rules,
  victim: u8,
  chunk_size: ChunkSize,
) {
  (stop, wrong) = (each("", "."), Int(victim) % 40)
  (gap, mean) =
    (if rules.ignores_spacing { "  " } else { " " }, if rules.errors is none { "" } else { "0" })
  expected = List.filled_by(40, row => "r{row} 1.5 {count}{stop}\n").join("")
  for (ending, is_right) in [(stop, true), (".01", false), (".00000000000000000001", false)] {
    rows = List.filled_by(40, row => {
      "r{row}{gap}1.5{mean} {count}{if row == wrong { ending } else { stop }}\n"
    })

    for policy in both_orders(rules) {
      expect (grade(expected, rows.join(""), policy, chunk_size) is none) == is_right
    }
  }
}

test "an endless output is only read as far as its first mistake" {
  mistake = first_mistake(
    Answer(copy "y\ny\n".bytes, strict),
    (_, edit into) => batches.read_from("y\n", 0, edit into),
  )
  expect mistake?.place == :past_end
}

// The rules of `split punctuation`

test "spaces around a mark other than a sign never decide a verdict" (
  before: List<Scrap>,
  after: List<Scrap>,
  slip: Scrap?,
  rules: Rules,
  choice: u8,
) {
  marks = model.marks.char_list().filter(mark => mark is not '+' | '-')
  (start, mark, end) =
    (samples.joined(before), marks[Int(choice) % marks.size], samples.joined(after))
  texts = ["{mark}", " {mark}", "{mark}\t", "  {mark} "].map(middle => start + middle + end)
  stray = slip?.text else ""
  for policy in both_orders(Rules { ..with_split(rules), ignores_spacing: true }) {
    is_right = slip is none or passes(texts[0], texts[0] + stray, policy)
    for expected in texts {
      expect texts.all(output => passes(expected, output + stray, policy) == is_right)
    }
  }
}

test "splitting keeps the pass of a text in another case" (scraps: List<Scrap>, rules: Rules) {
  expected = samples.joined(scraps)
  for policy in both_orders(Rules { ..with_split(rules), ignores_case: true }) {
    expect passes(expected, expected.replace("k", "\u{212a}").upper_ascii(), policy)
  }
}

test "a missing or extra mark, or a wrong whole number beside one, always fails" (rules: Rules) {
  for policy in both_orders(with_split(rules)) {
    for mark in model.marks.chars {
      (bare, marked) = ("1.5 x", "1.5{mark} x")
      expect not passes(bare, marked, policy) and not passes(marked, bare, policy)
      expect not passes("n{mark}100000000000000000001m", "n{mark}100000000000000000002m", policy)
    }
  }
}

test "no other token can stand for a mark" {
  policy = Policy.parse(
    "split punctuation\nignore spacing\nignore case\nabsolute error 2\n"
      + each("", "ignore line order")
  )
  for mark in model.marks.chars {
    for other in "{model.marks}.0aé".chars {
      expect passes("a {mark} b", "a {other} b", policy) == (mark == other)
      expect passes("a {other} b", "a {mark} b", policy) == (mark == other)
    }
  }
}

// Agreement with the model

test "the first mistake is where the model finds it" (
  sample: Sample,
  rules: Rules,
  chunk_size: ChunkSize,
) {
  (expected, output) = sample.texts()
  expect verdict(expected, output, policy_of(rules), chunk_size)
    == model.in_order(expected, output, rules)
}

test "every pair of short texts is graded as the model grades it" {
  rules = Rules { ignores_spacing: each(false, true), ignores_case: false, errors: none }
  policy = policy_of(rules)
  texts = samples.all_texts(["a", " ", "\n"], 3)
  for expected in texts {
    for output in texts {
      plain = model.in_order(expected, output, rules)
      expect verdict(expected, output, policy, 1) == plain
      expect verdict(expected, output, policy, 1000) == plain
    }
  }
}

test "the first mistake among split tokens is where the model finds it" (
  before: List<Scrap>,
  after: List<Scrap>,
  rules: Rules,
  chunk_size: ChunkSize,
) {
  // Scraps can make exponents that are too large for the model's arithmetic.
  exact = Rules { ..with_split(rules), is_rounded: false, errors: none }
  (policy, expected) = (policy_of(exact), samples.joined(before + after))
  for slip in Scrap.all {
    output = samples.joined(before + [slip] + after)
    expect verdict(expected, output, policy, chunk_size) == model.in_order(expected, output, exact)
    expect verdict(output, expected, policy, chunk_size) == model.in_order(output, expected, exact)
  }
}

test "shuffled lines of mixed precision are paired as the model pairs them" (
  rows: List<(Rounded, Rounded, Bool, Bool)>,
  stray: (Rounded, Rounded),
  rules: Rules,
  seed: u8,
) {
  var expected = "2.5 2.50\n", ordered = "{stray.0.text} {stray.1.text}\n"
  for (x, y, is_x_high, is_y_high) in rows.first_items(12) {
    expected += "{x.text} {y.text}\n"
    ordered += "{x.ends.words().list()[Int(is_x_high)]} {y.ends.words().list()[Int(is_y_high)]}\n"
  }

  (output, rounded) = (samples.shuffled(ordered, seed), Rules { ..rules, is_rounded: true })
  policy = both_orders(rounded)[1]
  expect passes(expected, output, policy) == model.passes_in_any_order(expected, output, rounded)
  expect grade(expected, output, policy) == full_comparison(expected, output, policy)
}

test "a line gives up its exact copy to a more precise one of the same value" {
  policy = Policy.parse("ignore line order\nrounded answer\n" + each("", "absolute error 1e-4"))
  expected = each("2.5\n2.50\n", "2.50\n2.5\n")
  expect passes(expected, each("2.5\n2.54\n", "2.54\n2.5\n"), policy)
  expect not passes(expected, "2.54\n2.54\n", policy)
}

// The shortcuts, against the full comparison

test "shortcuts change no verdict or hint on a table" (seed: u32, chunk_size: ChunkSize) {
  for round in 0..10 {
    tables.Table { answer, output, policy, .. } = tables.any_table(10 * Int(seed) + round)
    expect grade(answer, output, policy, chunk_size) == full_comparison(answer, output, policy)
  }
}

test "shortcuts change no verdict or hint on a ragged text" (
  sample: Sample,
  rules: Rules,
  chunk_size: ChunkSize,
  seed: u8,
) {
  (expected, ordered) = sample.texts()
  for policy in both_orders(rules) {
    output = if policy.ignores_line_order { samples.shuffled(ordered, seed) } else { ordered }
    expect grade(expected, output, policy, chunk_size) == full_comparison(expected, output, policy)
  }
}

test "a line that's too long to outline is still graded" {
  long = "x ".repeat(batches.max_outlined_size)
  policy = Policy { ignores_spacing: true, ignores_line_order: each(false, true) }
  expected = each("a\nb\nc\n{long}\n", "a\nb\nc\n")
  output = each("a \nb \nc \n{long}", "c\n{long}\nb\na\n")
  expect grade(expected, output, policy) == full_comparison(expected, output, policy)
}

// There are enough lines here to fill some buckets, and to take several batches.
test "the index grades thousands of shuffled lines by itself" {
  policy = Policy { ignores_spacing: true, ignores_line_order: true }
  expected = List.filled_by(5000, row => "row {row % 4900}\n").join("")
  (part, by) = each(("", ""), ("row 7\n", ""), ("row 700\n", "row 7\n"), ("row 700\n", "row\n"))
  changed = if part.is_empty() { expected } else { expected.replace(part, by) }
  output = samples.shuffled(changed, 1).replace("\n", " \n\n")
  expect look_up(expected, output, policy) == full_comparison(expected, output, policy)
}

test "the index allows errors by itself, and blames the same rival as the full comparison" (
  seed: u8,
  victim: u8,
) {
  policy = Policy.parse("ignore line order\n" + each("absolute error 1e-3", "relative error 1e-5"))
  rows = List.filled_by(256, row => "w{row % 2} {row % 3} {100 + row}.{row * 37 % 90 + 10}")
  expected = rows.join("\n") + "\n"
  close = rows.join("09\n") + "\n"
  for extra in ["", "{rows[victim]}\n", "{rows[victim]}09\n", "{rows[victim]}02\n", "w0 1 2.5\n"] {
    output = samples.shuffled(close + extra, seed)
    expect look_up(expected, output, policy) == full_comparison(expected, output, policy)
  }
}

// Some of these lines straddle two cells of the grid, and those that are alike overflow a bucket.
test "the index finds lines whose errors are nearly at the limit" {
  policy = Policy.parse("ignore line order\nabsolute error 0.01")
  (alike, last, ending) = (each(1, 30), each("-3.50", "-3.495"), each("4901", "5099"))
  expected =
    List.filled_by(600, row => "g{row / alike} {row / alike}.50 {row}.50 {last}\n").join("")
  output = samples.shuffled(expected.replace(".50", ".{ending}"), 1)
  expect look_up(expected, output, policy) is none
}

test "the index finds a rounded answer's lines at either end, and not beyond" {
  policy = Policy.parse("ignore line order\nrounded answer\n" + each("", "absolute error 1e-4"))
  expected = List.filled_by(600, row => "{row}.5 0.125\n").join("")
  close = expected.replace(".5", each(".45", ".55")).replace(".125", each(".1245", ".1255"))
  expect look_up(expected, samples.shuffled(close, 1), policy) is none
  wrong = expected.replace("300.5 0.125", each("300.55000000000000000001 0.125", "300.5 0.1256"))
  expect look_up(expected, samples.shuffled(wrong, 1), policy)?.place == :line(301)
}

test "what the index can't decide is left to the full comparison" {
  policy = Policy.parse("ignore line order\nabsolute error 0.1")
  crowded = List.filled_by(40, row => "1.0 {row}.0 1.0\n").join("")
  sparse = List.filled_by(20, row => "{row}.0\n").join("")
  (expected, output) = each(
    (crowded, samples.shuffled(crowded, 1)),
    (sparse, sparse + sparse),
    ("1.0\n1.1\n", "1.05\n1.2\n"),
    ("1.0e300\na\n", "a\n10.0e299\n"),
  )

  expect look_up(expected, output, policy) fails GaveUp {}
  expect grade(expected, output, policy) == full_comparison(expected, output, policy)
}

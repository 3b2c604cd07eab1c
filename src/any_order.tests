import ./model { Rules }
import ./punctuation { as_compared }
import ./samples { Sample, policy_of }

const strict = Policy {}
const within_a_tenth = Policy.parse("absolute error 0.1")

test "lines may come in any order, but each as often as in the answer" {
  expect first_difference("a\nb\na\n", "b\na\na\n", strict) is none
  expect first_difference("a\nb\na\n", "b\nb\na\n", strict) == :missing_line(3, 2)
  expect first_difference("a\nb\nc\n", "a\nc\n", strict) == :missing_line(2, none)
  expect first_difference("a\nb\n", "b\na\nb\n", strict) == :extra_line(3)
}

test "the tokens of a line keep their order" {
  expect first_difference("a b\n", "b a\n", strict) == :missing_line(1, 1)
}

test "spacing still matters unless it's ignored" {
  expect first_difference("a\nb", "b\na", strict) is none
  expect first_difference("a\nb\n", "b\na", strict) == :last_line_break
  expect first_difference("a\nb\n", "\nb\na", strict) == :extra_line(1)
  expect first_difference("a\nb c\n", "\n b\t c\r\na", Policy { ignores_spacing: true }) is none
}

test "a token that isn't UTF-8 doesn't change how the others are folded" {
  expected = concat(["x\né a", [0xff]])
  output = concat(["É A", [0xff], "\nX"])
  expect first_difference(expected, output, Policy { ignores_case: true }) is none
}

test "a line gives up its exact copy to one that has no other fit" {
  expect first_difference("1.1\n1.0\n", "1.1\n1.2\n", within_a_tenth) is none
  expect first_difference("1.1\n1.0\n", "1.1\n1.3\n", within_a_tenth) == :missing_line(2, 2)
}

test "a line that the student printed exactly isn't called missing" {
  expect first_difference("1.0\n1.1\n1.2\n", "1.2\n9\n1.1\n", within_a_tenth) == :missing_line(1, 2)
}

test "moved lines keep their labels and their whole numbers" {
  expect first_difference("a 1.0\nb 2.0\n", "b 2.1\na 1\n", within_a_tenth) is none
  expect first_difference("a 1.0\nb 2.0\n", "b 1.0\na 2.0\n", within_a_tenth) == :missing_line(1, 1)
  expect first_difference("1\n2.0\n", "2.05\n1.05\n", within_a_tenth) == :missing_line(1, 2)
}

test "moved whole numbers are told apart by their last digit, however long they are" {
  start = each("", "-") + "7".repeat(each(16, 30, 1500))
  expected = "{start}2\n{start}3\n{start}1\n"
  expect first_difference(expected, "{start}3.\n{start}1.\n{start}2.\n", within_a_tenth) is none
  expect first_difference(expected, "{start}4.\n{start}1.\n{start}2.\n", within_a_tenth)
    == :missing_line(2, 1)
}

test "of many copies of a close line, the second is the first extra one" {
  expect first_difference("1.0\n", "1.05\n1.05\n2.05\n" + "1.05\n".repeat(6), within_a_tenth)
    == :extra_line(2)
}

type Tenths = Int where -3 <= it <= 3
type Drift = Int where -1 <= it <= 1

test "crowded rows of numbers are paired as the model pairs them" (
  rows: List<(Tenths, Tenths, Drift, Drift)>,
  stray: (Tenths, Tenths),
  relative: model.ErrorSize,
  seed: u8,
) {
  var expected = "0.0 0.0\n", ordered = "{stray.0}e-1 {stray.1}e-1\n"
  for (x, y, x_drift, y_drift) in rows.first_items(12) {
    expected += "{x}e-1 {y}e-1\n"
    ordered += "{x + x_drift}e-1 {y + y_drift}e-1\n"
  }

  output = samples.shuffled(ordered, seed)
  rules = Rules { ignores_spacing: false, ignores_case: false, errors: (:tenth, relative) }
  expect (first_difference(expected, output, policy_of(rules)) is none)
    == model.passes_in_any_order(expected, output, rules)
}

test "verdicts match the model" (sample: Sample, rules: Rules, seed: u8) {
  (expected, ordered) = sample.texts()
  output = samples.shuffled(ordered, seed)
  policy = policy_of(rules)
  (wanted, found) = (as_compared(expected.bytes, policy), as_compared(output.bytes, policy))
  expect (first_difference(wanted, found, policy) is none)
    == model.passes_in_any_order(expected, output, rules)
}

type Value = Int where 1 <= it <= 3

// Returns the number of the first line that `others` has too few copies of.
fn first_surplus(values: [Value], others: [Value]) -> Int? {
  for index, value in values {
    if values[..index + 1].count(v => v == value) > others.count(v => v == value) {
      return index + 1
    }
  }

  none
}

test "the lines that are named are the first to run out of partners" (
  wanted: List<Value>,
  found: List<Value>,
) {
  difference: Difference? = match (first_surplus(wanted, found), first_surplus(found, wanted)) {
    (some(missing), extra) => :missing_line(missing, extra)
    (none, some(extra)) => :extra_line(extra)
    (none, none) => none
  }

  expected = wanted.map(value => "{value}.0\n").join("")
  exact = found.map(value => "{value}.0\n").join("")
  expect first_difference(expected, exact, strict) == difference
  expect first_difference(expected, exact.replace(".0", ".05"), within_a_tenth) == difference
}

test "an exact copy only changes partners if more lines then round to the answer's" {
  expect first_difference("2.5\n2.50\n2.54\n", "2.541\n2.5\n", within_a_tenth)
    == :missing_line(2, none)
  expect first_difference("2.5\n2.50\n2.6\n", "2.54\n2.5\n", within_a_tenth)
    == :missing_line(3, none)
}

test "a pairing is only confirmed if each line has a matching partner of its own" {
  (partners, is_right) =
    each(([1, 0, 2], true), ([1, 2, 0], true), ([0, 1, 2], false), ([1, 0, 0], false))
  var pairs = Matching(3, 3)
  for line, partner in partners { pairs.pair(partner, line) }
  expect confirms(pairs, "a\nb\na\n", "b\na\na\n", strict) == is_right
  expect not confirms(pairs, "a\nb\na\nc\n", "b\na\na\n", strict)
}

// Each of these rounds to some of the others, and is within a tenth of more.
table Near  | text: Str {
  whole     | "1"
  one       | "1.0"
  finer     | "1.00"
  little    | "1.04"
  inside    | "1.041"
  tie       | "1.05"
  below     | "1.08"
  next      | "1.1"
  next_fine | "1.10"
  above     | "1.13"
  last      | "1.2"
}

// The indexes of the lines that are left once the earliest exact copies are paired.
fn surplus(rows: [List<Str>], others: [List<Str>]) -> List<Int> {
  List.filled_by(rows.size, at => at).filter(at => {
    rows[..at + 1].count(row => row == rows[at]) > others.count(row => row == rows[at])
  })
}

fn most_rounded(wanted: [List<Str>], found: [List<Str>], rules: Rules) -> Int {
  model.most_pairs(wanted.map(row => found.map(other => {
    List
      .filled_by(row.size, at => (row[at], other[at]))
      .all(
        ((left, right)) => model.token_matches(left, right, rules) and model.rounds_to(left, right)
      )
  })))
}

// Leaves out any named line, and its later copies, since one of those would be named instead.
fn pick(rows: [List<Str>], indexes: [Int], named: Int?) -> List<List<Str>> {
  indexes
    .filter(at => not (named is some(first) and at >= first and rows[at] == rows[first]))
    .map(at => copy rows[at])
}

type Columns = Int where 1 <= it <= 2

test "a named line is no exact copy, and as many lines round to the answer's without it" (
  left: List<(Near, Near)>,
  right: List<(Near, Near)>,
  columns: Columns,
  errors: (model.ErrorSize, model.ErrorSize),
  is_rounded: Bool,
) {
  rules = Rules { ignores_spacing: false, ignores_case: false, is_rounded, errors }
  wanted = left.first_items(6).map(((x, y)) => copy [x.text, y.text][..columns])
  found = right.first_items(6).map(((x, y)) => copy [x.text, y.text][..columns])
  [expected, output] = [wanted, found].map(rows => rows.map(row => row.join(" ") + "\n").join(""))
    else panic("there are two texts")
  (missing, extra): (Int?, Int?) = match first_difference(expected, output, policy_of(rules)) {
    some(:missing_line(line, other)) => (line - 1, other.map(number => number - 1))
    some(:extra_line(line)) => (none, line - 1)
    else => return
  }

  (unpaired, spare) = (surplus(wanted, found), surplus(found, wanted))
  expect missing is none or unpaired.any(at => at == missing)
  expect extra is none or spare.any(at => at == extra)
  expect most_rounded(pick(wanted, unpaired, missing), pick(found, spare, extra), rules)
    == most_rounded(pick(wanted, unpaired, none), pick(found, spare, none), rules)

  // Nor could more lines round to the answer's if the exact copies changed partners.
  (all_wanted, all_found) = (surplus(wanted, []), surplus(found, []))
  expect most_rounded(pick(wanted, all_wanted, missing), pick(found, all_found, extra), rules)
    == most_rounded(wanted, found, rules)
}

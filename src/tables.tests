// Generates an answer whose lines are alike, as a program's are, and a student's version of it.
// Values come from short lists, so lines repeat and compete, and errors are often just at a limit.
import random { Rng }
import ./model
import ./policy { Policy }

// Each row has ways to write one token, of which the first two are the answer's.
const words: List<List<Text>> = [
  ["ann", "Ann", "ANN"],
  ["k", "K", "\u{212a}"],
  ["école", "École", "ÉCOLE"],
  ["end.", "End.", "END."],
  ["1.2.x", "1.2.X"],
  ["2nd", "2ND"],
  ["-", "-"],
  ["f(x)=-1.5cm,", "F(x)=-1.5cm,", "F(X)=-1.5CM,"],
  ["a".repeat(150), "A".repeat(150)],
]

const wholes: List<List<Text>> = [
  ["0", "0", "-0", "0.0", "00"],
  ["7", "7", "+7", "007", "7.", "70e-1"],
  ["9.", "9.", "9", "+9.", "9.000", "0.9e1"],
  ["-20", "-20", "-2e1", "-20.000"],
  ["123456789", "123456789", "123456789.0"],
  ["100000000000000000001", "100000000000000000001", "100000000000000000001.0"],
]

const decimals: List<List<Text>> = [
  ["0.000000", "-0.0", "0", "1e-7", "-.0000001", "1.0e-400"],
  ["1.000000", "1.", "1", "0.99999999999999989", "1.0001", "+1.00005"],
  ["1.000150", "1.00015", "1.0001500000000001", "1.0002"],
  ["-123.456789", "-1.23456789e2", "-123.45678900000000000000000001", "-123.456788"],
  ["98765432.500000", "98765432.5", "98765432.500001", "9.87654325E+07"],
  ["2.500000", "2.5", "2.4999999999999996", "2.50000001"],
  ["2.5", "2.50", "2.495", "2.504"],
]

const strays: List<Text> = ["oops", "8", "7.5", "1.00031", ".", "-.", "1.0x", "1.5e300", "1e30", ""]
const gaps: List<Text> = [" ", "  ", "\t", " \r", " ".repeat(140)]
const endings: List<Text> = ["\n", "\r\n", " \n\n", "\n" + " ".repeat(140)]

const errors: List<Text> = [
  "",
  "",
  "absolute error 0",
  "absolute error 1e-4",
  "relative error 1e-6",
  "absolute error 1e-4\nrelative error 1e-9",
  "relative error 2",
  "relative error 1e40",
]

fn pick<T: Copy>(edit rng: Rng, choices: [T]) -> T { choices[rng.below(choices.size)] }

pub data Table { answer: Text, output: Text, rules: Text, policy: Policy }

pub fn Table.tokens_in(self, text: Str) -> Int {
  text.words()
    .list()
    .sum(run => if @policy.splits_punctuation { model.cut_run(run).size } else { 1 })
}

fn any_rules(edit rng: Rng) -> Text {
  var rules = pick(edit rng, errors)
  if rng.below(4) > 0 { rules += "\nignore spacing" }
  if rng.below(2) == 0 { rules += "\nignore case" }
  if rng.below(2) == 0 { rules += "\nignore line order" }
  if rng.below(3) == 0 { rules += "\nsplit punctuation" }
  if rng.below(3) == 0 { rules += "\nrounded answer" }
  rules
}

// A token's spellings, and whether the policy lets a student choose among them.
data Cell { spellings: List<Text>, may_vary: Bool }

fn any_row(edit rng: Rng, columns: Str, policy: Policy) -> List<Cell> {
  columns.bytes.map(column => {
    spellings = match column {
      'w' => pick(edit rng, words)
      'n' => pick(edit rng, wholes)
      else => pick(edit rng, decimals)
    }

    Cell {
      spellings: copy spellings[Int(rng.below(10) == 0)..],
      may_vary: if column == 'w' { policy.ignores_case } else { policy.tolerance is not none },
    }
  })
}

fn student_line(edit rng: Rng, row: [Cell], policy: Policy) -> Text {
  tokens =
    row.map(cell => cell.spellings[if cell.may_vary { rng.below(cell.spellings.size) } else { 0 }])
  if not policy.ignores_spacing { return tokens.join(" ") + "\n" }
  tokens.join(pick(edit rng, gaps)) + pick(edit rng, endings)
}

pub fn any_table(seed: Int) -> Table {
  var rng = random.new(seed)
  rules = any_rules(edit rng)
  policy = Policy.parse(rules)
  layouts = pick(edit rng, ["wndd", "wndd", "d", "dw", "wd|nnd|", "wn|wd"]).split('|').list()
  var rows = List.filled_by(
    1 + rng.below(16),
    _ => any_row(edit rng, layouts[rng.below(layouts.size)], policy),
  )
  ending = pick(edit rng, endings)
  var answer = rows
    .map(
      row => row.map(cell => cell.spellings[0]).join(" ")
        + if policy.ignores_spacing { ending[..] } else { "\n" }
    )
    .join("")

  at = rng.below(rows.size)
  match rng.below(6) {
    0 => rows.remove(at)
    1 | 2 => for _ in 0..=rng.below(3) { rows.insert(at, pick(edit rng, rows)) }
    3 if not rows[at].is_empty() =>
      rows[at][rng.below(rows[at].size)].spellings = [pick(edit rng, strays)]
    else => {}
  }

  if policy.ignores_line_order { rng.shuffle(edit rows) }
  var output = rows.map(row => student_line(edit rng, row, policy)).join("")
  match rng.below(12) {
    0 => output = output.first_bytes(rng.below(output.size + 1))
    1 => answer = answer.trim_suffix("\n")
    2 => (answer, output) = (answer.trim_suffix("\n"), output.trim_suffix("\n"))
    else => {}
  }

  Table { answer, output, rules, policy }
}

// Generates an answer and an output that are alike enough to pass under some policies.
import random
import ./model { ErrorSize, Rules }
import ./policy { Policy }

pub fn policy_of(rules: Rules) -> Policy {
  var text = ""
  if rules.ignores_spacing { text += "ignore spacing\n" }
  if rules.ignores_case { text += "ignore case\n" }
  if rules.splits_punctuation { text += "split punctuation\n" }
  if rules.is_rounded { text += "rounded answer\n" }
  if rules.errors is some((absolute, relative)) {
    text += "absolute error {absolute.text}\nrelative error {relative.text}\n"
  }

  Policy.parse(text)
}

// Returns the policy as it is, and with line order ignored as well.
pub fn both_orders(rules: Rules) -> [Policy; 2] {
  [policy_of(rules), Policy { ..policy_of(rules), ignores_line_order: true }]
}

pub fn with_split(rules: Rules) -> Rules { Rules { ..rules, splits_punctuation: true } }

fn larger(left: ErrorSize, right: ErrorSize) -> ErrorSize {
  if Int(left) > Int(right) { left } else { right }
}

// Returns rules that allow all that either of these does.
pub fn loosened(left: Rules, right: Rules) -> Rules {
  Rules {
    ignores_spacing: left.ignores_spacing or right.ignores_spacing,
    ignores_case: left.ignores_case or right.ignores_case,
    splits_punctuation: left.splits_punctuation or right.splits_punctuation,
    is_rounded: left.is_rounded or right.is_rounded,
    errors: match (left.errors, right.errors) {
      (some(first), some(second)) => (larger(first.0, second.0), larger(first.1, second.1))
      else => left.errors else right.errors
    },
  }
}

pub table Phrase | usual: Str                            | variant: Str {
  space          | " "                                   | "\t "
  line_break     | "\n"                                  | "\r\n"
  blank_line     | "\n\n"                                | "\n"
  last_break     | "\n"                                  | ""
  letter         | "a"                                   | "A"
  accent         | "é "                                  | "É "
  kelvin         | "k\n"                                 | "\u{212a}\n"
  low            | " 1.0\n"                              | " 1.1\n"
  high           | " 1.1\n"                              | " 12E-1\n"
  rounded        | " 1.1\n"                              | " 1.05\n"
  trailing_zero  | " 1.10\n"                             | " 1.1\n"
  whole          | " 1\n"                                | " 01.0\n"
  stopped        | " 1.\n"                               | " 1.05\n"
  negative       | " -5.0 "                              | " -5.5 "
  mark           | ","                                   | " , "
  labeled        | "x=1.0;"                              | "X=1.1;"
  list           | "[1, -2]"                             | "[1,-2.0]"
  unit           | " 2.50°C."                            | " 2.5°c."
  long_whole     | " 100000000000000000001 "             | " 100000000000000000002 "
  long_word      | "abcdefghijklmnopqrstuvwxyzabcdefghi" | "abcdefghijklmnopqrstuvwxyzabcdefghI"
  long_gap       | "                                   " | "                                  "
}

pub type Edit = keep(Phrase) | keep_two(Phrase, Phrase) | vary(Phrase) | vary_back(Phrase)
pub type Slip = drop(Phrase) | add(Phrase)
pub data Sample { start: List<Edit>, slip: Slip?, rest: List<Edit> }

fn Edit.texts(self) -> (Text, Text) {
  match self {
    :keep(phrase) => (phrase.usual, phrase.usual)
    :keep_two(first, second) => (first.usual + second.variant, first.usual + second.variant)
    :vary(phrase) => (phrase.usual, phrase.variant)
    :vary_back(phrase) => (phrase.variant, phrase.usual)
  }
}

// Returns the answer and the output.
pub fn Sample.texts(self) -> (Text, Text) {
  var parts = @start.map(change => change.texts())
  match @slip {
    some(:drop(phrase)) => parts.push((phrase.usual, ""))
    some(:add(phrase)) => parts.push(("", phrase.usual))
    none => {}
  }

  parts.append(@rest.map(change => change.texts()))
  (parts.map(part => part.0).join(""), parts.map(part => part.1).join(""))
}

// Returns every text of up to `size` of the given parts.
pub fn all_texts(parts: [Str], size: Int) -> List<Text> {
  var texts: List<Text> = [""]
  if size > 0 {
    for rest in all_texts(parts, size - 1) {
      for part in parts { texts.push(part + rest) }
    }
  }

  texts
}

// Each of these can change how its neighbors are cut, if punctuation is split.
pub table Scrap | text: Str {
  zero          | "0"
  digit         | "7"
  point         | "."
  plus          | "+"
  minus         | "-"
  exponent      | "e"
  capital       | "E"
  letter        | "k"
  degree        | "°"
  euro          | "€"
  pound         | "£"
  comma         | ","
  space         | " "
  tab           | "\t"
  line_break    | "\n"
}

pub fn joined(scraps: [Scrap]) -> Text { scraps.map(scrap => scrap.text).join("") }

// Shuffles the lines. A text that ends with a line break still does.
pub fn shuffled(text: Str, seed: u8) -> Text {
  var lines = text.trim_suffix("\n").split('\n').list(), rng = random.new(seed)
  rng.shuffle(edit lines)
  lines.join("\n") + if text.ends_with("\n") { "\n" } else { "" }
}

// A token-by-token model that tests hold every verdict to, as proofs do to `plain`. It's slow and
// obvious, and calls none of the grader's code.
import big { Integer }
import unicode

// A policy. `errors` has the absolute and the relative error, as the teacher wrote them.
pub data Rules {
  ignores_spacing: Bool,
  ignores_case: Bool,
  splits_punctuation: Bool = false,
  is_rounded: Bool = false,
  errors: (ErrorSize, ErrorSize)?,
}

pub table ErrorSize | text: Str {
  zero              | "0"
  tenth             | "0.1"
  huge              | "2"
}

fn is_number(token: Str) -> Bool {
  lowered = token.lower_ascii()
  (mantissa, written) = lowered.cut('e')
  exponent = written else "0"
  (whole, after_point) = mantissa.cut('.')
  fraction = after_point else ""
  is_integer(whole + fraction)
    and fraction.bytes.all(byte => byte.is_digit())
    and is_integer(exponent)
    and exponent.size - exponent.bytes.skip(0, ascii_set("+-0")) <= 18
}

fn is_digit_or_point(char: Char?) -> Bool { char is some('0'..='9' | '.') }

fn is_mark(run: [Char], at: Int) -> Bool {
  is_sign = run[at] is '+' | '-'
    and is_digit_or_point(run.get(at + 1))
    and (at == 0
      or is_mark(run, at - 1)
      or (run[at - 1] is 'e' | 'E' and is_digit_or_point(run.get(at - 2))))
  marks.char_list().has(run[at]) and not is_sign
}

pub const marks = "€£!\"#$%&'()*+,-/:;<=>?@[\\]^_`\{|}~"

fn cut_piece(piece: Str) -> List<Text> {
  if piece.is_empty() { return [] }
  if piece.strip_suffix(".") is some(rest) and not is_number(piece) {
    return cut_piece(rest) + ["."]
  }

  for size in 1..piece.size {
    number = piece.first_bytes(size)
    unit = piece.trim_prefix(number)
    if is_number(number) and unit.bytes.all(byte => byte.is_letter() or byte >= 128) {
      return [number, unit]
    }
  }

  [piece]
}

// Cuts a run that has no white space, as `split punctuation` does.
pub fn cut_run(run: Str) -> List<Text> {
  chars = run.char_list()
  var tokens = List<Text>(), piece = ""
  for at, char in chars {
    if is_mark(chars, at) {
      tokens += cut_piece(piece) + ["{char}"]
      piece.clear()
    } else {
      piece.push_char(char)
    }
  }

  tokens + cut_piece(piece)
}

// `gaps` has the white space before each token, and then what's left after the last one.
pub data Line { number: Int, tokens: List<Text>, gaps: List<Text> }

// The tokens of one run have empty gaps between them.
fn Line.with_runs_cut(self) -> Line {
  var line = Line { number: @number, tokens: [], gaps: [] }
  for index, run in @tokens {
    for place, token in cut_run(run) {
      line.gaps.push(if place == 0 { @gaps[index] } else { "" })
      line.tokens.push(token)
    }
  }

  line.gaps.push(@gaps[@tokens.size])
  line
}

fn split_line(number: Int, text: Str, rules: Rules) -> Line {
  var line = Line { number, tokens: [], gaps: [""] }, is_in_token = false
  for char in text.chars {
    if Int(char) is 9..=13 | 32 {
      line.gaps[line.gaps.size - 1].push_char(char)
      is_in_token = false
    } else {
      if not is_in_token {
        line.tokens.push("")
        line.gaps.push("")
      }

      line.tokens[line.tokens.size - 1].push_char(char)
      is_in_token = true
    }
  }

  if rules.splits_punctuation { line.with_runs_cut() } else { line }
}

// Each line keeps its line break. What follows the last line break is a line too, even if empty.
fn split_lines(text: Str, rules: Rules) -> List<Line> {
  parts = text.split('\n').list()
  lines = List.filled_by(parts.size, index => {
    split_line(
      index + 1,
      if index + 1 < parts.size { "{parts[index]}\n" } else { "{parts[index]}" },
      rules,
    )
  })

  lines.filter(line => not (rules.ignores_spacing and line.tokens.is_empty()))
}

// Numbers are counted in units of 10^-places, which is fine enough for every sample.
const places = 80

fn power_of_ten(power: Int) -> Integer { Integer.from_int(10).pow(power) }

fn is_integer(token: Str) -> Bool {
  digits = token.strip_prefix("-") else token.strip_prefix("+") else token
  not digits.is_empty() and digits.bytes.all(byte => byte.is_digit())
}

pub fn value_of(token: Str) -> Integer? {
  lowered = token.lower_ascii()
  (mantissa, exponent) = lowered.cut('e')
  (whole, after_point) = mantissa.cut('.')
  fraction = after_point else ""
  digits = whole + fraction
  if not fraction.bytes.all(byte => byte.is_digit()) { return none }
  if not (is_integer(digits) and is_integer(exponent else "0")) { return none }
  scale = power_of_ten(places - fraction.size + try (exponent else "0").to_int())
  (try Integer.parse_decimal(digits.trim_prefix("+"))).mul(scale)
}

pub fn is_close(expected: Str, found: Str, absolute: Str, relative: Str) -> Bool {
  wanted = value_of(expected) else return false
  error = (value_of(found) else return false).sub(wanted).abs()
  if is_integer(expected.trim_suffix(".")) { return error.is_zero() }
  absolute_limit = value_of(absolute) else panic("a limit is a number")
  relative_limit = value_of(relative) else panic("a limit is a number")
  error.compare(absolute_limit) <= 0
    or error.mul(power_of_ten(places)).compare(relative_limit.mul(wanted.abs())) <= 0
}

pub fn rounds_to(expected: Str, found: Str) -> Bool {
  if not is_number(expected) { return false }

  // Half a unit is written as the answer is, with a 0 for each digit and then a 5.
  lowered = expected.lower_ascii()
  (mantissa, exponent) = lowered.cut('e')
  zeros = "0".repeat(mantissa.cut('.').1?.size else 0)
  is_close(expected, found, "0.{zeros}5e{exponent else "0"}", "0")
}

pub fn token_matches(expected: Str, found: Str, rules: Rules) -> Bool {
  if expected == found or (rules.is_rounded and rounds_to(expected, found)) { return true }
  if rules.errors is some((absolute, relative)) {
    if is_close(expected, found, absolute.text, relative.text) { return true }
  }

  rules.ignores_case and unicode.fold_simple(expected) == unicode.fold_simple(found)
}

// Returns the number of the first token that's wrong, missing, extra or badly spaced.
fn first_bad_token(expected: Line, found: Line, rules: Rules) -> Int? {
  for index, gap in expected.gaps {
    if not rules.ignores_spacing and gap != found.gaps[index] { return index + 1 }
    match (expected.tokens.get(index), found.tokens.get(index)) {
      (none, none) => {}
      (some(wanted), some(token)) if token_matches(wanted, token, rules) => {}
      else => return index + 1
    }
  }

  none
}

pub type Verdict = passes | wrong_at(line: Int, token: Int) | goes_on

pub fn in_order(expected: Str, output: Str, rules: Rules) -> Verdict {
  expected_lines = split_lines(expected, rules)
  output_lines = split_lines(output, rules)
  for index, line in expected_lines {
    found = output_lines.get(index) else return :wrong_at(line.number, 1)
    is_past_tokens = line.tokens.is_empty() and index + 1 == expected_lines.size
    if is_past_tokens and not found.tokens.is_empty() { return :goes_on }
    token = first_bad_token(line, found, rules) else continue
    return if line.gaps == [""] { :goes_on } else { :wrong_at(line.number, token) }
  }

  if output_lines.size > expected_lines.size { :goes_on } else { :passes }
}

// Here a line doesn't keep its line break, since any of them may come last.
fn movable_lines(text: Str, rules: Rules) -> List<Line> {
  if text.is_empty() { return [] }
  lines = text.trim_suffix("\n").split('\n').map(line => split_line(0, line, rules))
  lines.filter(line => not (rules.ignores_spacing and line.tokens.is_empty()))
}

// Gives an expected line one of the lines that fit it, and moves others aside if it has to.
fn assign(line: Int, fits: [List<Bool>], edit owners: [Int?], edit tried: Set<Int>) -> Bool {
  for candidate, is_fit in fits[line] {
    if not (is_fit and tried.add(candidate)) { continue }
    if owners[candidate] is some(owner) and not assign(owner, fits, edit owners, edit tried) {
      continue
    }

    owners[candidate] = line
    return true
  }

  false
}

pub fn passes_in_any_order(expected: Str, output: Str, rules: Rules) -> Bool {
  if not rules.ignores_spacing and expected.ends_with("\n") != output.ends_with("\n") {
    return false
  }

  expected_lines = movable_lines(expected, rules)
  output_lines = movable_lines(output, rules)
  if expected_lines.size != output_lines.size { return false }
  fits = expected_lines.map(
    line => output_lines.map(found => first_bad_token(line, found, rules) is none)
  )
  most_pairs(fits) == fits.size
}

// `fits` has a row for each expected line, and a column for each line of the output.
pub fn most_pairs(fits: [List<Bool>]) -> Int {
  var owners: List<Int?> = List.filled(fits.first()?.size else 0, none), count = 0
  for line in 0..fits.size {
    var tried = Set<Int>()
    count += Int(assign(line, fits, edit owners, edit tried))
  }

  count
}

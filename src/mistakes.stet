// Turns a mismatch into a place in the answer and a hint for the student. It takes the texts as
// they were compared, and quotes them as they were written.
import unicode
import ./any_order { Difference }
import ./in_order { Mismatch }
import ./lines { NumberedLine }
import ./numbers { Number }
import ./policy { Policy }
import ./punctuation
import ./quoting { quote }
import ./scanning
import ./tokens

// A place in the expected answer, which is the same for every student who goes wrong there, however
// their own output is laid out. Lines and tokens are numbered from 1.
pub type Place = token(line: Int, token: Int) | line(Int) | past_end

pub fn Place.label(self) -> Text {
  match self {
    :token(line, token) => "line {line}, token {token}"
    :line(line) => "line {line}"
    :past_end => "after the last line"
  }
}

pub data Mistake { place: Place, hint: Text }

pub fn Mistake.message(self) -> Text { "{@place.label()}: {@hint}" }

fn token_number(text: [u8], at: Size) -> Int {
  var number = 1, end = scanning.line_start(text, at)
  while scanning.blanks_end(text, end) < at {
    end = scanning.token_end(text, scanning.blanks_end(text, end))
    number += 1
  }

  number
}

fn first_token(text: [u8]) -> [u8] {
  start = scanning.blanks_end(text, 0)
  text[start..scanning.token_end(text, start)]
}

fn first_line(text: [u8]) -> [u8] { text[..text.find_or_end('\n')] }

// A focus is always an offset in a text as it was written. This gives the one for `at`.
fn focus_at(text: [u8], at: Size, policy: Policy) -> Size {
  if policy.splits_punctuation { punctuation.unspaced_offset(text, at) } else { at }
}

fn quote_written(line: [u8], policy: Policy, focus: Size) -> Text {
  if policy.splits_punctuation {
    quote(punctuation.unspaced(line), focus)
  } else {
    quote(line, focus)
  }
}

// The blanks that were written at the start of `text`.
fn first_gap(text: [u8], policy: Policy) -> [u8] {
  end = scanning.blanks_end(text, 0)
  text[..end - Int(policy.splits_punctuation and end > 0 and punctuation.is_added(text, end - 1))]
}

// Returns the offset of the first difference in the blanks that two texts start with.
fn gap_focus(expected: [u8], found: [u8], policy: Policy) -> Size {
  scanning.shared_prefix(first_gap(expected, policy), first_gap(found, policy))
}

// Describes the white space at the start of `text`, as far as the end of its line.
fn describe_gap(text: [u8], policy: Policy, focus: Size) -> Text {
  end = first_gap(text, policy).size
  if text.is_empty() {
    "the end of the output"
  } else if text.get(end) == '\n' {
    quote(text[..end + 1], focus)
  } else if end == 0 {
    "no space"
  } else if text[..end].all(byte => byte == ' ') {
    end.with_noun("space", "spaces")
  } else {
    quote(text[..end], focus)
  }
}

// Says what's wrong with a token that's nearly right.
fn diagnose(expected: [u8], found: [u8], policy: Policy) -> Str? {
  if tokens.equal_in_any_case(expected, found) { return "letter case matters" }
  expected_number = try Number.parse(expected)
  if expected_number.equals(try Number.parse(found)) { return "right value, wrong format" }
  if policy.tolerance is none { return none }
  if expected_number.is_whole { "whole numbers have to be exact" } else { "not close enough" }
}

// Returns the offset in each token of the first difference, other than one of case that's ignored.
fn token_focus(expected: [u8], found: [u8], policy: Policy) -> (Size, Size) {
  if policy.ignores_case and expected.utf8() is some(left) and found.utf8() is some(right) {
    // A letter's two cases may have different sizes.
    var left_at: Size = 0, right_at: Size = 0
    for letter in left.chars {
      (other, size) = right.decode_char(right_at) else break
      if unicode.fold_char(letter) != unicode.fold_char(other) { break }
      left_at += letter.utf8_size()
      right_at += size
    }

    return (left_at, right_at)
  }

  shared = if policy.ignores_case {
    scanning.shared_prefix_any_case(expected, found)
  } else {
    scanning.shared_prefix(expected, found)
  }

  (shared, shared)
}

// The token that a spaced text starts with, and what followed it in its run, as that was written.
fn rest_of_run(text: [u8]) -> List<u8> {
  punctuation.unspaced(text[..punctuation.run_around(text, 0).1])
}

// Like `token_focus`, for the tokens that two texts start with. A late difference can change where
// a run is cut, as in `12ab` and `12a0`, so this may be past the end of the shorter token.
fn run_focus(expected: [u8], found: [u8], policy: Policy) -> (Size, Size) {
  (wanted, token) = (first_token(expected), first_token(found))
  focus = token_focus(wanted, token, policy)
  if not policy.splits_punctuation { return focus }
  if focus.0 == wanted.size {
    return max(focus, token_focus(rest_of_run(expected), token, policy))
  }

  if focus.1 == token.size {
    return max(focus, token_focus(wanted, rest_of_run(found), policy))
  }

  focus
}

// Returns the offset in each line of the first difference that the policy doesn't excuse.
fn line_focus(expected: [u8], found: [u8], policy: Policy) -> (Size, Size) {
  Mismatch { expected_at, output_at, .. } = in_order.first_mismatch(expected, found, policy)
    else panic("two lines that match aren't both left without a partner")
  (wanted, rest) = (expected[expected_at..], found[output_at..])
  if not policy.ignores_spacing and first_gap(wanted, policy) != first_gap(rest, policy) {
    shared = gap_focus(wanted, rest, policy)
    return (
      focus_at(expected, expected_at, policy) + shared,
      focus_at(found, output_at, policy) + shared,
    )
  }

  (left, right) =
    (scanning.blanks_end(expected, expected_at), scanning.blanks_end(found, output_at))
  focus = run_focus(expected[left..], found[right..], policy)
  (focus_at(expected, left, policy) + focus.0, focus_at(found, right, policy) + focus.1)
}

// The same, for a line that has no counterpart.
fn lone_line_focus(line: [u8], policy: Policy) -> Size {
  if policy.ignores_spacing { first_gap(line, policy).size } else { 0 }
}

// Quotes the text's next token from `at`, and any longer run that it was cut from.
fn quote_token(text: [u8], at: Size, policy: Policy, focus: Size = 0) -> Text {
  token = first_token(text[at..])
  quoted = quote(token, min(focus, token.size))
  if not policy.splits_punctuation { return quoted }
  start = scanning.blanks_end(text, at)
  (from, to) = punctuation.run_around(text, start)
  if to - from == token.size { return quoted }
  run = text[from..to]
  "{quoted} in {quote_written(run, policy, focus_at(run, start - from, policy) + focus)}"
}

fn wrong_token_hint(mismatch: Mismatch, answer: [u8], output: [u8], policy: Policy) -> Text {
  left = scanning.blanks_end(answer, mismatch.expected_at)
  right = scanning.blanks_end(output, mismatch.output_at)
  (expected, found) = (first_token(answer[left..]), first_token(output[right..]))
  (expected_at, found_at) = run_focus(answer[left..], output[right..], policy)

  // The student's token is enough, unless the expected one's quote may have moved on past it.
  printed = if found_at > found.size and expected.size > quoting.max_quoted_bytes {
    quote_token(output, right, policy, found_at)
  } else {
    quote(found, min(found_at, found.size))
  }

  hint = "expected {quote_token(answer, left, policy, expected_at)}, but found {printed}"
  if diagnose(expected, found, policy) is some(diagnosis) { "{hint} ({diagnosis})" } else { hint }
}

// `output` may be just a batch. `line` and `output_line` are the numbers of the mismatch's lines.
pub fn explain(
  mismatch: Mismatch,
  expected: [u8],
  output: [u8],
  line: Int,
  output_line: Int,
  policy: Policy,
) -> Mistake {
  at = mismatch.expected_at
  wanted = expected[at..]
  found = output[mismatch.output_at..]
  shared = gap_focus(wanted, found, policy)
  hint = match mismatch.kind {
    :wrong_token => wrong_token_hint(mismatch, expected, output, policy)
    :missing_token => "expected {quote_token(expected, at, policy)}, but the line ends"
    :ended_early => "expected {quote_token(expected, at, policy)}, but the output ends"
    :extra_token => "expected the line to end, but found {quote(first_token(found))}"
    :extra_line =>
      "expected the output to end, but found {quote_written(first_line(found), policy, shared)}"
    :spacing => "expected {describe_gap(wanted, policy, shared)}, "
      + "but found {describe_gap(found, policy, shared)} (spacing matters)"
  }

  is_past_end = wanted.is_empty() and expected.last() is none | some('\n')
  place: Place = if mismatch.kind == :extra_line or is_past_end {
    :past_end
  } else {
    :token(line, token_number(expected, at))
  }

  Mistake {
    place,
    hint: if output_line == line { hint } else { "{hint} [output line {output_line}]" },
  }
}

fn numbered_line(text: [u8], number: Int) -> NumberedLine {
  line = text.split('\n').get(number - 1) else panic("a difference names a line that's in the text")
  NumberedLine { text: line, number }
}

pub fn explain_missing_line(
  missing: NumberedLine,
  extra: NumberedLine?,
  policy: Policy,
) -> Mistake {
  place: Place = :line(missing.number)
  found = extra else {
    quoted = quote_written(missing.text, policy, lone_line_focus(missing.text, policy))
    return Mistake { place, hint: "{quoted} is missing" }
  }

  (missing_at, found_at) = line_focus(missing.text, found.text, policy)
  hint = "{quote_written(missing.text, policy, missing_at)} is missing, and {left_over(found, policy, found_at)}"
  Mistake { place, hint }
}

pub fn explain_extra_line(extra: NumberedLine, policy: Policy) -> Mistake {
  Mistake { place: :past_end, hint: left_over(extra, policy, lone_line_focus(extra.text, policy)) }
}

fn left_over(extra: NumberedLine, policy: Policy, focus: Size) -> Text {
  "{quote_written(extra.text, policy, focus)} is left over [output line {extra.number}]"
}

pub fn explain_last_line_break(expected: [u8]) -> Mistake {
  wanted = if expected.ends_with("\n") { "a" } else { "no" }
  Mistake { place: :past_end, hint: "expected {wanted} line break (spacing matters)" }
}

pub fn explain_any_order(
  difference: Difference,
  expected: [u8],
  output: [u8],
  policy: Policy,
) -> Mistake {
  match difference {
    :missing_line(missing, extra) => explain_missing_line(
      numbered_line(expected, missing),
      extra.map(number => numbered_line(output, number)),
      policy,
    )
    :extra_line(extra) => explain_extra_line(numbered_line(output, extra), policy)
    :last_line_break => explain_last_line_break(expected)
  }
}

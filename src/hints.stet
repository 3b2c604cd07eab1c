// Puts a mistake into words. The texts come as they were compared, and `excerpts` quotes them.
import ./excerpts { Excerpt, Token }
import ./in_order { Mismatch }
import ./lines { NumberedLine }
import ./numbers { Number }
import ./policy { Policy }
import ./tokens

pub fn for_mismatch(mismatch: Mismatch, expected: [u8], output: [u8], policy: Policy) -> Text {
  (wanted, found) = excerpts.of_mismatch(mismatch, expected, output, policy)
  match mismatch.kind {
    :wrong_token => for_wrong_token(wanted, found, policy)
    :missing_token => "expected {describe_token(wanted.token_in_run())}, but the line ends"
    :ended_early => "expected {describe_token(wanted.token_in_run())}, but the output ends"
    :extra_token => "expected the line to end, but found {found.token_alone().quote()}"
    :extra_line => "expected the output to end, but found {found.quote_rest_of_line()}"
    :spacing => "expected {describe_gap(wanted)}, but found {describe_gap(found)} (spacing matters)"
  }
}

fn for_wrong_token(wanted: Excerpt, found: Excerpt, policy: Policy) -> Text {
  expected = wanted.token_in_run()
  printed = found.token_beside(expected.bytes)
  hint = "expected {describe_token(expected)}, but found {describe_token(printed)}"
  diagnosis = diagnose(expected.bytes, printed.bytes, policy) else return hint
  "{hint} ({diagnosis})"
}

fn describe_token(token: Token) -> Text {
  if token.quote_run() is some(run) { "{token.quote()} in {run}" } else { token.quote() }
}

// Says what's wrong with a token that's nearly right.
fn diagnose(expected: [u8], found: [u8], policy: Policy) -> Str? {
  if tokens.equal_in_any_case(expected, found) { return "letter case matters" }
  expected_number = try Number.parse(expected)
  if expected_number.equals(try Number.parse(found)) { return "right value, wrong format" }
  if policy.tolerance is none { return none }
  if expected_number.is_whole { "whole numbers have to be exact" } else { "not close enough" }
}

fn describe_gap(excerpt: Excerpt) -> Text {
  start = excerpt.start
  if start.is_at_end() {
    "the end of the output"
  } else if start.line_ending() is not none or start.gap().any(byte => byte != ' ') {
    excerpt.quote_gap()
  } else if start.gap().is_empty() {
    "no space"
  } else {
    start.gap().size.with_noun("space", "spaces")
  }
}

pub fn for_missing_line(missing: [u8], extra: NumberedLine?, policy: Policy) -> Text {
  line = extra else return "{excerpts.of_lone_line(missing, policy).quote_line()} is missing"
  (wanted, found) = excerpts.of_lines(missing, line.text, policy)
  "{wanted.quote_line()} is missing, and {left_over(found, line.number)}"
}

pub fn for_extra_line(extra: NumberedLine, policy: Policy) -> Text {
  left_over(excerpts.of_lone_line(extra.text, policy), extra.number)
}

fn left_over(line: Excerpt, number: Int) -> Text {
  with_output_line("{line.quote_line()} is left over", number)
}

pub fn for_last_line_break(expected: [u8]) -> Text {
  "expected {if expected.ends_with("\n") { "a" } else { "no" }} line break (spacing matters)"
}

pub fn with_output_line(hint: Str, number: Int) -> Text { "{hint} [output line {number}]" }

// Turns a difference into a mistake: its place in the answer, with a hint from `hints`. It takes
// the texts as they were compared.
import ./any_order { Difference }
import ./hints
import ./in_order { Mismatch }
import ./lines { NumberedLine }
import ./policy { Policy }
import ./scanning

// A place in the expected answer, which is the same for every student who goes wrong there, however
// their own output is laid out. Lines and tokens are numbered from 1.
pub type Place = token(line: Int, token: Int) | line(Int) | past_end

pub fn Place.label(self) -> Text {
  match self {
    :token(line, token) => "line {line}, token {token}"
    :line(line) => "line {line}"
    :past_end => "after the last line"
  }
}

pub data Mistake { place: Place, hint: Text }

pub fn Mistake.message(self) -> Text { "{@place.label()}: {@hint}" }

fn token_number(text: [u8], at: Size) -> Int {
  var number = 1, end = scanning.line_start(text, at)
  while scanning.blanks_end(text, end) < at {
    end = scanning.token_end(text, scanning.blanks_end(text, end))
    number += 1
  }

  number
}

// `output` may be just a batch. `line` and `output_line` are the numbers of the mismatch's lines.
pub fn explain(
  mismatch: Mismatch,
  expected: [u8],
  output: [u8],
  line: Int,
  output_line: Int,
  policy: Policy,
) -> Mistake {
  at = mismatch.expected_at
  is_past_end = at == expected.size and expected.last() is none | some('\n')
  place: Place = if mismatch.kind == :extra_line or is_past_end {
    :past_end
  } else {
    :token(line, token_number(expected, at))
  }

  hint = hints.for_mismatch(mismatch, expected, output, policy)
  Mistake {
    place,
    hint: if output_line == line { hint } else { hints.with_output_line(hint, output_line) },
  }
}

pub fn explain_missing_line(
  missing: NumberedLine,
  extra: NumberedLine?,
  policy: Policy,
) -> Mistake {
  Mistake {
    place: :line(missing.number),
    hint: hints.for_missing_line(missing.text, extra, policy),
  }
}

pub fn explain_extra_line(extra: NumberedLine, policy: Policy) -> Mistake {
  Mistake { place: :past_end, hint: hints.for_extra_line(extra, policy) }
}

pub fn explain_last_line_break(expected: [u8]) -> Mistake {
  Mistake { place: :past_end, hint: hints.for_last_line_break(expected) }
}

fn numbered_line(text: [u8], number: Int) -> NumberedLine {
  line = text.split('\n').get(number - 1) else panic("a difference names a line that's in the text")
  NumberedLine { text: line, number }
}

pub fn explain_any_order(
  difference: Difference,
  expected: [u8],
  output: [u8],
  policy: Policy,
) -> Mistake {
  match difference {
    :missing_line(missing, extra) => explain_missing_line(
      numbered_line(expected, missing),
      extra.map(number => numbered_line(output, number)),
      policy,
    )
    :extra_line(extra) => explain_extra_line(numbered_line(output, extra), policy)
    :last_line_break => explain_last_line_break(expected)
  }
}

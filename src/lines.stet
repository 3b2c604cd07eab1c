// Splits a text into lines that can be compared byte for byte, apart from numeric errors.
import unicode
import ./plain
import ./policy { Policy }
import ./scanning

pub data Line { text: [u8], number: Int }

// Leaves one space between the tokens of a line, and none around them.
fn squeeze_blanks(edit text: List<u8>) {
  var size = 0, is_after_token = false, owes_space = false
  for at in 0..text.size {
    byte = text[at]
    if scanning.is_blank(byte) {
      owes_space = is_after_token
      continue
    }

    is_after_token = byte != '\n'
    text[size] = ' '
    size += Int(owes_space & is_after_token)
    text[size] = byte
    size += 1
    owes_space = false
  }

  text.truncate(size)
}

// Two tokens fold to the same bytes just if `tokens.equal_in_any_case` accepts them.
pub simd fn fold_case(text: [u8]) -> List<u8> {
  if text.is_ascii() { return text.lower_ascii() }
  var folded = List<u8>(), at: Size = 0
  while at < text.size {
    start = scanning.space_end(text, at)
    folded.extend(text[at..start])
    at = scanning.token_end(text, start)
    token = text[start..at]
    match token.utf8() {
      some(letters) => folded.extend(unicode.fold_simple(letters))
      none => folded.extend(token.lower_ascii())
    }
  }

  folded
}

// Removes the differences in case and spacing that the policy ignores. It keeps every line break.
pub fn normalized(text: [u8], policy: Policy) -> List<u8> {
  var normal = if policy.ignores_case { fold_case(text) } else { copy text }
  if policy.ignores_spacing { squeeze_blanks(edit normal) }
  normal
}

// Splits a normalized text, which follows `earlier_lines` lines.
pub fn split(text: [u8], earlier_lines: Int, keeps_blank_lines: Bool) -> List<Line> {
  var lines = List<Line>(), number = earlier_lines
  if text.is_empty() { return lines }
  lines.reserve(scanning.count_line_breaks(text) + 1)
  for line in (text.strip_suffix("\n") else text).split('\n') {
    number += 1
    if keeps_blank_lines or not line.is_empty() { lines.push(Line { text: line, number }) }
  }

  lines
}

// Returns the lines that count, as they were written.
pub fn as_written(text: [u8], policy: Policy) -> List<[u8]> {
  claim result == plain.lines_of(text, policy)

  var lines = List<[u8]>(), at: Size = 0
  lines.reserve(scanning.count_line_breaks(text) + 1)
  while at < text.size {
    invariant at <= text.size
      and lines + plain.lines_of(text[at..], policy) == plain.lines_of(text, policy)

    line = line_at(text, at)
    if not policy.ignores_spacing or scanning.blanks_end(line, 0) < line.size { lines.push(line) }
    at = min(at + line.size + 1, text.size)
  }

  lines
}

// A copy of a line, for a hint.
pub data NumberedLine { text: List<u8>, number: Int }

pub fn line_at(text: [u8], start: Size) -> [u8] { text[start..].cut('\n').0 }

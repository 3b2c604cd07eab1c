// Under a tolerance, `7` may stand for `7.0` or for `007`, so lines can match though their outlines
// differ. This respells a line as the answer would, so that only one outline has to be looked up.
import ./numbers { Number, Tolerance }
import ./plain { passes, atoms }
import ./plain_numbers { is_number, value_of }
import ./policy { Policy }
import ./proofs/line_outlines { needs_no_folding }
import ./proofs/outline_facts
import ./proofs/splitting
import ./rules
import ./scanning

part proofs/layouts

// These masks have a bit for each token of a line, with the last token's lowest.
// - `pattern` starts with a 1, and then says which tokens have a point or start as a number does.
//   Lines that match have the same pattern.
// - `is_plain` is false if a number has no point and yet isn't a plain integer, such as 1e3 or 007.
data Layout { pattern: u64 = 1, points: u64 = 0, is_plain: Bool = true }

inline fn is_plain_integer(token: [u8]) -> Bool {
  digits = token.strip_prefix("-") else token
  token == "0" or (digits.first() is some('1'..='9') and digits.all(byte => byte.is_digit()))
}

// Reads the first line of an outline. Returns none if it has too many tokens for the masks.
inline fn Layout.of(outline: [u8]) -> Layout? {
  var layout = Layout {}, at: Size = 0
  loop {
    first = outline[at]
    if first == '\n' { return layout }
    if scanning.is_space(first) {
      at += 1
      continue
    }

    if layout.pattern >> 63 != 0 { return none }
    is_numeric = first is '0'..='9' | '+' | '-' | '.'
    layout.pattern = (layout.pattern << 1) | u64(is_numeric)
    layout.points = (layout.points << 1) | u64(first == '.')
    start = at
    at = if first == '.' {
      at + 1
    } else if first is '1'..='9' {
      scanning.digits_end(outline, at)
    } else {
      at
    }

    if scanning.is_space(outline[at]) { continue }
    at = scanning.token_end(outline, at)
    token = outline[start..at]
    if is_numeric and not is_plain_integer(token) and Number.parse(token) is not none {
      layout.is_plain = false
    }
  }
}

// Where an answer's lines of each pattern have their points.
pub type Layouts { points_by_pattern: Map<u64, u64> = Map(), latest: Layout? = none }

pub fn Layouts.new() -> Layouts { Layouts {} }

// Adds the first line of an outline. Returns false if the answer has no one way to spell it.
pub simd fn Layouts.add(edit self, outline: [u8]) -> Bool {
  layout = Layout.of(outline) else return false
  if @latest == layout { return true }
  @latest = layout
  layout.is_plain
    and @points_by_pattern.get_or_insert(layout.pattern, layout.points) == layout.points
}

// Returns where the first line of an outline should have its points, if it has to be respelled.
pub simd fn Layouts.points_to_respell(self, outline: [u8]) -> u64? {
  layout = try Layout.of(outline)
  if @latest == layout { return none }
  points = try @points_by_pattern.get(layout.pattern)
  if layout.is_plain and layout.points == points { none } else { points }
}

// This excuses nothing but how a number is written.
pub const by_value = Policy { tolerance: Tolerance {} }

// Gives a point to each number that should have one, and writes the others as plain integers if
// they have no fraction. No value changes. Returns none if one of those is too large to rewrite.
pub fn respell(line: [u8], points: u64) -> List<u8>? {
  claim if result is some(text) {
    passes(line, text, by_value) and (line.has('\n') or not text.has('\n'))
  }

  claim if result is some(text) and is_ascii(line) { is_ascii(text) }

  var respelled = List<u8>(), at: Size = 0
  respelled.reserve(2 * line.size)
  for bit in reverse 0..count_tokens(line) {
    invariant at <= line.size
      and passes(line[..at], respelled, by_value)
      and not respelled.has('\n')
    invariant (at == 0 and respelled.size == 0) or plain.is_space(line.get(at) else ' ')

    start = scanning.blanks_end(line, at)
    proof appends(line[..at], respelled, line[at..start], line[at..start])
    respelled.extend(line[at..start])
    at = scanning.token_end(line, start)
    spec before = respelled
    if not add_token(edit respelled, line[start..at], (points >> bit) & 1 == 1) { return none }
    proof if is_number(respelled[before.size..]) { number_is_ascii(respelled[before.size..]) }
    proof appends_token(line[..start], before, line[start..at], respelled[before.size..])
  }

  proof appends(line[..at], respelled, line[at..], line[at..])
  respelled.extend(line[at..])
  respelled
}

// Returns false if the token is too large to rewrite.
inline fn add_token(edit text: List<u8>, token: [u8], needs_point: Bool) -> Bool {
  proved require is_token(token)
  claim (old text).is_prefix_of(text) and (not result or is_spelling(text[old text.size..], token))

  if (if needs_point { token.has('.') } else { is_plain_integer(token) }) {
    text.extend(token)
    return true
  }

  match Number.parse(token) {
    some(_) if needs_point => {
      end = token.find_where(byte => byte is 'e' | 'E') else token.size
      proof adds_point(token, end)
      text.extend(concat([token[..end], ".", token[end..]]))
    }
    some(number) if number.to_int() is some(value) => {
      proof prints_integer(value)
      text.extend_number(value, 10)
    }
    some(number) if number.estimate().abs() > 1e17 => return false
    else => text.extend(token)
  }

  true
}

fn count_tokens(line: [u8]) -> Size {
  var count: Size = 0, at = scanning.blanks_end(line, 0)
  while at < line.size {
    at = scanning.blanks_end(line, scanning.token_end(line, at))
    count += 1
  }

  count
}

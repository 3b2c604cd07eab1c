// Chooses the bytes that a hint quotes: those around the first difference that isn't excused.
import unicode
import ./cursors { Cursor }
import ./in_order { Mismatch }
import ./policy { Policy }
import ./quoting { quote }
import ./scanning

// One side of a difference, which comes `focus` written bytes after `start`.
pub type Excerpt { pub readonly start: Cursor, focus: Size }

// An excerpt's token, and any run to show with it. Here `focus` counts from the token's start, and
// may be past its end.
pub type Token { pub readonly bytes: [u8], focus: Size, run: Cursor? = none }

// Returns the answer's side of a mismatch, and then the output's.
pub fn of_mismatch(
  mismatch: Mismatch,
  expected: [u8],
  output: [u8],
  policy: Policy,
) -> (Excerpt, Excerpt) {
  wanted = Cursor(expected, mismatch.expected_at, policy)
  found = Cursor(output, mismatch.output_at, policy)
  focus = first_difference(wanted, found, policy)
  (Excerpt { start: wanted, focus: focus.0 }, Excerpt { start: found, focus: focus.1 })
}

// The same, for two lines that were left without partners.
pub fn of_lines(missing: [u8], extra: [u8], policy: Policy) -> (Excerpt, Excerpt) {
  mismatch = in_order.first_mismatch(missing, extra, policy)
    else panic("two lines that match aren't both left without a partner")
  of_mismatch(mismatch, missing, extra, policy)
}

// A line that has no counterpart is wrong from its first byte that isn't ignored.
pub fn of_lone_line(line: [u8], policy: Policy) -> Excerpt {
  start = Cursor(line, 0, policy)
  Excerpt { start, focus: if policy.ignores_spacing { start.gap().size } else { 0 } }
}

// Returns how far the first difference is from each cursor.
fn first_difference(wanted: Cursor, found: Cursor, policy: Policy) -> (Size, Size) {
  if not policy.ignores_spacing and wanted.gap() != found.gap() {
    shared = scanning.shared_prefix(wanted.gap(), found.gap())
    return (shared, shared)
  }

  in_tokens = token_difference(wanted, found, policy)
  (wanted.gap().size + in_tokens.0, found.gap().size + in_tokens.1)
}

// The same, from the start of each token. A late difference can change where a run is cut, as in
// `12ab` and `12a0`. So if one token is the start of the other, this goes on through its run.
fn token_difference(wanted: Cursor, found: Cursor, policy: Policy) -> (Size, Size) {
  if not (wanted.has_token() and found.has_token()) { return (0, 0) }
  (left, right) = (wanted.token(), found.token())
  alike = alike_sizes(left, right, policy)
  if alike.0 == left.size and wanted.rest_of_run() is some(run) {
    max(alike, alike_sizes(run, right, policy))
  } else if alike.1 == right.size and found.rest_of_run() is some(run) {
    max(alike, alike_sizes(left, run, policy))
  } else {
    alike
  }
}

// Returns how many bytes at the start of each text are the same, or differ in a case that's
// ignored. There are two sizes since a letter's two cases may take different numbers of bytes.
fn alike_sizes(expected: [u8], found: [u8], policy: Policy) -> (Size, Size) {
  if policy.ignores_case and expected.utf8() is some(left) and found.utf8() is some(right) {
    var left_at: Size = 0, right_at: Size = 0
    for letter in left.chars {
      (other, size) = right.decode_char(right_at) else break
      if unicode.fold_char(letter) != unicode.fold_char(other) { break }
      left_at += letter.utf8_size()
      right_at += size
    }

    return (left_at, right_at)
  }

  shared = if policy.ignores_case {
    scanning.shared_prefix_any_case(expected, found)
  } else {
    scanning.shared_prefix(expected, found)
  }

  (shared, shared)
}

// Quotes the gap with any line break that follows it. The difference has to be in them.
pub fn Excerpt.quote_gap(self) -> Text { quote(@start.line_ending() else @start.gap(), @focus) }

pub fn Excerpt.quote_rest_of_line(self) -> Text { @start.in_rest_of_line().quote(@focus) }

// This is for an excerpt from `of_lines` or `of_lone_line`.
pub fn Excerpt.quote_line(self) -> Text { @start.quote(@focus) }

pub fn Excerpt.token_alone(self) -> Token {
  Token { bytes: @start.token(), focus: max(@focus - @start.gap().size, 0) }
}

pub fn Excerpt.token_in_run(self) -> Token { Token { ..@token_alone(), run: @start.in_run() } }

// A student's token needs its run if it ends before the difference, and the expected one is too
// long to quote whole. Without it, the two quotes might have nothing in common.
pub fn Excerpt.token_beside(self, expected: [u8]) -> Token {
  token = @token_alone()
  needs_run = token.bytes.size < token.focus and expected.size > quoting.max_quoted_bytes
  if needs_run { @token_in_run() } else { token }
}

pub fn Token.quote(self) -> Text { quote(@bytes, min(@focus, @bytes.size)) }

pub fn Token.quote_run(self) -> Text? { @run?.quote(@focus) }

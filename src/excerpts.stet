// Chooses the bytes that a hint quotes: those around the first difference that isn't excused.
import unicode
import ./cursors { Cursor }
import ./in_order { Mismatch }
import ./policy { Policy }
import ./quoting { quote }
import ./scanning

// One side of a difference, which comes `focus` written bytes after `start`.
pub type Excerpt {
  pub readonly start: Cursor,
  focus: Size,
  shows_run: Bool = true,  // whether its token is quoted with any run that it was cut from
}

// Returns the answer's side of a mismatch, and then the output's.
pub fn of_mismatch(
  mismatch: Mismatch,
  expected: [u8],
  output: [u8],
  policy: Policy,
) -> (Excerpt, Excerpt) {
  wanted = Cursor(expected, mismatch.expected_at, policy)
  found = Cursor(output, mismatch.output_at, policy)
  focus = first_difference(wanted, found, policy)
  (
    Excerpt { start: wanted, focus: focus.0 },
    Excerpt { start: found, focus: focus.1, shows_run: needs_run(found, focus.1, wanted) },
  )
}

// The same, for two lines that were left without partners.
pub fn of_lines(missing: [u8], extra: [u8], policy: Policy) -> (Excerpt, Excerpt) {
  mismatch = in_order.first_mismatch(missing, extra, policy)
    else panic("two lines that match aren't both left without a partner")
  of_mismatch(mismatch, missing, extra, policy)
}

// A line that has no counterpart is wrong from its first byte that isn't ignored.
pub fn of_lone_line(line: [u8], policy: Policy) -> Excerpt {
  start = Cursor(line, 0, policy)
  Excerpt { start, focus: if policy.ignores_spacing { start.gap.size } else { 0 } }
}

// A student's token needs its run if it ends before the difference, and the expected one is too
// long to quote whole. Otherwise the two quotes might have nothing in common.
fn needs_run(found: Cursor, focus: Size, wanted: Cursor) -> Bool {
  found.gap.size + found.token.size < focus and wanted.token.size > quoting.max_quoted_bytes
}

// Returns how far the first difference is from each cursor.
fn first_difference(wanted: Cursor, found: Cursor, policy: Policy) -> (Size, Size) {
  if not policy.ignores_spacing and wanted.gap != found.gap {
    shared = scanning.shared_prefix(wanted.gap, found.gap)
    return (shared, shared)
  }

  // A late difference can change where a run is cut, as in `12ab` and `12a0`. So if one token is
  // the start of the other, the search goes on through the rest of its run.
  var alike = alike_sizes(wanted.token, found.token, policy)
  if alike.0 == wanted.token.size and wanted.rest_of_run() is some(run) {
    alike = max(alike, alike_sizes(run, found.token, policy))
  } else if alike.1 == found.token.size and found.rest_of_run() is some(run) {
    alike = max(alike, alike_sizes(wanted.token, run, policy))
  }

  (wanted.gap.size + alike.0, found.gap.size + alike.1)
}

// Returns how many bytes at the start of each text are the same, or differ in a case that's
// ignored. There are two sizes since a letter's two cases may take different numbers of bytes.
fn alike_sizes(expected: [u8], found: [u8], policy: Policy) -> (Size, Size) {
  if policy.ignores_case and expected.utf8() is some(left) and found.utf8() is some(right) {
    var left_at: Size = 0, right_at: Size = 0
    for letter in left.chars {
      (other, size) = right.decode_char(right_at) else break
      if unicode.fold_char(letter) != unicode.fold_char(other) { break }
      left_at += letter.utf8_size()
      right_at += size
    }

    return (left_at, right_at)
  }

  shared = if policy.ignores_case {
    scanning.shared_prefix_any_case(expected, found)
  } else {
    scanning.shared_prefix(expected, found)
  }

  (shared, shared)
}

// This is 0 if the difference is in the gap, and may be past the token's end.
fn Excerpt.focus_in_token(self) -> Size { max(@focus - @start.gap.size, 0) }

// Quotes the gap with any line break that follows it. The difference has to be in them.
pub fn Excerpt.quote_gap(self) -> Text { quote(@start.line_ending() else @start.gap, @focus) }

pub fn Excerpt.quote_token(self) -> Text {
  quote(@start.token, min(@focus_in_token(), @start.token.size))
}

pub fn Excerpt.quote_run(self) -> Text? {
  if @shows_run { @start.in_run()?.quote(@focus_in_token()) } else { none }
}

pub fn Excerpt.quote_rest_of_line(self) -> Text { @start.in_rest_of_line().quote(@focus) }

// This is for an excerpt from `of_lines` or `of_lone_line`.
pub fn Excerpt.quote_line(self) -> Text { @start.quote(@focus) }

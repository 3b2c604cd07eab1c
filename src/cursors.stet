// Reads a compared text as it was written, without the spaces that `split punctuation` adds.
//
// An offset in the compared text goes into a cursor, and never comes out. So in the code that makes
// hints, every other offset and size counts written bytes.
import ./policy { Policy }
import ./punctuation
import ./quoting
import ./scanning

// A point in a text that isn't inside a token. Any blanks that come next end at `token_at`.
pub type Cursor { text: [u8], at: Size, token_at: Size, is_spaced: Bool }

pub fn Cursor.new(text: [u8], at: Size, policy: Policy) -> Cursor {
  Cursor { text, at, token_at: scanning.blanks_end(text, at), is_spaced: policy.splits_punctuation }
}

pub fn Cursor.is_at_end(self) -> Bool { @at == @text.size }

// Whether a token comes before the line ends.
pub fn Cursor.has_token(self) -> Bool { @text.get(@token_at) is some(next) and next != '\n' }

// The blanks that come next.
pub fn Cursor.gap(self) -> [u8] {
  has_added_space = @is_spaced and @at < @token_at and @has_token()
  @text[@at..@token_at - Int(has_added_space)]
}

// The token after the gap. This reads all of it, and a student's may be enormous.
pub fn Cursor.token(self) -> [u8] { @text[@token_at..scanning.token_end(@text, @token_at)] }

// The gap and the line break after it, if there is one.
pub fn Cursor.line_ending(self) -> [u8]? {
  if @text.get(@token_at) == '\n' { @text[@at..@token_at + 1] } else { none }
}

// The same point, in a text that's just the rest of its line.
pub fn Cursor.in_rest_of_line(self) -> Cursor {
  Cursor { ..self, text: @text[@at..].cut('\n').0, at: 0, token_at: @token_at - @at }
}

// The token's start, in a text that's just the longer run that it was cut from, if there is one.
pub fn Cursor.in_run(self) -> Cursor? {
  if not @is_spaced { return none }
  (start, end) = punctuation.run_around(@text, @token_at)
  if end - start == @token().size { return none }
  at = @token_at - start
  Cursor { ..self, text: @text[start..end], at, token_at: at }
}

// The token, and what followed it in its run. Returns none if runs aren't cut.
pub fn Cursor.rest_of_run(self) -> List<u8>? {
  if not @is_spaced { return none }
  rest = @text[@token_at..]
  punctuation.unspaced(rest[..punctuation.run_around(rest, 0).1])
}

// Quotes the text. If it's long, this shows the part around `focus`, which counts from the cursor.
pub fn Cursor.quote(self, focus: Size) -> Text {
  if not @is_spaced { return quoting.quote(@text, @at + focus) }
  quoting.quote(punctuation.unspaced(@text), punctuation.unspaced_offset(@text, @at) + focus)
}

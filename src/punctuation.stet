// Cuts a text into the finer tokens of `split punctuation`, by adding a space before each of them.
//
// The comparisons then need no other change. Every gap before a token grows by the same one space,
// even an empty one, so two gaps still match just if they did as written.
import ./numbers { Number }
import ./plain
import ./plain_numbers
import ./plain_punctuation { compared, cut, has_unit, letters_start, mark_size, spaced_after }
import ./policy { Policy }
import ./proofs/spacing
import ./scanning

// White space, and the marks that are ASCII.
const dividers = ascii_set_where(byte => {
  scanning.is_space(byte)
    or (byte is '!'..='~' and not (byte.is_letter() or byte.is_digit() or byte == '.'))
})

pub inline fn is_letter(byte: u8) -> Bool { byte.is_letter() or byte >= 128 }

inline fn is_digit_or_point(byte: u8?) -> Bool { byte is some('0'..='9' | '.') }

// A piece is empty at the start of a line, and after white space or a mark.
inline fn can_take_sign(piece: [u8]) -> Bool {
  last = piece.last() else return true
  last is 'e' | 'E' and is_digit_or_point(piece.get(piece.size - 2))
}

// Returns the size of the mark or the byte of white space that `rest` starts with, or 0 if `piece`
// goes on there.
pub inline fn divider_size(piece: [u8], rest: [u8]) -> Size {
  require rest.size > 0
  claim result == if plain.is_space(rest[0]) { 1 } else { mark_size(piece, rest) }

  first = rest[0]
  if first >= 128 {
    return if rest.starts_with("€") { 3 } else if rest.starts_with("£") { 2 } else { 0 }
  }

  if not dividers.has(first) { return 0 }
  is_sign = first is '+' | '-' and is_digit_or_point(rest.get(1)) and can_take_sign(piece)
  if is_sign { 0 } else { 1 }
}

inline fn is_number(text: [u8]) -> Bool {
  claim result == plain_numbers.is_number(text)

  Number.parse(text) is not none
}

// Returns where the full stops that come off a piece start. Only the first could be a number's.
inline fn stops_start(piece: [u8]) -> Size {
  claim result <= piece.size
  claim result == 0 or piece[result - 1] != '.' or plain_numbers.is_number(piece[..result])
  claim every at in result..piece.size {
    piece[at] == '.' and not plain_numbers.is_number(piece[..at + 1])
  } by {
    spacing.number_has_one_point(piece[..at + 1])
  }

  start = scanning.run_start(piece, piece.size, byte => byte == '.')
  if start < piece.size and is_number(piece[..start + 1]) { start + 1 } else { start }
}

// Returns the word's size if it isn't a number with a unit.
inline fn unit_start(word: [u8]) -> Size {
  claim result == if has_unit(word) { letters_start(word) } else { word.size }

  start = scanning.run_start(word, word.size, byte => is_letter(byte))
  if 0 < start < word.size and is_number(word[..start]) { start } else { word.size }
}

inline fn add_token(edit done: List<u8>, token: [u8]) {
  if token.is_empty() { return }
  done.push(' ')
  done.extend(token)
}

inline fn add_piece(edit done: List<u8>, piece: [u8]) {
  claim done == old done + cut(piece)

  word = piece[..stops_start(piece)]
  unit = unit_start(word)
  add_token(edit done, word[..unit])
  add_token(edit done, word[unit..])
  for _at in word.size..piece.size {
    invariant done == old done + cut(piece[.._at])

    add_token(edit done, ".")
  }
}

// Takes whole lines, and adds a space before each token.
pub fn spaced(text: [u8]) -> List<u8> {
  claim result == plain_punctuation.spaced(text)

  var done = List<u8>(), start: Size = 0, at: Size = 0
  done.reserve_exact(2 * text.size)
  while at < text.size {
    invariant start <= at <= text.size
      and done + spaced_after(text[start..at], text[at..]) == plain_punctuation.spaced(text)

    size = divider_size(text[start..at], text[at..])
    if size == 0 {
      at += 1
      continue
    }

    add_piece(edit done, text[start..at])
    if not scanning.is_space(text[at]) { done.push(' ') }
    done.extend(text[at..at + size])
    at += size
    start = at
  }

  add_piece(edit done, text[start..])
  done
}

pub fn as_compared(take text: List<u8>, policy: Policy) -> List<u8> {
  claim result == compared(text, policy)

  if policy.splits_punctuation { spaced(text) } else { text }
}

pub fn is_added(text: [u8], at: Size) -> Bool {
  text[at] == ' ' and text.get(at + 1) is some(next) and not scanning.is_space(next)
}

// Undoes `spaced`, for any part of a text that doesn't end just before a token.
pub fn unspaced(text: [u8]) -> List<u8> {
  var written = List<u8>()
  written.reserve_exact(text.size)
  for at, byte in text {
    if not is_added(text, at) { written.push(byte) }
  }

  written
}

// Turns an offset in `text` into one in `unspaced(text)`.
pub fn unspaced_offset(text: [u8], offset: Size) -> Size {
  var kept: Size = 0
  for at in 0..offset { kept += Int(not is_added(text, at)) }
  kept
}

// Takes the start of a token in a spaced text. Returns the start and the end of the tokens that
// were cut from the same run, which have only their added spaces between them.
pub fn run_around(text: [u8], token_start: Size) -> (Size, Size) {
  var start = token_start, end = scanning.token_end(text, token_start)
  while start > 1 and not scanning.is_space(text[start - 2]) {
    start = scanning.token_start(text, start - 1)
  }

  while end < text.size and is_added(text, end) { end = scanning.token_end(text, end + 1) }
  (start, end)
}

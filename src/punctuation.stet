// Cuts a text into the finer tokens of `split punctuation`, by adding a space before each of them.
//
// The comparisons then need no other change. Every gap before a token grows by the same one space,
// even an empty one, so two gaps still match just if they did as written.
import ./numbers { Number }
import ./scanning

// White space, and the marks that are ASCII.
const dividers = ascii_set_where(byte => {
  scanning.is_space(byte)
    or (byte is '!'..='~' and not (byte.is_letter() or byte.is_digit() or byte == '.'))
})

pub inline fn is_letter(byte: u8) -> Bool { byte.is_letter() or byte >= 128 }

inline fn is_digit_or_point(byte: u8?) -> Bool { byte is some('0'..='9' | '.') }

// A piece is empty at the start of a line, and after white space or a mark.
inline fn can_take_sign(piece: [u8]) -> Bool {
  last = piece.last() else return true
  last is 'e' | 'E' and is_digit_or_point(piece.get(piece.size - 2))
}

// Returns the size of the mark or the byte of white space that `rest` starts with, or 0 if `piece`
// goes on there.
pub inline fn divider_size(piece: [u8], rest: [u8]) -> Size {
  require rest.size > 0

  first = rest[0]
  if first >= 128 {
    return if rest.starts_with("€") { 3 } else if rest.starts_with("£") { 2 } else { 0 }
  }

  if not dividers.has(first) { return 0 }
  is_sign = first is '+' | '-' and is_digit_or_point(rest.get(1)) and can_take_sign(piece)
  if is_sign { 0 } else { 1 }
}

inline fn is_number(text: [u8]) -> Bool { Number.parse(text) is not none }

// Returns where the full stops that come off a piece start. Only the first could be a number's.
inline fn stops_start(piece: [u8]) -> Size {
  start = scanning.run_start(piece, piece.size, byte => byte == '.')
  if start < piece.size and is_number(piece[..start + 1]) { start + 1 } else { start }
}

// Returns the word's size if it isn't a number with a unit.
inline fn unit_start(word: [u8]) -> Size {
  start = scanning.run_start(word, word.size, byte => is_letter(byte))
  if 0 < start < word.size and is_number(word[..start]) { start } else { word.size }
}

inline fn add_token(edit spaced: List<u8>, token: [u8]) {
  if token.is_empty() { return }
  spaced.push(' ')
  spaced.extend(token)
}

inline fn add_piece(edit spaced: List<u8>, piece: [u8]) {
  word = piece[..stops_start(piece)]
  unit = unit_start(word)
  add_token(edit spaced, word[..unit])
  add_token(edit spaced, word[unit..])
  for _ in word.size..piece.size { add_token(edit spaced, ".") }
}

// Replaces `spaced` with a text's whole lines, with a space added before each token.
pub fn write_spaced(text: [u8], edit spaced: List<u8>) {
  spaced.clear()
  var start: Size = 0, at: Size = 0
  while at < text.size {
    size = divider_size(text[start..at], text[at..])
    if size == 0 {
      at += 1
      continue
    }

    add_piece(edit spaced, text[start..at])
    if not scanning.is_space(text[at]) { spaced.push(' ') }
    spaced.extend(text[at..at + size])
    at += size
    start = at
  }

  add_piece(edit spaced, text[start..])
}

fn is_added(spaced: [u8], at: Size) -> Bool {
  spaced[at] == ' ' and spaced.get(at + 1) is some(next) and not scanning.is_space(next)
}

// Takes the added spaces out of any part of a spaced text that doesn't end with one.
fn unspaced(spaced: [u8]) -> List<u8> {
  var text = List<u8>()
  text.reserve_exact(spaced.size)
  for at, byte in spaced {
    if not is_added(spaced, at) { text.push(byte) }
  }

  text
}

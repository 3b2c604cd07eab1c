// Says how `split punctuation` cuts a text. Only claims use this, so it's never run.
//
// A piece is the text between two marks or bytes of white space. It is cut into tokens in turn.
import ./plain { is_space }
import ./plain_numbers { is_number }
import ./policy { Policy }

pub spec fn is_digit_or_point(text: [u8], at: Int) -> Bool {
  0 <= at < text.size and text[at] is '0'..='9' | '.'
}

// A piece is empty just at the start of a line, and after white space or a mark.
pub spec fn can_take_sign(piece: [u8]) -> Bool {
  piece.size == 0
    or (piece[piece.size - 1] is 'e' | 'E' and is_digit_or_point(piece, piece.size - 2))
}

// The size of the mark that `rest` starts with, or 0 if there's none. It comes right after `piece`.
pub spec fn mark_size(piece: [u8], rest: [u8]) -> Int {
  claim 0 <= result <= rest.size

  if rest.size == 0 { return 0 }
  if rest[0] == 0xe2 and rest.get(1) == 0x82 and rest.get(2) == 0xac { return 3 }  // €
  if rest[0] == 0xc2 and rest.get(1) == 0xa3 { return 2 }                          // £
  if rest[0] is '+' | '-' and is_digit_or_point(rest, 1) and can_take_sign(piece) { return 0 }
  Int(rest[0] is '!'..='/' | ':'..='@' | '['..='`' | '{'..='~' and rest[0] != '.')
}

// Where the letters that end a text start.
pub spec fn letters_start(text: [u8]) -> Int {
  claim 0 <= result <= text.size
  claim every at in result..text.size { is_letter(text[at]) }
  claim result == 0 or not is_letter(text[result - 1])

  if text.size > 0 and is_letter(text[text.size - 1]) {
    letters_start(text[..text.size - 1])
  } else {
    text.size
  }
}

pub spec fn is_letter(byte: u8) -> Bool { byte is 'a'..='z' | 'A'..='Z' or byte >= 128 }

pub spec fn has_unit(piece: [u8]) -> Bool {
  letters_start(piece) < piece.size and is_number(piece[..letters_start(piece)])
}

// A piece's tokens, each with a space before it.
pub spec fn cut(piece: [u8]) -> [u8] {
  decreases piece.size
  claim result.size == 0 or result[0] == ' '

  last = piece.last() else return []
  if last == '.' and not is_number(piece) { return cut(piece[..piece.size - 1]) + [' ', '.'] }
  unit = letters_start(piece)
  if has_unit(piece) { [' '] + piece[..unit] + [' '] + piece[unit..] } else { [' '] + piece }
}

// `piece` is the part of a piece that came before `rest`.
pub spec fn spaced_after(piece: [u8], rest: [u8]) -> [u8] {
  decreases rest.size
  claim result.size == 0 or is_space(result[0])

  if rest.size == 0 { return cut(piece) }
  if is_space(rest[0]) { return cut(piece) + [rest[0]] + spaced_after([], rest[1..]) }
  size = mark_size(piece, rest)
  if size == 0 { return spaced_after(piece + [rest[0]], rest[1..]) }
  cut(piece) + [' '] + rest[..size] + spaced_after([], rest[size..])
}

// The text with a space added before each token, so that the plain comparison finds those tokens.
pub spec fn spaced(text: [u8]) -> [u8] { spaced_after([], text) }

// What the plain comparison is given.
pub spec fn compared(text: [u8], policy: Policy) -> [u8] {
  if policy.splits_punctuation { spaced(text) } else { text }
}

part of split_counts

spec fn Form.describes(self, piece: [u8]) -> Bool {
  opaque

  (digits, ending) = (mantissa(piece), suffix(piece))
  if piece.size == 0 { return self is :empty }
  if ending.size == 0 and digits.size == 0 { return self is :sign }
  if ending.size == 0 and digits == ['.'] { return self is :point }
  if is_mantissa(digits) {
    if ending.size == 0 {
      return if digits.has('.') { self is :decimal } else { self is :integer }
    }

    if ending.size == 1 { return self is :lone_e and has_unit(piece) }
    if unsigned(ending[1..]).size == 0 { return self is :exponent_sign }
  }

  if is_number(piece) {
    return self is :exponent(size) and size == written_exponent(piece).abs()
  }

  if has_unit(piece) { self is :unit } else { self is :word }
}

proof fn parts_grow(piece: [u8], byte: u8) {
  (digits, ending) = (mantissa(piece + [byte]), suffix(piece + [byte]))

  claim if piece.size == 0 and byte is '+' | '-' {
    digits == [] and ending == []
  } else if suffix(piece).size == 0 and byte is not 'e' | 'E' {
    digits == mantissa(piece) + [byte] and ending == []
  } else {
    digits == mantissa(piece) and ending == suffix(piece) + [byte]
  }
}

proof fn mantissa_grows(digits: [u8], byte: u8) {
  claim is_mantissa(digits + [byte])
    == if byte.is_digit() {
      digits.size == 0 or digits == ['.'] or is_mantissa(digits)
    } else {
      byte == '.' and is_mantissa(digits) and not digits.has('.')
    }
}

proof fn exponent_grows(text: [u8], byte: u8) {
  claim is_integer(text + [byte])
    == (byte.is_digit() and (unsigned(text).size == 0 or is_integer(text)))
  claim (unsigned(text + [byte]).size == 0) == (text.size == 0 and byte is '+' | '-')
  claim if byte.is_digit() {
    integer_value(text + [byte]).abs() == 10 * integer_value(text).abs() + (byte - '0')
  }
}

proof fn unit_grows(piece: [u8], byte: u8) {
  claim has_unit(piece + [byte])
    == (plain_punctuation.is_letter(byte) and (is_number(piece) or has_unit(piece)))
}

proof fn form_grows(form: Form, piece: [u8], byte: u8) {
  require form.describes(piece)
  claim form.followed_by(byte).describes(piece + [byte])

  parts_grow(piece, byte)
  mantissa_grows(mantissa(piece), byte)
  unit_grows(piece, byte)
  if suffix(piece).size > 0 {
    exponent_grows(suffix(piece)[1..], byte)
    prove suffix(piece + [byte])[1..] == suffix(piece)[1..] + [byte]
  }
}

spec fn tokens_in(piece: [u8]) -> Int {
  decreases piece.size
  claim result >= 0 and (result == 0) == (piece.size == 0)

  last = piece.last() else return 0
  if last == '.' and not is_number(piece) { return tokens_in(piece[..piece.size - 1]) + 1 }
  1 + Int(has_unit(piece))
}

spec fn OpenPiece.describes(self, piece: [u8]) -> Bool {
  @form.describes(piece) and @tokens == tokens_in(piece)
}

// How many tokens there are from the start of an open piece.
spec fn tokens_after(piece: [u8], rest: [u8]) -> Int {
  decreases rest.size
  claim result >= min(piece.size, 1)

  if rest.size == 0 { return tokens_in(piece) }
  if is_space(rest[0]) { return tokens_in(piece) + tokens_after([], rest[1..]) }
  size = mark_size(piece, rest)
  if size == 0 { return tokens_after(piece + [rest[0]], rest[1..]) }
  tokens_in(piece) + 1 + tokens_after([], rest[size..])
}

proof fn adds_token(text: [u8], token: [u8]) {
  require token.size > 0, every byte in token { not is_space(byte) }
  claim rules.tokens(text + [' '] + token).size == rules.tokens(text).size + 1
}

proof fn counts_piece(piece: [u8]) {
  require every byte in piece { not is_space(byte) }
  decreases piece.size
  claim rules.tokens(cut(piece)).size == tokens_in(piece)

  last = piece.last() else return
  unit = plain_punctuation.letters_start(piece)
  if last == '.' and not is_number(piece) {
    counts_piece(piece[..piece.size - 1])
    adds_token(cut(piece[..piece.size - 1]), ['.'])
  } else if has_unit(piece) {
    adds_token([' '] + piece[..unit], piece[unit..])
  }
}

proof fn counts_text(piece: [u8], rest: [u8]) {
  require every byte in piece { not is_space(byte) }
  decreases rest.size
  claim rules.tokens(spaced_after(piece, rest)).size == tokens_after(piece, rest)

  counts_piece(piece)
  if rest.size == 0 { return }
  size = mark_size(piece, rest)
  if is_space(rest[0]) {
    counts_text([], rest[1..])
    rules.joins_tokens(spaced_after(piece, rest), cut(piece).size)
  } else if size == 0 {
    counts_text(piece + [rest[0]], rest[1..])
  } else {
    counts_text([], rest[size..])
    adds_token(cut(piece), rest[..size])
    rules.joins_tokens(spaced_after(piece, rest), cut(piece).size + 1 + size)
  }
}

// Whatever may follow a text, of any size.
spec data Sequel { bytes: List<u8> }

// Whether a text has `settled` tokens, and then those of an open piece and what comes after it.
spec fn is_counted(text: [u8], settled: Int, piece: [u8], rest: [u8]) -> Bool {
  opaque

  every more: Sequel {
    tokens_after([], text + more.bytes) == settled + tokens_after(piece, rest + more.bytes)
  }
}

// Whether `kept` has as much of the piece's end as can matter.
spec fn is_end_of(kept: [u8], piece: [u8]) -> Bool {
  min(piece.size, reach) <= kept.size <= piece.size and kept == piece[piece.size - kept.size..]
}

proof fn goes_on(text: [u8], settled: Int, piece: [u8], rest: [u8], more: Sequel) {
  require is_counted(text, settled, piece, rest)
  claim tokens_after([], text + more.bytes) == settled + tokens_after(piece, rest + more.bytes)
}

proof fn adds_chunk(text: [u8], settled: Int, piece: [u8], rest: [u8], chunk: [u8]) {
  require is_counted(text, settled, piece, rest)
  claim is_counted(text + chunk, settled, piece, rest + chunk)

  prove every more: Sequel {
    tokens_after([], text + chunk + more.bytes)
      == settled + tokens_after(piece, rest + chunk + more.bytes)
  } by {
    goes_on(text, settled, piece, rest, Sequel { bytes: chunk + more.bytes })
  }
}

proof fn takes_step(text: [u8], settled: Int, piece: [u8], rest: [u8]) {
  size = mark_size(piece, rest)

  require is_counted(text, settled, piece, rest), rest.size > reach

  claim if is_space(rest[0]) {
    is_counted(text, settled + tokens_in(piece), [], rest[1..])
  } else if size == 0 {
    is_counted(text, settled, piece + [rest[0]], rest[1..])
  } else {
    is_counted(text, settled + tokens_in(piece) + 1, [], rest[size..])
  }
}

proof fn ends_with_spaces(text: [u8], ended: SplitCount) {
  rest = ended.recent[ended.uncut..]

  require ended.text == text + [' ', ' '], rest.size <= reach, every byte in rest { byte == ' ' }

  claim rules.tokens(spaced(text)).size == ended.settled + ended.open.tokens

  counts_text([], ended.text)
  goes_on(ended.text, ended.settled, ended.piece, rest, Sequel { bytes: [] })
  prove tokens_after(ended.piece, rest) == tokens_in(ended.piece)
  spacing.cuts_at_space([], text, ' ', [' '])
  prove spaced(ended.text) == spaced(text) + [' ', ' ']
  rules.joins_tokens(spaced(ended.text), spaced(text).size)
}

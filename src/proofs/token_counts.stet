part of token_counts

spec fn has_open_token(text: [u8]) -> Bool {
  text.size > 0 and not plain.is_space(text[text.size - 1])
}

// How many tokens begin in a chunk. `is_open` says that the text before it ends in one.
spec fn token_starts(is_open: Bool, chunk: [u8]) -> Int {
  claim 0 <= result <= chunk.size

  last = chunk.last() else return 0
  earlier = chunk[..chunk.size - 1]
  goes_on = if earlier.size == 0 { is_open } else { has_open_token(earlier) }
  token_starts(is_open, earlier) + Int(not goes_on and not plain.is_space(last))
}

proof fn adds_byte(text: [u8], byte: u8) {
  decreases text.size
  claim rules.tokens(text + [byte]).size
    == rules.tokens(text).size + Int(not has_open_token(text) and not plain.is_space(byte))

  if text.size == 0 { return }
  size = plain.token_size(text)
  adds_byte(text[max(size, 1)..], byte)
}

proof fn adds_chunk(text: [u8], chunk: [u8]) {
  decreases chunk.size
  claim rules.tokens(text + chunk).size
    == rules.tokens(text).size + token_starts(has_open_token(text), chunk)

  last = chunk.last() else return
  adds_chunk(text, chunk[..chunk.size - 1])
  adds_byte(text + chunk[..chunk.size - 1], last)
}

// Counts the tokens of a text that comes in pieces, and keeps none of it.
import ./batches
import ./scanning

pub data TokenCount { tokens: Size = 0, ends_in_token: Bool = false }

pub fn TokenCount.new(text: [u8]) -> TokenCount { TokenCount {}.followed_by(text) }

pub simd fn TokenCount.followed_by(self, piece: [u8]) -> TokenCount {
  last = piece.last() else return self
  var starts = Int(not @ends_in_token and not scanning.is_space(piece[0]))
  for at in 1..piece.size {
    starts += Int(scanning.is_space(piece[at - 1]) & (not scanning.is_space(piece[at])))
  }

  TokenCount { tokens: @tokens + starts, ends_in_token: not scanning.is_space(last) }
}

// How many tokens an output has, compared with the answer.
pub type Balance = more | fewer | as_many

// This stops at the first extra token, since the output may never end.
pub fn balance<E>(answer: [u8], read_at: fn(Size, edit [u8]) -> Size fails E) -> Balance {
  wanted = TokenCount(answer).tokens
  var count = TokenCount {}, at: Size = 0, piece = List.filled(batches.max_read_size, u8(0))
  while count.tokens <= wanted {
    size = batches.read_piece(at, edit piece, read_at)
    if size == 0 {
      return if count.tokens < wanted { :fewer } else { :as_many }
    }

    count = count.followed_by(piece[..size])
    at += size
  }

  :more
}

test "the count is the same wherever the text is cut" (pieces: List<List<u8>>) {
  var count = TokenCount {}
  for piece in pieces { count = count.followed_by(piece) }
  words = pieces.flat_map(piece => piece).split_in(scanning.white_space).list()
  expect count.tokens == words.count(word => not word.is_empty())
}

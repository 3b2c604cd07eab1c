// Says what the outline of some pieces is. Only claims use this, so it's never run.
import ./plain { Piece }
import ./policy { Policy }

pub spec fn lowered(token: [u8], policy: Policy) -> [u8] {
  if policy.ignores_case { token.map(byte => byte.lower_ascii()) } else { token }
}

// Whether the token is cut down to a point, and estimated.
pub spec fn is_decimal(token: [u8], policy: Policy) -> Bool {
  policy.tolerance is not none and token.has('.')
}

pub spec fn piece_outline(piece: Piece, policy: Policy) -> [u8] {
  match piece {
    :token(token) => if is_decimal(token, policy) { ['.'] } else { lowered(token, policy) }
    :space(byte) => [byte]
  }
}

pub spec fn outline_of(pieces: [Piece], policy: Policy) -> [u8] {
  if pieces.size == 0 {
    []
  } else {
    piece_outline(pieces[0], policy) + outline_of(pieces[1..], policy)
  }
}

// The text with a line break at the end of its last line.
pub spec fn ended(text: [u8]) -> [u8] {
  if plain.is_line_start(text, text.size) { text } else { text + ['\n'] }
}

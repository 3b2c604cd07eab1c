// Counts the tokens that `split punctuation` would cut from a text that comes in chunks. A piece
// may be too long to keep, so this keeps only its form.
import ./numbers { max_exponent }
import ./plain { is_space }
import ./plain_numbers {
  is_integer, is_mantissa, is_number, mantissa, suffix, unsigned, integer_value, written_exponent,
}
import ./plain_punctuation { cut, has_unit, mark_size, spaced, spaced_after }
import ./proofs/spacing
import ./punctuation
import ./rules
import ./scanning

part proofs/split_counts

// How far a piece has got toward being a number, or one with a unit.
type Form =
  | empty
  | sign           // -
  | point          // -.
  | integer        // -1
  | decimal        // -1. or -1.5
  | lone_e         // -1.5e
  | exponent_sign  // -1.5e-
  | exponent(Int)  // -1.5e-3, which holds 3
  | unit           // -1.5cm
  | word

inline fn Form.is_number(self) -> Bool { self is :integer | :decimal | :exponent(_) }

inline fn Form.followed_by(self, byte: u8) -> Form {
  match (self, byte) {
    (:empty | :sign | :integer, '0'..='9') => :integer
    (:point | :decimal, '0'..='9') | (:integer, '.') => :decimal
    (:empty, '+' | '-') => :sign
    (:empty | :sign, '.') => :point
    (:integer | :decimal, 'e' | 'E') => :lone_e
    (:lone_e, '+' | '-') => :exponent_sign
    (:lone_e | :exponent_sign, '0'..='9') => :exponent(byte - '0')
    (:exponent(size), '0'..='9') if size <= max_exponent / 10 => :exponent(10 * size + (byte - '0'))
    (:integer | :decimal | :lone_e | :exponent(_) | :unit, _) if punctuation.is_letter(byte) =>
      :unit
    else => :word
  }
}

// `tokens` is how many a piece would have if it ended here. That can fall, as from `5m` to `5m2`.
data OpenPiece { form: Form = :empty, tokens: Size = 0 }

inline fn OpenPiece.followed_by(self, byte: u8, piece: ProofOnly<List<u8>>) -> OpenPiece {
  proved require @describes(piece)
  claim result.describes(piece + [byte])

  form = @form.followed_by(byte)
  proof form_grows(@form, piece, byte)
  tokens = if byte == '.' and not form.is_number() {
    @tokens + 1
  } else {
    1 + Int(form is :lone_e | :unit)
  }

  OpenPiece { form, tokens }
}

// Whether a byte ends a piece depends on up to this many on each side of it.
const reach = 2

// `recent` has the end of the open piece, and then from `uncut` on, the text's last bytes.
pub type SplitCount {
  settled: Size = 0,  // the tokens before the open piece, which nothing can change
  open: OpenPiece = OpenPiece {},
  recent: List<u8> = [],
  uncut: Size = 0,
  pub readonly text: ProofOnly<List<u8>> = proof_only([]),
  piece: ProofOnly<List<u8>> = proof_only([]),
}
  claim @uncut <= @recent.size
    and is_end_of(@recent[..@uncut], @piece)
    and is_counted(@text, @settled, @piece, @recent[@uncut..])
  claim @open.describes(@piece)

pub fn SplitCount.new() -> SplitCount { SplitCount {} }

pub fn SplitCount.followed_by(self, chunk: [u8]) -> SplitCount {
  claim result.text == @text + chunk
  claim result.recent.size - result.uncut <= reach
  claim result.recent[result.uncut..]
    == (@recent + chunk).last_items(result.recent.size - result.uncut)

  proof adds_chunk(@text, @settled, @piece, @recent[@uncut..], chunk)
  text = concat([@recent, chunk])
  var settled = @settled, open = @open, start: Size = 0, at = @uncut
  spec var piece: [u8] = @piece
  while at + reach < text.size {
    invariant start <= at <= text.size and is_end_of(text[start..at], piece)
    invariant open.describes(piece) and is_counted(@text + chunk, settled, piece, text[at..])

    proof takes_step(@text + chunk, settled, piece, text[at..])
    size = punctuation.divider_size(text[start..at], text[at..])
    if size == 0 {
      open = open.followed_by(text[at], proof_only(piece))
      spec piece += [text[at]]
      at += 1
      continue
    }

    settled += open.tokens + Int(not scanning.is_space(text[at]))
    open = OpenPiece {}
    spec piece = []
    at += size
    start = at
  }

  kept = max(start, at - reach)
  SplitCount {
    settled,
    open,
    recent: text[kept..],
    uncut: at - kept,
    text: proof_only(@text + chunk),
    piece: proof_only(piece),
  }
}

// The text has at least this many tokens, however it goes on.
pub fn SplitCount.least(self) -> Size {
  claim every rest: List<u8> { result <= rules.tokens(spaced(@text + rest)).size } by {
    counts_text([], @text + rest)
    goes_on(@text, @settled, @piece, @recent[@uncut..], Sequel { bytes: rest })
  }

  @settled + min(@open.tokens, 1)
}

// How many tokens there are if the text ends here. The spaces get its last bytes cut.
pub fn SplitCount.total(self) -> Size {
  claim result == rules.tokens(spaced(@text)).size

  ended = @followed_by([u8(' '); reach])
  proof ends_with_spaces(@text, ended)
  ended.settled + ended.open.tokens
}

// Counts the tokens that `split punctuation` would cut from a text that comes in chunks. A piece
// may be too long to keep, so this keeps only its form.
import ./numbers { max_exponent }
import ./punctuation
import ./scanning

// How far a piece has got toward being a number, or one with a unit.
type Form =
  | empty
  | sign           // -
  | point          // -.
  | whole          // -1
  | decimal        // -1.5
  | lone_e         // -1.5e
  | exponent_sign  // -1.5e-
  | exponent(Int)  // -1.5e-3, which holds 3
  | unit           // -1.5cm
  | word

inline fn Form.is_number(self) -> Bool { self is :whole | :decimal | :exponent(_) }

inline fn Form.followed_by(self, byte: u8) -> Form {
  match (self, byte) {
    (:empty | :sign | :whole, '0'..='9') => :whole
    (:point | :decimal, '0'..='9') | (:whole, '.') => :decimal
    (:empty, '+' | '-') => :sign
    (:empty | :sign, '.') => :point
    (:whole | :decimal, 'e' | 'E') => :lone_e
    (:lone_e, '+' | '-') => :exponent_sign
    (:lone_e | :exponent_sign, '0'..='9') => :exponent(byte - '0')
    (:exponent(size), '0'..='9') if size <= max_exponent / 10 => :exponent(10 * size + (byte - '0'))
    (:whole | :decimal | :lone_e | :exponent(_) | :unit, _) if punctuation.is_letter(byte) => :unit
    else => :word
  }
}

// `tokens` is how many a piece would have if it ended here. That can fall, as from `5m` to `5m2`.
data OpenPiece { form: Form = :empty, tokens: Size = 0 }

inline fn OpenPiece.followed_by(self, byte: u8) -> OpenPiece {
  form = @form.followed_by(byte)
  tokens = if byte == '.' and not form.is_number() {
    @tokens + 1
  } else {
    1 + Int(form is :lone_e | :unit)
  }

  OpenPiece { form, tokens }
}

// Whether a byte ends a piece depends on up to this many on each side of it.
const reach = 2

// `recent` has the end of the open piece, and then from `uncut` on, the text's last bytes.
pub type SplitCount {
  settled: Size = 0,  // the tokens before the open piece, which nothing can change
  open: OpenPiece = OpenPiece {},
  recent: List<u8> = [],
  uncut: Size = 0,
  pub readonly text: ProofOnly<List<u8>> = proof_only([]),
}

pub fn SplitCount.new() -> SplitCount { SplitCount {} }

pub fn SplitCount.followed_by(self, chunk: [u8]) -> SplitCount {
  text = concat([@recent, chunk])
  var settled = @settled, open = @open, start: Size = 0, at = @uncut
  while at + reach < text.size {
    size = punctuation.divider_size(text[start..at], text[at..])
    if size == 0 {
      open = open.followed_by(text[at])
      at += 1
      continue
    }

    settled += open.tokens + Int(not scanning.is_space(text[at]))
    open = OpenPiece {}
    at += size
    start = at
  }

  kept = max(start, at - reach)
  SplitCount {
    settled,
    open,
    recent: text[kept..],
    uncut: at - kept,
    text: proof_only(@text + chunk),
  }
}

// The text has at least this many tokens, however it goes on.
pub fn SplitCount.least(self) -> Size { @settled + min(@open.tokens, 1) }

// How many tokens there are if the text ends here. White space settles them all.
pub fn SplitCount.total(self) -> Size { @followed_by([u8(' '); reach + 1]).settled }

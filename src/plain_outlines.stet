// Says what the outline of some atoms is. Only claims use this, so it's never run.
import ./plain { Atom }
import ./policy { Policy }
import ./accuracy { estimates_token, is_target }

pub spec fn lowered(token: [u8], policy: Policy) -> [u8] {
  if policy.ignores_case { token.map(byte => byte.lower_ascii()) } else { token }
}

// Whether the token is cut down to a point, and estimated.
pub spec fn is_decimal(token: [u8], policy: Policy) -> Bool {
  policy.tolerance is not none and token.has('.')
}

pub spec fn atom_outline(atom: Atom, policy: Policy) -> [u8] {
  match atom {
    :token(token) => if is_decimal(token, policy) { ['.'] } else { lowered(token, policy) }
    :space(byte) => [byte]
  }
}

pub spec fn outline_of(atoms: [Atom], policy: Policy) -> [u8] {
  if atoms.size == 0 {
    []
  } else {
    atom_outline(atoms[0], policy) + outline_of(atoms[1..], policy)
  }
}

pub spec fn decimals_of(atoms: [Atom], policy: Policy) -> [List<u8>] {
  claim policy.tolerance is not none or result.size == 0

  if atoms.size == 0 { return [] }
  later = decimals_of(atoms[1..], policy)
  if atoms[0] is :token(token) and is_decimal(token, policy) {
    [lowered(token, policy)] + later
  } else {
    later
  }
}

pub spec fn are_estimates(values: [F64], decimals: [List<u8>]) -> Bool {
  values.size == decimals.size
    and every at, value in values { estimates_token(value, decimals[at]) }
}

pub spec fn are_targets(values: [F64], decimals: [List<u8>]) -> Bool {
  values.size == decimals.size and every at, value in values { is_target(value, decimals[at]) }
}

// Whether there's a point at `at` that follows a digit, and ends its token.
pub spec fn is_whole_point(text: [u8], at: Int) -> Bool {
  0 < at < text.size
    and text[at - 1].is_digit()
    and text[at] == '.'
    and (at + 1 == text.size or plain.is_space(text[at + 1]))
}

// A text's estimates can be its targets, unless it has a whole number with a point. NaN always can.
pub spec fn are_targets_for(targets: [F64], values: [F64], text: [u8]) -> Bool {
  targets.size == values.size
    and ((every target in targets { target.is_nan() })
      or (identical(targets, values) and every at in 0..text.size { not is_whole_point(text, at) }))
}

// The text with a line break at the end of its last line.
pub spec fn ended(text: [u8]) -> [u8] {
  if plain.is_line_start(text, text.size) { text } else { text + ['\n'] }
}

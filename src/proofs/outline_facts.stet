// Why atoms that have the same outline, and close estimates, match.
import ../estimates { Margins }
import ../plain { Atom, all_match, is_line_start, is_space, atoms, split, token_size }
import ../plain_numbers { is_number, is_whole, mantissa, suffix, unsigned, value_of }
import ../plain_outlines {
  are_estimates, are_targets, are_targets_for, decimals_of, is_decimal, is_whole_point, lowered,
  outline_of, atom_outline,
}
import ../policy { Policy }
import ../accuracy
import ./splitting

pub spec fn is_proper(atom: Atom) -> Bool {
  match atom {
    :token(token) => token.size > 0 and every byte in token { not is_space(byte) }
    :space(byte) => is_space(byte)
  }
}

// Whether the atoms could come from whole lines of text.
pub spec fn are_lines(all: [Atom]) -> Bool {
  (all.size == 0 or all[all.size - 1] == :space('\n')) and every at, atom in all {
    is_proper(atom) and (atom is :space(_) or all.get(at + 1) is some(:space(_)))
  }
}

pub proof fn splits_lines(text: [u8], is_loose: Bool, is_owed: Bool) {
  all = split(text, is_loose, is_owed)

  require is_line_start(text, text.size)
  decreases text.size

  claim are_lines(all)
  claim if is_owed or (not is_loose and text.size > 0 and is_space(text[0])) {
    all.get(0) is some(:space(_))
  }

  if text.size == 0 { return }
  rest = text[max(token_size(text), 1)..]
  splits_lines(
    rest,
    is_loose,
    if plain.is_blank(text[0]) { is_owed } else { is_loose and text[0] != '\n' },
  )
}

pub proof fn joins(first: [Atom], second: [Atom], policy: Policy) {
  claim outline_of(first + second, policy) == outline_of(first, policy) + outline_of(second, policy)
  claim decimals_of(first + second, policy)
    == decimals_of(first, policy) + decimals_of(second, policy)

  if first.size == 0 { return }
  joins(first[1..], second, policy)
}

pub spec fn suits(margins: Margins, policy: Policy) -> Bool {
  policy.tolerance is none or policy.tolerance == margins.tolerance
}

pub spec fn are_sure(margins: Margins, expected: [F64], found: [F64]) -> Bool {
  found.size <= expected.size
    and every at, value in found { margins.surely_allow(expected[at], value) }
}

pub proof fn case_keeps_value(token: [u8], other: [u8]) {
  require other.size == token.size,
    every at, byte in token { other[at].lower_ascii() == byte.lower_ascii() },
    is_number(other)
  claim is_number(token)
    and value_of(token) == value_of(other)
    and is_whole(token) == is_whole(other)
    and plain_numbers.last_power(token) == plain_numbers.last_power(other)

  prove unsigned(other).size == unsigned(token).size and every at, byte in unsigned(token) {
    unsigned(other)[at].lower_ascii() == byte.lower_ascii()
  }

  prove if suffix(other).size > 0 { suffix(other)[1..] == suffix(token)[1..] }
}

proof fn decimals_match(
  wanted: [u8],
  token: [u8],
  expected: F64,
  found: F64,
  margins: Margins,
  policy: Policy,
) {
  require is_decimal(wanted, policy), suits(margins, policy), margins.surely_allow(expected, found)
  require accuracy.is_target(expected, lowered(wanted, policy)),
    accuracy.estimates_token(found, lowered(token, policy))
  claim plain.token_matches(wanted, token, policy)

  estimates.sure_is_right(margins, expected, found, lowered(wanted, policy), lowered(token, policy))
  if policy.ignores_case {
    case_keeps_value(wanted, lowered(wanted, policy))
    case_keeps_value(token, lowered(token, policy))
  }
}

proof fn whole_ends_at_point(token: [u8]) {
  require is_whole(token), token.has('.')
  claim is_whole_point(token, token.size - 1)
}

proof fn decimals_are_not_whole(text: [u8], is_owed: Bool, policy: Policy) {
  require every at in 0..text.size { not is_whole_point(text, at) }
  decreases text.size
  claim every token in decimals_of(split(text, policy.ignores_spacing, is_owed), policy) {
    not is_whole(token)
  }

  if text.size == 0 { return }
  size = max(token_size(text), 1)
  (token, rest) = (text[..size], text[size..])
  prove every at in 0..rest.size {
    is_whole_point(rest, at) == (at > 0 and is_whole_point(text, size + at))
  }

  decimals_are_not_whole(rest, false, policy)
  decimals_are_not_whole(rest, true, policy)
  if token.has('.') and is_whole(lowered(token, policy)) {
    whole_ends_at_point(lowered(token, policy))
    prove is_whole_point(text, size - 1)
  }

  unfold decimals_of(split(text, policy.ignores_spacing, is_owed), policy) 2
  cases text[0] == '\n', is_space(text[0]), is_owed
}

pub proof fn makes_targets(text: [u8], values: [F64], targets: [F64], policy: Policy) {
  decimals = decimals_of(atoms(text, policy), policy)

  require are_estimates(values, decimals), are_targets_for(targets, values, text)

  claim are_targets(targets, decimals)

  if every at in 0..text.size { not is_whole_point(text, at) } {
    decimals_are_not_whole(text, false, policy)
  }
}

// An outline can only be read in one way.
proof fn reads_first(all: [Atom], policy: Policy) {
  (outline, first) = (outline_of(all, policy), atom_outline(all[0], policy))

  require are_lines(all), all.size > 0

  claim first.size > 0 and first.is_prefix_of(outline) and are_lines(all[1..])
  claim if all[0] is :token(_) {
    token_size(outline) == first.size and first.size < outline.size
  } else {
    token_size(outline) == 0
  }
}

proof fn firsts_match(expected: [Atom], found: [Atom], policy: Policy) {
  require are_lines(expected), are_lines(found), found.size > 0
  require outline_of(found, policy).is_prefix_of(outline_of(expected, policy))
  claim expected.size > 0
    and atom_outline(expected[0], policy) == atom_outline(found[0], policy)
    and (expected[0] is :token(_)) == (found[0] is :token(_))

  reads_first(expected, policy)
}

proof fn tokens_are_alike(wanted: [u8], token: [u8], policy: Policy) {
  require atom_outline(:token(wanted), policy) == atom_outline(:token(token), policy)
  claim is_decimal(wanted, policy) == is_decimal(token, policy)
  claim is_decimal(wanted, policy) or plain.token_matches(wanted, token, policy)
}

// If one outline starts with another, and their estimates are surely close, the atoms match.
pub proof fn outlines_match(
  expected: [Atom],
  found: [Atom],
  wanted: [F64],
  values: [F64],
  margins: Margins,
  policy: Policy,
) {
  require are_lines(expected),
    are_lines(found),
    suits(margins, policy),
    are_sure(margins, wanted, values)
  require outline_of(found, policy).is_prefix_of(outline_of(expected, policy))
  require are_targets(wanted, decimals_of(expected, policy)),
    are_estimates(values, decimals_of(found, policy))
  decreases found.size
  claim found.size <= expected.size
    and all_match(expected[..found.size], found, policy)
    and outline_of(expected[..found.size], policy) == outline_of(found, policy)
    and decimals_of(expected[..found.size], policy).size == values.size

  if found.size == 0 { return }
  firsts_match(expected, found, policy)
  used = Int(found[0] is :token(first) and is_decimal(first, policy))
  if expected[0] is :token(left) and found[0] is :token(right) {
    tokens_are_alike(left, right, policy)
    if used == 1 {
      decimals_match(left, right, wanted[0], values[0], margins, policy)
    }
  }

  prove plain.atom_matches(expected[0], found[0], policy)
  outlines_match(expected[1..], found[1..], wanted[used..], values[used..], margins, policy)
  prove expected[..found.size][1..] == expected[1..][..found.size - 1]
}

// A line's outline has just one line break, at its end. It's empty if the line is ignored.
pub proof fn outlines_line(line: [u8], policy: Policy, is_owed: Bool) {
  all = split(line, policy.ignores_spacing, is_owed)
  outline = outline_of(all, policy)

  require line.size > 0, every at, byte in line { (byte == '\n') == (at == line.size - 1) }
  decreases line.size

  claim every at, byte in outline { (byte == '\n') == (at == outline.size - 1) }
  claim (outline.size == 0)
    == (policy.ignores_spacing and not is_owed and every byte in line { is_space(byte) })

  if line.size == 1 { return }
  size = max(token_size(line), 1)
  outlines_line(
    line[size..],
    policy,
    if is_space(line[0]) { is_owed } else { policy.ignores_spacing },
  )
  prove if not is_space(line[0]) {
    every byte in atom_outline(:token(line[..size]), policy) { byte != '\n' }
  }
}

// The atoms before one place between lines start those before a later one.
pub proof fn grows(text: [u8], from: Int, to: Int, policy: Policy) {
  (earlier, between, all) =
    (atoms(text[..from], policy), atoms(text[from..to], policy), atoms(text[..to], policy))

  require from <= to <= text.size, splitting.is_between_lines(text, from, policy)

  claim all == earlier + between
  claim outline_of(all, policy) == outline_of(earlier, policy) + outline_of(between, policy)
  claim decimals_of(all, policy) == decimals_of(earlier, policy) + decimals_of(between, policy)

  splitting.cuts_lines(text[..to], from, policy)
  joins(earlier, between, policy)
}

// How a text's atoms are made up of those of its parts.
import ../plain {
  Atom, all_match, is_blank, is_line_start, is_space, passes, atoms, spaces, split, token_size,
}
import ../policy { Policy }

// Whether the text can be cut here without cutting a token.
pub spec fn is_cut(text: [u8], at: Int) -> Bool {
  0 <= at <= text.size
    and (at == 0 or at == text.size or is_space(text[at - 1]) or is_space(text[at]))
}

// Whether `split` owes a separator once it gets to `at`, given whether it did at the start.
pub spec fn owes(text: [u8], at: Int, is_loose: Bool, is_owed: Bool) -> Bool {
  require at <= text.size
  claim is_loose or is_owed or not result

  if at <= 0 { return is_owed }
  if is_blank(text[at - 1]) {
    owes(text, at - 1, is_loose, is_owed)
  } else {
    is_loose and text[at - 1] != '\n'
  }
}

pub proof fn owes_later(text: [u8], from: Int, to: Int, is_loose: Bool, is_owed: Bool) {
  require 0 <= from <= to <= text.size
  claim owes(text, to, is_loose, is_owed)
    == owes(text[from..], to - from, is_loose, owes(text, from, is_loose, is_owed))

  if to > from { owes_later(text, from, to - 1, is_loose, is_owed) }
}

pub proof fn owes_alike(left: [u8], right: [u8], at: Int, is_loose: Bool, is_owed: Bool) {
  require 0 <= at <= min(left.size, right.size)
  require every i in 0..at { left[i].lower_ascii() == right[i].lower_ascii() }
  claim owes(left, at, is_loose, is_owed) == owes(right, at, is_loose, is_owed)

  if at > 0 { owes_alike(left, right, at - 1, is_loose, is_owed) }
}

// The atoms before `at`, without a separator that's still owed there.
pub spec fn atoms_before(text: [u8], at: Int, is_loose: Bool, is_owed: Bool) -> [Atom] {
  require 0 <= at <= text.size

  all = split(text[..at], is_loose, is_owed)
  all[..max(all.size - Int(owes(text, at, is_loose, is_owed)), 0)]
}

pub proof fn cuts(text: [u8], at: Int, is_loose: Bool, is_owed: Bool) {
  before = atoms_before(text, at, is_loose, is_owed)
  is_still_owed = owes(text, at, is_loose, is_owed)

  require is_cut(text, at)
  decreases at

  claim split(text[..at], is_loose, is_owed) == before + spaces('\n', is_still_owed)
  claim split(text, is_loose, is_owed) == before + split(text[at..], is_loose, is_still_owed)

  if at == 0 { return }
  size = max(token_size(text), 1)
  next_owed = owes(text, size, is_loose, is_owed)
  cuts(text[size..], at - size, is_loose, next_owed)
  owes_later(text, size, at, is_loose, is_owed)
  first = if text[0] == '\n' {
    spaces('\n', is_owed or not is_loose)
  } else if is_blank(text[0]) {
    spaces(text[0], not is_loose)
  } else {
    spaces(' ', is_owed) + [Atom.token(text[..size])]
  }

  prove split(text, is_loose, is_owed) == first + split(text[size..], is_loose, next_owed)
  prove split(text[..at], is_loose, is_owed)
    == first + split(text[..at][size..], is_loose, next_owed)
}

// Whether the atoms of the two parts add up to the text's.
pub spec fn is_between_lines(text: [u8], at: Int, policy: Policy) -> Bool {
  0 <= at <= text.size
    and (at == text.size
      or is_line_start(text, at)
      or (policy.ignores_spacing and not owes(text, at, true, false)))
}

pub proof fn cuts_lines(text: [u8], at: Int, policy: Policy) {
  require is_between_lines(text, at, policy)
  claim atoms(text, policy) == atoms(text[..at], policy) + atoms(text[at..], policy)

  if at < text.size { cuts(text, at, policy.ignores_spacing, false) }
}

pub proof fn joins_matches(a: [Atom], b: [Atom], c: [Atom], d: [Atom], policy: Policy) {
  require a.size == c.size
  claim all_match(a + b, c + d, policy) == (all_match(a, c, policy) and all_match(b, d, policy))
}

// Texts that differ at most in a case that's ignored have matching atoms.
pub proof fn copies_match(left: [u8], right: [u8], policy: Policy, is_owed: Bool) {
  is_loose = policy.ignores_spacing

  require left == right or (policy.ignores_case and left.equals_no_case_ascii(right))
  decreases left.size

  claim all_match(split(left, is_loose, is_owed), split(right, is_loose, is_owed), policy)

  if left == right { return }
  prove every at in 0..left.size {
    left[at] == right[at] or not (is_space(left[at]) or is_space(right[at]))
  }

  prove token_size(left) == token_size(right)
  size = max(token_size(left), 1)
  copies_match(left[size..], right[size..], policy, owes(left, size, is_loose, is_owed))
  prove left[..size].equals_no_case_ascii(right[..size])
}

// White space has no atoms, if spacing is ignored and no separator is owed.
pub proof fn skips_space(text: [u8], size: Int) {
  require 0 <= size <= text.size, every at in 0..size { is_space(text[at]) }
  claim split(text, true, false) == split(text[size..], true, false)
    and not owes(text, size, true, false)

  if size > 0 { skips_space(text, size - 1) }
}

pub spec fn blank_atoms(text: [u8], size: Int, is_loose: Bool) -> [Atom] {
  require 0 <= size <= text.size

  if is_loose { [] } else { text[..size].map(byte => Atom.space(byte)) }
}

pub proof fn skips_blanks(text: [u8], size: Int, is_loose: Bool, is_owed: Bool) {
  require 0 <= size <= text.size, every at in 0..size { is_blank(text[at]) }
  claim split(text, is_loose, is_owed)
    == blank_atoms(text, size, is_loose) + split(text[size..], is_loose, is_owed)
  claim owes(text, size, is_loose, is_owed) == is_owed

  if size > 0 { skips_blanks(text, size - 1, is_loose, is_owed) }
}

pub proof fn ends_alike(text: [u8]) {
  all = split(text, false, false)

  decreases text.size

  claim (all.size == 0) == (text.size == 0)
  claim if text.size > 0 {
    (all[all.size - 1] == :space('\n')) == (text[text.size - 1] == '\n')
  }

  if text.size > 0 { ends_alike(text[max(token_size(text), 1)..]) }
}

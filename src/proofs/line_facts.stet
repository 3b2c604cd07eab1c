// How a text's lines are related to its atoms, and how a pairing of lines grows.
import ../plain {
  Order, Atom, all_match, blanks_size, can_pair, is_line_start, lines_of, lines_pass, passes, atoms,
  split,
}
import ../plain_outlines { ended }
import ../policy { Policy }
import ./bit_lists { is_set }
import ./splitting

pub spec fn line_atoms(line: [u8], policy: Policy) -> [Atom] { atoms(line + ['\n'], policy) }

pub spec fn first_line(text: [u8]) -> [u8] { text[..text.find_or_end('\n')] }

pub spec fn later_lines(text: [u8]) -> [u8] { text[min(first_line(text).size + 1, text.size)..] }

pub spec fn is_ignored(line: [u8], policy: Policy) -> Bool {
  policy.ignores_spacing and blanks_size(line) == line.size
}

pub proof fn adds_breaks(expected: [u8], found: [u8], policy: Policy) {
  claim passes(expected, found, policy)
    == all_match(line_atoms(expected, policy), line_atoms(found, policy), policy)

  ending = plain.spaces('\n', not policy.ignores_spacing)
  splitting.cuts(expected + ['\n'], expected.size, policy.ignores_spacing, false)
  splitting.cuts(found + ['\n'], found.size, policy.ignores_spacing, false)
  prove line_atoms(expected, policy) == atoms(expected, policy) + ending
  prove line_atoms(found, policy) == atoms(found, policy) + ending
  if atoms(expected, policy).size != atoms(found, policy).size { return }
}

pub proof fn takes_line(text: [u8], policy: Policy) {
  line = first_line(text)

  require text.size > 0

  claim atoms(ended(text), policy)
    == line_atoms(line, policy) + atoms(ended(later_lines(text)), policy)
  claim (line_atoms(line, policy).size == 0) == is_ignored(line, policy)
    and is_one_line(line_atoms(line, policy))

  splitting.cuts_lines(ended(text), line.size + 1, policy)
  splits_line(line + ['\n'], policy.ignores_spacing, false)
}

pub spec fn is_one_line(all: [Atom]) -> Bool {
  every at, atom in all { (atom == :space('\n')) == (at == all.size - 1) }
}

proof fn splits_line(line: [u8], is_loose: Bool, is_owed: Bool) {
  all = split(line, is_loose, is_owed)

  require line.size > 0, every at, byte in line { (byte == '\n') == (at == line.size - 1) }
  decreases line.size

  claim is_one_line(all)
    and (all.size == 0) == (is_loose and not is_owed and blanks_size(line) == line.size - 1)

  if line.size == 1 { return }
  splits_line(
    line[max(plain.token_size(line), 1)..],
    is_loose,
    if plain.is_space(line[0]) { is_owed } else { is_loose },
  )
}

pub proof fn joins_lines(first: [u8], second: [u8], policy: Policy) {
  require is_line_start(first, first.size) or second.size == 0
  decreases first.size
  claim lines_of(first + second, policy) == lines_of(first, policy) + lines_of(second, policy)

  if first.size == 0 or second.size == 0 { return }
  joins_lines(later_lines(first), second, policy)
}

pub proof fn lines_have_no_breaks(text: [u8], policy: Policy) {
  decreases text.size
  claim every line in lines_of(text, policy) { not line.has('\n') }

  if text.size > 0 { lines_have_no_breaks(later_lines(text), policy) }
}

proof fn matches_by_line(expected: [u8], output: [u8], policy: Policy) {
  (wanted, found) = (atoms(ended(expected), policy), atoms(ended(output), policy))

  require all_match(wanted, found, policy)
  decreases expected.size + output.size

  claim lines_pass(lines_of(expected, policy), lines_of(output, policy), policy)

  if expected.size > 0 { takes_line(expected, policy) }
  if output.size > 0 { takes_line(output, policy) }
  if expected.size > 0 and is_ignored(first_line(expected), policy) {
    matches_by_line(later_lines(expected), output, policy)
  } else if output.size > 0 and is_ignored(first_line(output), policy) {
    matches_by_line(expected, later_lines(output), policy)
  } else if expected.size > 0 and output.size > 0 {
    (left, right) =
      (line_atoms(first_line(expected), policy), line_atoms(first_line(output), policy))
    last = min(left.size, right.size) - 1
    prove plain.atom_matches(wanted[last], found[last], policy) and left.size == right.size
    adds_breaks(first_line(expected), first_line(output), policy)
    matches_by_line(later_lines(expected), later_lines(output), policy)
  }
}

proof fn has_order(order: Order, expected: [List<u8>], found: [List<u8>], policy: Policy) {
  require is_permutation(order.lines, expected), lines_pass(order.lines, found, policy)
  claim can_pair(expected, found, policy)
}

pub proof fn order_can_stay(expected: [u8], output: [u8], policy: Policy) {
  claim if passes(expected, output, policy) { plain.passes_in_any_order(expected, output, policy) }

  if not passes(expected, output, policy) { return }
  if policy.ignores_spacing {
    splitting.cuts(ended(expected), expected.size, true, false)
    splitting.cuts(ended(output), output.size, true, false)
    prove atoms(ended(expected), policy) == atoms(expected, policy)
      and atoms(ended(output), policy) == atoms(output, policy)
  } else {
    splitting.ends_alike(expected)
    splitting.ends_alike(output)
    prove (expected.last() == '\n') == (output.last() == '\n')
    adds_breaks(expected, output, policy)
  }

  matches_by_line(expected, output, policy)
  has_order(
    Order { lines: lines_of(expected, policy) },
    lines_of(expected, policy),
    lines_of(output, policy),
    policy,
  )
}

proof fn adds_pairs(
  expected: [List<u8>],
  found: [List<u8>],
  more: [List<u8>],
  more_found: [List<u8>],
  all: [List<u8>],
  policy: Policy,
) {
  require can_pair(expected, found, policy),
    lines_pass(more, more_found, policy),
    is_permutation(expected + more, all)
  claim can_pair(all, found + more_found, policy) and can_pair(all, more_found + found, policy)

  prove every order: Order {
    if is_permutation(order.lines, expected) and lines_pass(order.lines, found, policy) {
      can_pair(all, found + more_found, policy) and can_pair(all, more_found + found, policy)
    }
  } by {
    has_order(Order { lines: order.lines + more }, all, found + more_found, policy)
    has_order(Order { lines: more + order.lines }, all, more_found + found, policy)
  }
}

// Lines that both texts begin with can be paired with each other.
pub proof fn pairs_shared(expected: [u8], output: [u8], shared: Int, policy: Policy) {
  (wanted, found) = (lines_of(expected[shared..], policy), lines_of(output[shared..], policy))

  require 0 <= shared <= min(expected.size, output.size),
    expected[..shared] == output[..shared],
    is_line_start(expected, shared)

  claim if can_pair(wanted, found, policy) {
    can_pair(lines_of(expected, policy), lines_of(output, policy), policy)
  }

  if not can_pair(wanted, found, policy) { return }
  first = lines_of(expected[..shared], policy)
  joins_lines(expected[..shared], expected[shared..], policy)
  joins_lines(output[..shared], output[shared..], policy)
  adds_pairs(wanted, found, first, first, first + wanted, policy)
}

// Those of the first `count` lines whose bits are set.
pub spec fn chosen(all: [List<u8>], taken: [u64], count: Int) -> [List<u8>] {
  require 0 <= count <= all.size

  if count == 0 { return [] }
  chosen(all, taken, count - 1) + if is_set(taken, count - 1) { [all[count - 1]] } else { [] }
}

// Whether each found line has a partner of its own, and those are the lines that are taken.
pub spec fn are_paired(
  expected: [List<u8>],
  taken: [u64],
  found: [List<u8>],
  policy: Policy,
) -> Bool {
  can_pair(chosen(expected, taken, expected.size), found, policy)
}

pub spec fn fits(expected: [List<u8>], partner: Int, line: [u8], policy: Policy) -> Bool {
  0 <= partner < expected.size and passes(expected[partner], line, policy)
}

pub spec fn takes_bit(before: [u64], after: [u64], bit: Int) -> Bool {
  after.size == before.size
    and 0 <= bit < 64 * after.size
    and not is_set(before, bit)
    and every at in 0..64 * after.size { is_set(after, at) == (at == bit or is_set(before, at)) }
}

proof fn chooses(all: [List<u8>], before: [u64], after: [u64], bit: Int, count: Int) {
  require 0 <= count <= all.size, takes_bit(before, after, bit)
  claim is_permutation(
    chosen(all, before, count) + if bit < count { [all[bit]] } else { [] },
    chosen(all, after, count),
  )

  if count > 0 { chooses(all, before, after, bit, count - 1) }
}

pub proof fn pairs_none(expected: [List<u8>], taken: [u64], policy: Policy) {
  require every mask in taken { mask == 0 }
  claim are_paired(expected, taken, [], policy)

  prove every count in 0..expected.size + 1 { chosen(expected, taken, count).size == 0 }
}

pub proof fn pairs_one(
  expected: [List<u8>],
  before: [u64],
  after: [u64],
  found: [List<u8>],
  partner: Int,
  line: [u8],
  policy: Policy,
) {
  is_step = are_paired(expected, before, found, policy)
    and takes_bit(before, after, partner)
    and fits(expected, partner, line, policy)
  claim if is_step { are_paired(expected, after, found + [line], policy) }

  if not is_step { return }
  chooses(expected, before, after, partner, expected.size)
  adds_pairs(
    chosen(expected, before, expected.size),
    found,
    [expected[partner]],
    [line],
    chosen(expected, after, expected.size),
    policy,
  )
}

pub proof fn pairs_all(expected: [List<u8>], taken: [u64]) {
  claim if every at in 0..expected.size { is_set(taken, at) } {
    chosen(expected, taken, expected.size) == expected
  }

  if every at in 0..expected.size { is_set(taken, at) } {
    prove every count in 0..expected.size + 1 {
      chosen(expected, taken, count) == expected[..count]
    }
  }
}

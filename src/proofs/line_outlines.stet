// When one line's outline and estimates show that it matches another.
import ../estimates { Margins }
import ../plain { Atom, passes }
import ../plain_numbers
import ../plain_outlines { are_estimates, are_targets, are_targets_for, decimals_of, outline_of }
import ../policy { Policy }
import ./line_facts { line_atoms }
import ./outline_facts

// Whether the text is compared without Unicode's tables, which proofs can't see into.
pub spec fn needs_no_folding(text: [u8], policy: Policy) -> Bool {
  not policy.ignores_case or every byte in text { byte < 128 }
}

pub spec fn line_outline(line: [u8], policy: Policy) -> [u8] {
  outline_of(line_atoms(line, policy), policy)
}

pub spec fn points_in(text: [u8]) -> Int { text.count(byte => byte == '.') }

pub spec fn ends_once(outline: [u8]) -> Bool {
  outline.size > 0 and every at, byte in outline { (byte == '\n') == (at == outline.size - 1) }
}

// Whether these are the outline and the estimates of a line that counts.
pub spec fn describes(outline: [u8], values: [F64], line: [u8], policy: Policy) -> Bool {
  opaque

  claim if result {
    ends_once(outline)
      and values.size == if policy.tolerance is none { 0 } else { points_in(outline) }
  }

  ends_once(outline)
    and values.size == (if policy.tolerance is none { 0 } else { points_in(outline) })
    and outline == line_outline(line, policy)
    and are_estimates(values, decimals_of(line_atoms(line, policy), policy))
}

// The same for a line of the answer, which has targets in place of estimates.
pub spec fn describes_wanted(outline: [u8], targets: [F64], line: [u8], policy: Policy) -> Bool {
  opaque

  claim if result {
    ends_once(outline)
      and targets.size == if policy.tolerance is none { 0 } else { points_in(outline) }
  }

  ends_once(outline)
    and targets.size == (if policy.tolerance is none { 0 } else { points_in(outline) })
    and outline == line_outline(line, policy)
    and are_targets(targets, decimals_of(line_atoms(line, policy), policy))
}

pub proof fn makes_targets(
  outline: [u8],
  values: [F64],
  targets: [F64],
  line: [u8],
  policy: Policy,
) {
  require describes(outline, values, line, policy), are_targets_for(targets, values, line)
  claim describes_wanted(outline, targets, line, policy)

  outline_facts.makes_targets(line + ['\n'], values, targets, policy)
}

proof fn points_are_decimals(all: [Atom], policy: Policy) {
  require policy.tolerance is not none, every atom in all { outline_facts.is_proper(atom) }
  claim points_in(outline_of(all, policy)) == decimals_of(all, policy).size

  if all.size == 0 { return }
  points_are_decimals(all[1..], policy)
}

pub proof fn has_one_break(line: [u8], policy: Policy) {
  outline = line_outline(line, policy)

  require not line.has('\n'), not line_facts.is_ignored(line, policy)

  claim ends_once(outline)
  claim policy.tolerance is none
    or points_in(outline) == decimals_of(line_atoms(line, policy), policy).size

  outline_facts.outlines_line(line + ['\n'], policy, false)
  outline_facts.splits_lines(line + ['\n'], policy.ignores_spacing, false)
  if policy.tolerance is not none { points_are_decimals(line_atoms(line, policy), policy) }
}

pub proof fn lines_match(
  outline: [u8],
  wanted: [F64],
  values: [F64],
  expected: [u8],
  found: [u8],
  margins: Margins,
  policy: Policy,
) {
  (left, right) = (line_atoms(expected, policy), line_atoms(found, policy))

  require describes_wanted(outline, wanted, expected, policy),
    describes(outline, values, found, policy)
  require outline_facts.suits(margins, policy), outline_facts.are_sure(margins, wanted, values)

  claim passes(expected, found, policy)

  outline_facts.splits_lines(expected + ['\n'], policy.ignores_spacing, false)
  outline_facts.splits_lines(found + ['\n'], policy.ignores_spacing, false)
  outline_facts.outlines_match(left, right, wanted, values, margins, policy)
  outline_facts.joins(left[..right.size], left[right.size..], policy)
  prove left.size == right.size
  line_facts.adds_breaks(expected, found, policy)
}

pub proof fn tokens_need_no_folding(text: [u8], policy: Policy, is_owed: Bool) {
  require needs_no_folding(text, policy)
  decreases text.size
  claim every atom in plain.split(text, policy.ignores_spacing, is_owed) {
    if atom is :token(token) { needs_no_folding(token, policy) }
  }

  if text.size == 0 { return }
  rest = text[max(plain.token_size(text), 1)..]
  tokens_need_no_folding(rest, policy, false)
  tokens_need_no_folding(rest, policy, true)
}

// Whether two of the answer's lines differ only in spacing or case that the policy ignores.
pub spec fn is_copy(wanted: [List<u8>], first: Int, second: Int, policy: Policy) -> Bool {
  0 <= second < wanted.size
    and line_facts.fits(wanted, first, wanted[second], Policy { ..policy, tolerance: none })
}

pub proof fn lines_need_no_folding(text: [u8], policy: Policy) {
  require needs_no_folding(text, policy)
  decreases text.size
  claim every line in plain.lines_of(text, policy) { needs_no_folding(line, policy) }

  if text.size > 0 { lines_need_no_folding(line_facts.later_lines(text), policy) }
}

pub proof fn copy_fits(answer: [u8], first: Int, second: Int, line: [u8], policy: Policy) {
  wanted = plain.lines_of(answer, policy)

  require needs_no_folding(answer, policy), needs_no_folding(line, policy)
  require is_copy(wanted, first, second, policy), line_facts.fits(wanted, first, line, policy)

  claim line_facts.fits(wanted, second, line, policy)

  lines_need_no_folding(answer, policy)
  tokens_need_no_folding(wanted[first], policy, false)
  (original, twin, found) = (
    plain.atoms(wanted[first], policy),
    plain.atoms(wanted[second], policy),
    plain.atoms(line, policy),
  )
  prove every at in 0..found.size { plain.atom_matches(twin[at], found[at], policy) } by {
    if original[at] is :token(left) and twin[at] is :token(right) and found[at] is :token(token) {
      twin_matches(left, right, token, policy)
    }
  }
}

proof fn twin_matches(original: [u8], twin: [u8], token: [u8], policy: Policy) {
  exactly = Policy { ..policy, tolerance: none }

  require needs_no_folding(original, policy),
    needs_no_folding(twin, policy),
    needs_no_folding(token, policy)
  require plain.token_matches(original, twin, exactly), plain.token_matches(original, token, policy)

  claim plain.token_matches(twin, token, policy)

  if original != twin and plain_numbers.is_number(original) {
    outline_facts.case_keeps_value(twin, original)
  }
}

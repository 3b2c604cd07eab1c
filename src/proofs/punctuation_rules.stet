part of rules

proof fn cuts_at_mark(piece: [u8], before: [u8], mark: [u8], after: [u8]) {
  require mark.size > 0, mark_size([], mark) == mark.size, mark[0] is not '+' | '-'
  decreases before.size
  claim spaced_after(piece, before + mark + after)
    == spaced_after(piece, before) + [' '] + mark + spaced(after)

  if before.size == 0 { return }
  size = if is_space(before[0]) { 1 } else { mark_size(piece, before) }
  prove mark_size(piece, before + mark + after) == mark_size(piece, before)
  if size == 0 {
    cuts_at_mark(piece + [before[0]], before[1..], mark, after)
  } else {
    cuts_at_mark([], before[size..], mark, after)
  }
}

proof fn keeps_blanks(text: [u8], blanks: [u8]) {
  require every byte in blanks { is_blank(byte) }
  decreases blanks.size
  claim spaced(text + blanks) == spaced(text) + blanks
  claim spaced(blanks + text) == blanks + spaced(text)

  if blanks.size == 0 { return }
  keeps_blanks(text, blanks[1..])
  keeps_blanks([], blanks[1..])
  spacing.cuts_at_space([], text, blanks[0], blanks[1..])
}

proof fn drops_blanks(start: [u8], blanks: [u8], end: [u8]) {
  require every byte in blanks { is_blank(byte) }, end.size == 0 or is_space(end[0])
  claim split(start + blanks + end, true, false) == split(start + end, true, false)

  splitting.cuts(start + blanks + end, start.size, true, false)
  splitting.cuts(start + end, start.size, true, false)
  splitting.skips_blanks(
    blanks + end,
    blanks.size,
    true,
    splitting.owes(start + end, start.size, true, false),
  )
}

spec fn is_run(text: [u8]) -> Bool {
  text.size > 0 and every byte in text { not is_space(byte) }
}

// The atoms of a spaced run, without a separator after the last.
spec fn run_atoms(run: [u8], is_loose: Bool) -> [Atom] {
  all = split(spaced(run), is_loose, false)
  all[..max(all.size - Int(is_loose), 0)]
}

spec fn refined(all: [Atom], is_loose: Bool) -> [Atom] {
  if all.size == 0 { return [] }
  first = if all[0] is :token(run) { run_atoms(run, is_loose) } else { [all[0]] }
  first + refined(all[1..], is_loose)
}

proof fn spaced_run_ends(piece: [u8], rest: [u8]) {
  text = spaced_after(piece, rest)

  require is_run(piece + rest)
  decreases rest.size

  claim text.size >= 2
    and text[0] == ' '
    and not is_space(text[1])
    and not is_space(text[text.size - 1])

  if piece.size > 0 { cut_ends(piece) }
  if rest.size == 0 { return }
  size = mark_size(piece, rest)
  if size == 0 {
    spaced_run_ends(piece + [rest[0]], rest[1..])
  } else if size < rest.size {
    spaced_run_ends([], rest[size..])
  }
}

proof fn cut_ends(piece: [u8]) {
  require piece.size > 0
  decreases piece.size
  claim cut(piece).size >= 2 and cut(piece)[1] == piece[0] and cut(piece).last() == piece.last()

  if piece.size > 1 { cut_ends(piece[..piece.size - 1]) }
}

proof fn splits_run(run: [u8], rest: [u8], is_loose: Bool, is_owed: Bool) {
  require is_run(run), rest.size == 0 or is_space(rest[0]), is_loose or not is_owed
  claim split(spaced(run) + rest, is_loose, is_owed)
    == plain.spaces(' ', is_owed) + run_atoms(run, is_loose) + split(rest, is_loose, is_loose)

  text = spaced(run) + rest
  spaced_run_ends([], run)
  splitting.cuts(text, spaced(run).size, is_loose, false)
  prove split(text, is_loose, is_owed) == plain.spaces(' ', is_owed) + split(text, is_loose, false)
}

proof fn splits_spaced(text: [u8], is_loose: Bool, is_owed: Bool) {
  require is_loose or not is_owed
  decreases text.size
  claim split(spaced(text), is_loose, is_owed) == refined(split(text, is_loose, is_owed), is_loose)

  if text.size == 0 { return }
  size = plain.token_size(text)
  if size == 0 {
    splits_spaced(text[1..], is_loose, is_owed and text[0] != '\n')
    return
  }

  if size < text.size {
    spacing.cuts_at_space([], text[..size], text[size], text[size + 1..])
  }

  prove spaced(text) == spaced(text[..size]) + spaced(text[size..])
  splits_run(text[..size], spaced(text[size..]), is_loose, is_owed)
  splits_spaced(text[size..], is_loose, is_loose)
  unfold refined(split(text, is_loose, is_owed), is_loose) 2
}

proof fn number_has_no_mark(number: [u8], at: Int) {
  require is_number(number), 0 <= at < number.size
  claim not is_space(number[at]) and mark_size(number[..at], number[at..]) == 0
}

proof fn number_stays_whole(number: [u8], at: Int) {
  require is_number(number), 0 <= at <= number.size
  decreases number.size - at
  claim spaced_after(number[..at], number[at..]) == [' '] + number

  if at < number.size {
    number_has_no_mark(number, at)
    number_stays_whole(number, at + 1)
  }
}

proof fn number_atoms(number: [u8], is_loose: Bool) {
  require is_number(number)
  claim run_atoms(number, is_loose) == plain.spaces(' ', not is_loose) + [Atom.token(number)]

  number_stays_whole(number, 0)
  prove every at in 0..number.size { not is_space(number[at]) } by {
    number_has_no_mark(number, at)
  }
}

proof fn case_keeps_number(left: [u8], right: [u8]) {
  require left.equals_no_case_ascii(right)
  claim is_number(left) == is_number(right)

  if is_number(right) { outline_facts.case_keeps_value(left, right) }
  if is_number(left) { outline_facts.case_keeps_value(right, left) }
}

proof fn case_keeps_cut(left: [u8], right: [u8]) {
  require left.equals_no_case_ascii(right)
  decreases left.size
  claim cut(left).equals_no_case_ascii(cut(right))

  if left.size == 0 { return }
  unit = letters_start(left)
  prove letters_start(right) == unit
  case_keeps_number(left, right)
  case_keeps_number(left[..unit], right[..unit])
  case_keeps_cut(left[..left.size - 1], right[..left.size - 1])
}

proof fn case_keeps_spacing(piece: [u8], rest: [u8], other_piece: [u8], other_rest: [u8]) {
  require piece.equals_no_case_ascii(other_piece), rest.equals_no_case_ascii(other_rest)
  decreases rest.size
  claim spaced_after(piece, rest).equals_no_case_ascii(spaced_after(other_piece, other_rest))

  case_keeps_cut(piece, other_piece)
  if rest.size == 0 { return }
  prove mark_size(piece, rest) == mark_size(other_piece, other_rest)
  size = if is_space(rest[0]) { 1 } else { mark_size(piece, rest) }
  if size == 0 {
    case_keeps_spacing(piece + [rest[0]], rest[1..], other_piece + [other_rest[0]], other_rest[1..])
  } else {
    case_keeps_spacing([], rest[size..], [], other_rest[size..])
  }
}

proof fn runs_match(left: [u8], right: [u8], policy: Policy) {
  is_loose = policy.ignores_spacing

  require plain.token_matches(left, right, policy), needs_no_folding(left + right, policy)

  claim all_match(run_atoms(left, is_loose), run_atoms(right, is_loose), policy)

  if left == right { return }
  if is_number(left) and is_number(right) {
    // Neither number is cut.
    number_atoms(left, is_loose)
    number_atoms(right, is_loose)
  } else {
    case_keeps_spacing([], left, [], right)
    splitting.copies_match(spaced(left), spaced(right), policy, false)
  }
}

proof fn refines_match(wanted: [Atom], found: [Atom], policy: Policy) {
  is_loose = policy.ignores_spacing

  require all_match(wanted, found, policy)
  require every atom in wanted + found {
    if atom is :token(run) { needs_no_folding(run, policy) }
  }

  claim all_match(refined(wanted, is_loose), refined(found, is_loose), policy)

  if wanted.size == 0 { return }
  if wanted[0] is :token(left) and found[0] is :token(right) { runs_match(left, right, policy) }
  refines_match(wanted[1..], found[1..], policy)
}

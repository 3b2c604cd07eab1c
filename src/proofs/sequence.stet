part of sequence

// Whether the position comes just after these atoms.
spec fn Position.follows(self, earlier: [Atom], policy: Policy) -> Bool {
  @outline_at == outline_of(earlier, policy).size and @value_at == decimals_of(earlier, policy).size
}

spec fn Mark.is_right(self, answer: [u8], policy: Policy) -> Bool {
  @text_at <= answer.size
    and is_line_start(answer, @text_at)
    and @position.follows(atoms(answer[..@text_at], policy), policy)
}

// Where the answer's whole lines end.
spec fn lines_end(answer: [u8]) -> Int {
  claim 0 <= result <= answer.size and is_line_start(answer, result)
  claim every at in result..answer.size { answer[at] != '\n' }

  (answer.find_last('\n') else -1) + 1
}

spec fn outlined(answer: [u8], policy: Policy) -> [Atom] {
  atoms(answer[..lines_end(answer)], policy)
}

proof fn skips_batch(
  sequence: Sequence,
  start: Position,
  end: Position,
  earlier: [u8],
  batch: [u8],
  values: [F64],
) {
  policy = sequence.policy
  found = atoms(batch, policy)

  require sequence.is_after(start, earlier),
    is_line_start(batch, batch.size),
    are_estimates(values, decimals_of(found, policy))
  require start.outline_at <= sequence.outline.size,
    outline_of(found, policy).is_prefix_of(sequence.outline[start.outline_at..])
  require start.value_at <= sequence.target_values.size,
    outline_facts.are_sure(sequence.margins, sequence.target_values[start.value_at..], values)
  require end.outline_at == start.outline_at + outline_of(found, policy).size,
    end.value_at == start.value_at + values.size

  claim sequence.is_after(end, earlier + batch)
  claim found.size == 0
    or atoms(earlier + batch, policy).size <= outlined(sequence.answer, policy).size
  claim atoms(earlier + batch, policy).size == atoms(earlier, policy).size + found.size

  answer = sequence.answer
  all = outlined(answer, policy)
  done = min(atoms(earlier, policy).size, all.size)
  splitting.cuts_lines(earlier + batch, earlier.size, policy)
  if found.size == 0 { return }
  outline_facts.splits_lines(answer[..lines_end(answer)], policy.ignores_spacing, false)
  outline_facts.splits_lines(batch, policy.ignores_spacing, false)
  outline_facts.joins(all[..done], all[done..], policy)
  outline_facts.outlines_match(
    all[done..],
    found,
    sequence.target_values[start.value_at..],
    values,
    sequence.margins,
    policy,
  )
  outline_facts.joins(all[..done], all[done..][..found.size], policy)
  splitting.cuts_lines(answer, lines_end(answer), policy)
  splitting.joins_matches(
    all[..done],
    all[done..][..found.size],
    atoms(earlier, policy),
    found,
    policy,
  )
}

proof fn backs_up(answer: [u8], start: Int, at: Int, earlier: [u8], policy: Policy) {
  all = outlined(answer, policy)

  require splitting.is_between_lines(answer, at, policy),
    plain.passes(answer[..at], earlier, policy)
  require 0 <= start <= at, is_line_start(answer, start), every i in start..at { answer[i] != '\n' }

  claim plain.starts_well(answer, earlier, policy)
  claim all[..min(atoms(earlier, policy).size, all.size)] == atoms(answer[..start], policy)

  splitting.cuts_lines(answer, at, policy)
  outline_facts.grows(answer, start, at, policy)
  outline_facts.grows(answer, start, lines_end(answer), policy)
  if start < at < answer.size {
    owes_nothing(answer, start, at)
    splitting.skips_space(answer[start..at], at - start)
  }
}

proof fn owes_nothing(text: [u8], start: Int, at: Int) {
  require 0 <= start <= at <= text.size,
    not splitting.owes(text, at, true, false),
    every i in start..at { text[i] != '\n' }
  claim every i in start..at { plain.is_blank(text[i]) }

  if at > start { owes_nothing(text, start, at - 1) }
}

spec fn outline_before(answer: [u8], at: Int, policy: Policy) -> [u8] {
  require 0 <= at <= answer.size

  outline_of(atoms(answer[..at], policy), policy)
}

proof fn outline_is_longer(all: [Atom], policy: Policy) {
  require every atom in all { outline_facts.is_proper(atom) }
  claim outline_of(all, policy).size >= all.size

  if all.size > 0 { outline_is_longer(all[1..], policy) }
}

// A position after whole lines of an output is at the start of a line of the outline.
proof fn is_at_line(sequence: Sequence, position: Position, earlier: [u8]) {
  require sequence.is_after(position, earlier)
  claim position.outline_at <= sequence.outline.size
    and is_line_start(sequence.outline, position.outline_at)

  (answer, policy) = (sequence.answer, sequence.policy)
  all = outlined(answer, policy)
  done = min(atoms(earlier, policy).size, all.size)
  if done == 0 { return }
  outline_facts.splits_lines(answer[..lines_end(answer)], policy.ignores_spacing, false)
  outline_facts.splits_lines(earlier, policy.ignores_spacing, false)
  splitting.cuts_lines(answer, lines_end(answer), policy)
  prove plain.atom_matches(all[done - 1], atoms(earlier, policy)[done - 1], policy)
  outline_facts.joins(all[..done - 1], [Atom.space('\n')], policy)
  outline_facts.joins(all[..done], all[done..], policy)
}

proof fn outline_gives_count(sequence: Sequence, position: Position, earlier: [u8], at: Int) {
  (answer, policy) = (sequence.answer, sequence.policy)
  all = outlined(answer, policy)
  done = min(atoms(earlier, policy).size, all.size)

  require sequence.is_after(position, earlier), 0 <= at <= answer.size, is_line_start(answer, at)
  require outline_before(answer, at, policy).size == position.outline_at

  claim atoms(answer[..at], policy).size == done

  outline_facts.grows(answer, at, lines_end(answer), policy)
  outline_facts.splits_lines(answer[..lines_end(answer)], policy.ignores_spacing, false)
  count = atoms(answer[..at], policy).size
  (low, high) = (min(count, done), max(count, done))
  outline_facts.joins(all[..low], all[low..high], policy)
  outline_is_longer(all[low..high], policy)
}

// From `at` to `end` there are blank lines that the policy ignores, and then one other line.
proof fn passes_line(sequence: Sequence, at: Int, start: Int, end: Int, goal: Int) {
  (answer, policy) = (sequence.answer, sequence.policy)
  from = outline_before(answer, at, policy).size

  require 0 <= at <= start < end <= answer.size + 1, is_line_start(answer, at)
  require every i in at..start { plain.is_space(answer[i]) }
  require if policy.ignores_spacing {
    start == answer.size or not plain.is_space(answer[start])
  } else {
    start == at
  }

  require every i in start..end - 1 { answer[i] != '\n' },
    end > answer.size or answer[end - 1] == '\n'
  require from < goal <= sequence.outline.size, sequence.outline[goal - 1] == '\n'

  claim end <= answer.size
    and outline_before(answer, end, policy).size <= goal
    and breaks_in(sequence.outline[from..goal])
      == 1 + breaks_in(sequence.outline[outline_before(answer, end, policy).size..goal])

  last = lines_end(answer)
  outline_facts.grows(answer, at, last, policy)
  if policy.ignores_spacing {
    splitting.skips_space(answer[at..last], min(start, last) - at)
  }

  outline_facts.grows(answer, at, end, policy)
  outline_facts.grows(answer, end, last, policy)
  if policy.ignores_spacing { splitting.skips_space(answer[at..end], start - at) }
  outline_facts.outlines_line(answer[start..end], policy, false)
  to = outline_before(answer, end, policy).size
  counts_line(sequence.outline, from, to, goal)
}

spec fn breaks_in(text: [u8]) -> Int { text.count(byte => byte == '\n') }

proof fn counts_line(text: [u8], from: Int, to: Int, goal: Int) {
  require 0 <= from < to <= text.size, from < goal <= text.size, text[goal - 1] == '\n'
  require every at, byte in text[from..to] { (byte == '\n') == (at == to - from - 1) }
  claim to <= goal and breaks_in(text[from..goal]) == 1 + breaks_in(text[to..goal])

  prove if goal < to { text[from..to][goal - 1 - from] == '\n' }
}

// After a run of skips, the answer is taken up at the later of two places: where the run began, and
// where `offset_of` says that it ended.
pub proof fn resumes(
  sequence: Sequence,
  position: Position,
  earlier: [u8],
  matched: Int,
  offset: Int,
) {
  (answer, policy) = (sequence.answer, sequence.policy)

  require sequence.is_after(position, earlier), sequence.is_offset(offset, earlier)
  require splitting.is_between_lines(answer, matched, policy),
    sequence.has_moved_on(matched, earlier)

  claim plain.passes(answer[..max(matched, offset)], earlier, policy)

  outline_facts.grows(answer, min(matched, offset), max(matched, offset), policy)
  splitting.cuts_lines(answer, max(matched, offset), policy)
}

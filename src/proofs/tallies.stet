part of tallies

spec fn Tally.has_fault(self) -> Bool { @first_extra is not none or @contested.size > 0 }

// Whether the index, the batch's lines and any starts that are known of them can all be relied on.
spec fn can_search(
  index: LineIndex,
  answer: [u8],
  keyed: KeyedLines,
  batch: [u8],
  known_starts: [u32],
) -> Bool {
  is_usable(index, answer)
    and index.can_look_up(keyed)
    and keyed.outliner.source == batch
    and needs_no_folding(batch, index.policy)
    and knows_starts(keyed, batch, known_starts)
}

spec fn knows_starts(keyed: KeyedLines, batch: [u8], starts: [u32]) -> Bool {
  starts.size == 0 or keyed_lines.are_line_starts(starts, batch, keyed.lines())
}

spec fn are_partners(
  partners: [u32],
  wanted: [List<u8>],
  found: [List<u8>],
  policy: Policy,
) -> Bool {
  found.size <= partners.size and every at, line in found {
    partners[at] >= undecided or fits(wanted, partners[at], line, policy)
  }
}

spec fn Tally.is_ready(self, index: LineIndex, answer: [u8], batch: [u8]) -> Bool {
  can_search(index, answer, @keyed, batch, @text_starts)
    and @respelled.policy == index.policy
    and are_partners(@lookup.partners, index.wanted, @keyed.lines(), index.policy)
}

// A run of an output's lines, with those that came before it and the answer's.
spec data Run {
  wanted: List<List<u8>>,
  earlier: List<List<u8>>,
  found: List<List<u8>>,
  policy: Policy,
}

spec fn Run.is_paired(self, paired: [u64], count: Int) -> Bool {
  0 <= count <= @found.size and are_paired(@wanted, paired, @earlier + @found[..count], @policy)
}

proof fn respelling_fits(
  index: LineIndex,
  answer: [u8],
  partner: Int,
  line: [u8],
  respelled: [u8],
) {
  policy = index.policy

  require is_usable(index, answer),
    policy.tolerance is not none,
    plain.passes(line, respelled, layouts.by_value),
    not respelled.has('\n')
  require lines_of(respelled, policy).size > 0
    and fits(index.wanted, partner, lines_of(respelled, policy)[0], policy)

  claim fits(index.wanted, partner, line, policy)

  layouts.respelling_is_safe(index.wanted[partner], line, respelled, policy)
}

spec fn Tally.is_full(self, index: LineIndex) -> Bool {
  every line in 0..index.starts.size { bit_lists.is_set(@paired, line) }
}

pub proof fn full_tally_pairs(tally: Tally, index: LineIndex, found: [List<u8>]) {
  claim if tally.accounts_for(index, found)
      and index.starts.size == index.wanted.size
      and tally.is_full(index)
      and not tally.has_fault() {
    plain.can_pair(index.wanted, found, index.policy)
  }

  line_facts.pairs_all(index.wanted, tally.paired)
}

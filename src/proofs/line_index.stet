part of line_index

spec fn floats_at(records: [u8], from: Int, count: Int) -> [F64] {
  require 0 <= from, 0 <= count, from + 8 * count <= records.size
  claim result.size == count and every at, value in result {
    identical(value, F64.from_bits(records.load_le64(from + 8 * at)))
  }

  if count == 0 { return [] }
  floats_at(records, from, count - 1) + [F64.from_bits(records.load_le64(from + 8 * count - 8))]
}

spec fn has_floats(records: [u8], from: Int, values: [F64]) -> Bool {
  0 <= from and from + 8 * values.size <= records.size and every at, value in values {
    identical(value, F64.from_bits(records.load_le64(from + 8 * at)))
  }
}

spec fn number_at(records: [u8], record: Int) -> Int {
  if 0 <= unit * record <= records.size - header_size {
    Int(records.load_le32(unit * record))
  } else {
    -1
  }
}

spec fn value_count(outline: [u8], policy: Policy) -> Int {
  if policy.tolerance is none { 0 } else { line_outlines.points_in(outline) }
}

// Whether the record ends by `end`, and describes the line of the answer that it names.
spec fn is_record(
  records: [u8],
  end: Int,
  record: Int,
  wanted: [List<u8>],
  policy: Policy,
) -> Bool {
  opaque

  if not (0 <= number_at(records, record) < wanted.size) { return false }
  line = wanted[number_at(records, record)]
  outline = line_outlines.line_outline(line, policy)
  (from, count) = (unit * record + header_size, value_count(outline, policy))
  from + outline.size + 8 * count <= min(end, records.size)
    and appears_at(records, outline, from)
    and describes_wanted(outline, floats_at(records, from + outline.size, count), line, policy)
}

proof fn writes_record(
  records: [u8],
  end: Int,
  record: Int,
  outline: [u8],
  values: [F64],
  wanted: [List<u8>],
  policy: Policy,
) {
  (from, number) = (unit * record + header_size, number_at(records, record))

  require 0 <= number < wanted.size and describes_wanted(outline, values, wanted[number], policy)
  require appears_at(records, outline, from), has_floats(records, from + outline.size, values)
  require from + outline.size + 8 * values.size <= end

  claim is_record(records, end, record, wanted, policy)
}

proof fn keeps_record(
  before: [u8],
  end: Int,
  after: [u8],
  new_end: Int,
  record: Int,
  wanted: [List<u8>],
  policy: Policy,
) {
  require 0 <= end <= min(min(before.size, after.size), new_end), before[..end] == after[..end]
  require is_record(before, end, record, wanted, policy)
  claim is_record(after, new_end, record, wanted, policy)

  outline = line_outlines.line_outline(wanted[number_at(before, record)], policy)
  from = unit * record + header_size + outline.size
  values = floats_at(before, from, value_count(outline, policy))

  writes_record(after, new_end, record, outline, values, wanted, policy)
}

// A record that starts with a line's outline has just that outline, since each has one line break.
proof fn reads_record(
  records: [u8],
  end: Int,
  record: Int,
  outline: [u8],
  values: [F64],
  wanted: [List<u8>],
  policy: Policy,
) {
  (from, number) = (unit * record + header_size, number_at(records, record))

  require is_record(records, end, record, wanted, policy),
    line_outlines.ends_once(outline),
    appears_at(records, outline, from)
  require values.size == value_count(outline, policy),
    has_floats(records, from + outline.size, values)

  claim 0 <= number < wanted.size and describes_wanted(outline, values, wanted[number], policy)

  own = line_outlines.line_outline(wanted[number], policy)
  last = min(own.size, outline.size) - 1
  prove own[last] == records[from + last] and outline[last] == records[from + last]
}

spec fn Table.is_valid(self) -> Bool {
  @offset_limit > 0 and @offset_limit & (@offset_limit -% 1) == 0
}

spec fn Table.record_in(self, slot: u32) -> u32 { slot & (@offset_limit -% 1) }

spec fn Table.is_tag(self, tag: u32) -> Bool { tag != 0 and @record_in(tag) == 0 }

proof fn tag_leaves_record(table: Table, slot: u32, tag: u32) {
  claim if table.is_valid() and table.is_tag(tag) and slot -% tag < table.offset_limit {
    slot != 0 and slot -% tag == table.record_in(slot) and tag ^ slot == table.record_in(slot)
  } by bits
}

spec fn LineIndex.has_record(self, record: Int) -> Bool {
  is_record(@records, @records_size, record, @wanted, @policy)
}

spec fn LineIndex.has_good_slots(self) -> Bool {
  @table.is_valid()
    and @records_size <= @records.size
    and @records_size % unit == 0
    and every bucket in @buckets {
      every slot in bucket { slot == 0 or @has_record(@table.record_in(slot)) }
    }
}

proof fn keeps_slots(before: LineIndex, after: LineIndex) {
  end = before.records_size

  require before.has_good_slots(),
    end <= after.records_size <= after.records.size,
    after.records_size % unit == 0
  require before.records[..end] == after.records[..end], before.buckets == after.buckets
  require before.table == after.table, before.wanted == after.wanted, before.policy == after.policy

  claim after.has_good_slots()

  prove every record: u32 {
    if before.has_record(record) { after.has_record(record) }
  } by {
    keeps_record(
      before.records, end, after.records, after.records_size, record, before.wanted, before.policy,
    )
  }
}

spec fn LineIndex.has_good_copies(self) -> Bool {
  every first, later in @copies {
    every number in later { is_copy(@wanted, first, number, @policy) }
  }
}

// Whether the record has the line's outline, and these estimates.
spec fn is_like(records: [u8], record: Int, outline: [u8], values: [F64]) -> Bool {
  from = unit * record + header_size
  record >= 0
    and appears_at(records, outline, from)
    and has_floats(records, from + outline.size, values)
}

proof fn record_fits(index: LineIndex, record: Int, values: [F64], keyed: KeyedLines, line: Int) {
  require index.has_record(record), index.can_look_up(keyed), 0 <= line < keyed.count
  require values.size == keyed.values_of(line).size,
    is_like(index.records, record, keyed.outline_of(line), values)
  require outline_facts.are_sure(index.margins, values, keyed.values_of(line))
  claim fits(index.wanted, number_at(index.records, record), keyed.lines()[line], index.policy)

  reads_record(
    index.records,
    index.records_size,
    record,
    keyed.outline_of(line),
    values,
    index.wanted,
    index.policy,
  )
  expected = index.wanted[number_at(index.records, record)]
  line_outlines.lines_match(
    keyed.outline_of(line),
    values,
    keyed.values_of(line),
    expected,
    keyed.lines()[line],
    index.margins,
    index.policy,
  )
}

// What's true of an index that has the answer's first lines, or all of them.
spec fn LineIndex.is_right_so_far(self, answer: [u8]) -> Bool {
  @has_good_slots() and @has_good_copies() and @has_starts(answer)
}

spec fn LineIndex.has_starts(self, answer: [u8]) -> Bool {
  @starts.size <= @wanted.size
    and keyed_lines.are_line_starts(@starts, answer, @wanted[..@starts.size])
}

// Whether the batch's lines are the last that `starts` lists.
spec fn LineIndex.is_adding(self, keyed: KeyedLines) -> Bool {
  @can_look_up(keyed)
    and keyed.count <= @starts.size <= @wanted.size
    and @wanted[@starts.size - keyed.count..@starts.size] == keyed.lines()
}

proof fn adds_starts(
  answer: [u8],
  at: Int,
  end: Int,
  before: [u32],
  added: [u32],
  after: [u32],
  policy: Policy,
) {
  (batch, wanted) = (answer[at..end], lines_of(answer, policy))

  require 0 <= at <= end <= answer.size,
    plain.is_line_start(answer, at),
    end == answer.size or plain.is_line_start(answer, end)
  require before.size == lines_of(answer[..at], policy).size, before.size <= wanted.size
  require keyed_lines.are_line_starts(before, answer, wanted[..before.size]),
    keyed_lines.are_line_starts(added, batch, lines_of(batch, policy))
  require after.size == before.size + added.size,
    before.is_prefix_of(after),
    every line, start in added { after[before.size + line] == at + start }

  claim after.size == lines_of(answer[..end], policy).size
    and after.size <= wanted.size
    and wanted[before.size..after.size] == lines_of(batch, policy)
    and keyed_lines.are_line_starts(after, answer, wanted[..after.size])

  line_facts.joins_lines(answer[..at], batch, policy)
  line_facts.joins_lines(answer[..end], answer[end..], policy)
}

// The rest is about `find_partners`. Here `starts` and `value_starts` are those of a group of
// lines.
spec fn are_bounds(starts: [u32]) -> Bool {
  every at in 1..starts.size { starts[at - 1] <= starts[at] }
}

proof fn bounds_rise(starts: [u32], last: Int) {
  require 0 <= last < starts.size
  claim if are_bounds(starts) {
    every at in 0..last + 1 { starts[at] <= starts[last] }
  }

  if last > 0 { bounds_rise(starts, last - 1) }
}

// Whether a tag was only replaced by a record that's in its bucket.
spec fn is_found(table: Table, all: [Bucket], bucket: Int, tag: u32, record: u32) -> Bool {
  record >= undecided
    or not (table.is_valid() and table.is_tag(tag))
    or (0 <= bucket < all.size
      and any slot in all[bucket] { slot != 0 and table.record_in(slot) == record })
}

// Whether a record was only replaced by its line's number if it has this outline and these values.
spec fn is_checked(records: [u8], record: u32, partner: u32, outline: [u8], values: [F64]) -> Bool {
  partner >= undecided
    or (record < undecided
      and partner == number_at(records, record)
      and is_like(records, record, outline, values))
}

// Whether a line's partner fits it, if these estimates turn out to be close to its own.
spec fn fits_if_close(
  index: LineIndex,
  keyed: KeyedLines,
  line: Int,
  partner: u32,
  values: [F64],
) -> Bool {
  opaque

  partner >= undecided
    or not outline_facts.are_sure(index.margins, values, keyed.values_of(line))
    or index.is_partner(partner, keyed, line)
}

proof fn checked_fits(
  index: LineIndex,
  keyed: KeyedLines,
  line: Int,
  record: u32,
  partner: u32,
  values: [F64],
) {
  require index.can_look_up(keyed),
    0 <= line < keyed.count,
    record >= undecided or index.has_record(record)
  require values.size == keyed.values_of(line).size,
    is_checked(index.records, record, partner, keyed.outline_of(line), values)
  claim fits_if_close(index, keyed, line, partner, values)

  if partner < undecided and outline_facts.are_sure(index.margins, values, keyed.values_of(line)) {
    record_fits(index, record, values, keyed, line)
  }
}

spec fn are_close(margins: Margins, wanted: [F64], values: [F64], from: Int, to: Int) -> Bool {
  every at in from..to {
    0 <= at < min(wanted.size, values.size) and margins.surely_allow(wanted[at], values[at])
  }
}

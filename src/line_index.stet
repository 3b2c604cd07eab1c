// A hash table of an answer's lines. A line is known by its index among those that are outlined.
//
// Each distinct line has a record, which is its index, its outline and its targets, so that one
// trip to memory is enough to check a match. A record is known by its offset, in units of eight
// bytes.
//
// A slot holds a record's offset in its low bits and a tag from its hash in the rest, or 0 if it's
// free.
import masks

part line_lookup, proofs/line_index

import ./batches
import ./estimates { Margins }
import ./in_order
import ./layouts { Layouts }
import ./lines
import ./keyed_lines { KeyedLines, part_of }
import ./outlines { block_size }
import ./plain { lines_of }
import ./policy { Policy }
import ./proofs/line_facts { fits }
import ./proofs/line_outlines { describes_wanted, is_copy, needs_no_folding }
import ./proofs/outline_facts
import ./scanning
import ./targets { Targets }

const bucket_size = 16
const lines_per_bucket = 7
const unit = 8
const header_size = 4

// Beyond this, offsets would crowd the tags out of the slots.
const max_answer_size = 1 << 28

// If more lines than this share a hash, they're too alike for an index to be quick.
const max_crowd = 32

type Bucket = [u32; bucket_size]

pub type LineIndex {
  pub readonly policy: Policy,
  pub readonly margins: Margins,
  pub readonly layouts: Layouts = Layouts(),
  table: Table,
  buckets: List<Bucket>,
  records: List<u8> = [],  // with a spare block at the end
  records_size: Size = 0,
  pub readonly starts: List<u32> = [],                // where each line starts in the answer
  pub readonly copies: Map<Size, List<u32>> = Map(),  // the later copies of each repeated line
  pub readonly wanted: ProofOnly<List<List<u8>>>,     // the answer's lines
}

// Whether all that the index says is true of this answer. It needn't be able to find every line.
pub spec fn LineIndex.is_true_of(self, answer: [u8]) -> Bool {
  @wanted == lines_of(answer, @policy)
    and @starts.size == @wanted.size
    and outline_facts.suits(@margins, @policy)
    and @is_right_so_far(answer)
}

pub spec fn LineIndex.can_look_up(self, keyed: KeyedLines) -> Bool {
  keyed.policy == @policy and keyed.is_split() and outline_facts.suits(@margins, @policy)
}

// Whether the plain comparison lets this line of the batch stand for that one of the answer.
pub spec fn LineIndex.is_partner(self, partner: Int, keyed: KeyedLines, line: Int) -> Bool {
  0 <= line < keyed.lines().size and fits(@wanted, partner, keyed.lines()[line], @policy)
}

// `offset_limit` is a power of two.
data Table { buckets: u32, offset_limit: u32 }

inline fn Table.bucket(self, hash: u64) -> u32 { u32(((hash >> 32) * @buckets) >> 32) }

// This is never 0, which a free slot would match.
inline fn Table.tag(self, hash: u64) -> u32 {
  claim if @is_valid() { @is_tag(result) }

  max(u32.wrap(hash), @offset_limit) & (0 -% @offset_limit)
}

inline fn Table.tagged_slots(self, bucket: Bucket, tag: u32) -> u16 {
  masks.bitmask_x16(lane => bucket[lane] -% tag < @offset_limit)
}

// Returns none if the answer doesn't suit an index.
pub fn LineIndex.of(
  answer: [u8],
  policy: Policy,
  margins: Margins,
  batch_size: Size,
) -> LineIndex? {
  proved require outline_facts.suits(margins, policy)
  claim if result is some(made) {
    made.policy == policy and (made.is_true_of(answer) or not needs_no_folding(answer, policy))
  }

  if answer.size > max_answer_size { return none }
  max_lines = scanning.count_line_breaks(answer) + 1
  max_values = if policy.tolerance is none { 0 } else { scanning.count_points(answer) }

  // Folding a letter's case can make it half as long again.
  max_outline_size = if policy.ignores_case { answer.size * 3 / 2 } else { answer.size }
  max_bytes = max_outline_size + 8 * max_values + (header_size + unit) * max_lines
  table = Table {
    buckets: u32(max_lines / lines_per_bucket + 1),
    offset_limit: u32(1) << u64(max_bytes / unit).bit_width(),
  }

  var index = LineIndex {
    policy,
    margins,
    table,
    buckets: List.filled(table.buckets, [0; bucket_size]),
    wanted: proof_only(lines_of(answer, policy)),
  }

  index.records.reserve_exact(max_bytes + block_size)
  index.starts.reserve_exact(max_lines)

  var keyed = KeyedLines(policy, margins), at: Size = 0
  while at < answer.size {
    invariant at == answer.size or (at < answer.size and plain.is_line_start(answer, at))
    invariant keyed.policy == policy
    invariant if needs_no_folding(answer, policy) {
      index.is_right_so_far(answer) and index.starts.size == lines_of(answer[..at], policy).size
    }

    batch =
      answer[at..].first_items(batches.first_batch_size(answer[at..], batch_size) else answer.size)
    if batch.size > batches.max_outlined_size { return none }
    keyed.read(batch)
    starts = keyed.text_starts(batch)
    spec earlier = index.starts
    for _done, start in starts {
      invariant index.starts.size == earlier.size + _done and earlier.is_prefix_of(index.starts)

      index.starts.push(u32(at + start))
    }

    proof if needs_no_folding(answer, policy) {
      adds_starts(answer, at, at + batch.size, earlier, starts, index.starts, policy)
    }

    if not index.add_lines(answer, keyed) { return none }
    at += batch.size
  }

  index
}

// Returns false if the lines don't suit an index.
simd fn LineIndex.add_lines(edit self, answer: [u8], keyed: KeyedLines) -> Bool {
  spec is_right = (old self).is_right_so_far(answer) and (old self).is_adding(keyed)
  claim if result and is_right { @is_right_so_far(answer) }

  if keyed.outliner.estimates().any(value => value.abs() > estimates.max_size) { return false }
  for hash in keyed.hashes[..keyed.count] { @buckets.prefetch(@table.bucket(hash)) }
  contents = keyed.outliner.outline().size + 8 * keyed.outliner.estimates().size
  @records.grow_to(
    @records_size + contents + (header_size + unit - 1) * keyed.count + block_size,
    0,
  )
  proof if (old self).has_good_slots() { keeps_slots(old self, self) }
  for line, hash in keyed.hashes[..keyed.count] {
    invariant if (old self).is_right_so_far(answer) and (old self).is_adding(keyed) {
      @is_right_so_far(answer)
    }

    if @policy.tolerance is not none and not @layouts.add(keyed.padded_outline(line)) {
      return false
    }

    if not @add_line(answer, keyed, line, hash) { return false }
  }

  true
}

inline fn LineIndex.add_line(
  edit self,
  answer: [u8],
  keyed: KeyedLines,
  line: Size,
  hash: u64,
) -> Bool {
  claim if result
      and line < keyed.count
      and (old self).is_right_so_far(answer)
      and (old self).is_adding(keyed) {
    @is_right_so_far(answer)
  }

  spec is_right = line < keyed.count and @is_right_so_far(answer) and @is_adding(keyed)
  number = @starts.size - keyed.count + line
  var original: Size? = none, crowd = 0
  (bucket, slot) = @probe(hash, record => {
    invariant if is_right and original is some(first) { is_copy(@wanted, first, number, @policy) }

    crowd += 1
    if @has_outline(record, keyed, line) and @are_copies(answer, @line_of(record), number) {
      proof if is_right and @policy.tolerance is none {
        prove keyed.has_line(line)
        record_fits(self, record, [], keyed, line)
      }

      original = @line_of(record)
    }
  })

  if crowd > max_crowd { return false }
  if original is some(first) {
    @copies.get_or_insert(first, []).push(u32(number))
    return true
  }

  record = @add_record(answer, number, keyed, line)
  if record >= @table.offset_limit { panic("the table was sized for every record") }
  @fill_slot(bucket, slot, hash, record)
  if keyed.other_hash(line) is some(other) {
    (other_bucket, other_slot) = @probe(other, _ => {})
    @fill_slot(other_bucket, other_slot, other, record)
  }

  true
}

inline fn LineIndex.fill_slot(edit self, bucket: Size, slot: Size, hash: u64, record: u32) {
  claim if (old self).has_good_slots() and @has_record(record) and record < @table.offset_limit {
    @has_good_slots()
  }

  tag = @table.tag(hash)
  @buckets[bucket][slot] = tag | record
}

inline fn LineIndex.add_record(
  edit self,
  answer: [u8],
  number: Size,
  keyed: KeyedLines,
  line: Size,
) -> u32 {
  spec is_right = (old self).has_good_slots()
    and (old self).has_starts(answer)
    and (old self).can_look_up(keyed)
    and line < keyed.count
    and (old @wanted).get(number) == keyed.lines()[line]
  claim if is_right { @has_good_slots() and @has_record(result) }

  (start, size) = (@records_size, keyed.outline_size(line))
  values = keyed.values(line)

  // Finding the line's text takes time, and it only matters if the line has estimates.
  line_targets = Targets.of(if values.is_empty() { "" } else { @text_of(answer, number) }, values)
  outline = keyed.padded_outline(line)
  edit record = @records[start..]
  record.store_le32(0, u32(number))
  for at in 0..size by block_size {
    invariant record.size >= header_size + min(at, size) and record.load_le32(0) == number
    invariant every done in 0..min(at, size) { record[header_size + done] == outline.get(done) }

    record[header_size + at..][..block_size].copy_from(outline[at..at + block_size])
  }

  for column in 0..line_targets.count() {
    invariant record.size >= header_size + size and record.load_le32(0) == number
    invariant every done in 0..size { record[header_size + done] == outline.get(done) }
    invariant has_floats(record, header_size + size, line_targets.all()[..column])

    record.store_le64(header_size + size + 8 * column, line_targets.get(column).bits())
  }

  @records_size += (header_size + size + 8 * values.size).round_up(unit)
  if @records_size > @records.size { panic("room was made for the batch's records") }
  proof if (old self).has_good_slots()
      and @has_starts(answer)
      and @can_look_up(keyed)
      and line < keyed.count
      and @wanted.get(number) == keyed.lines()[line] {
    prove keyed.has_line(line)
    keeps_slots(old self, self)
    line_outlines.makes_targets(
      keyed.outline_of(line),
      values,
      line_targets.all(),
      @wanted[number],
      @policy,
    )
    writes_record(
      @records,
      @records_size,
      start / unit,
      keyed.outline_of(line),
      line_targets.all(),
      @wanted,
      @policy,
    )
  }

  u32(start / unit)
}

pub fn LineIndex.text_of(self, answer: [u8], line: Size) -> [u8] {
  claim if @has_starts(answer) { line < @wanted.size and result == @wanted[line] }

  lines.line_at(answer, @starts[line])
}

// Whether two lines that have the same outline have the same digits too.
fn LineIndex.are_copies(self, answer: [u8], first: Size, second: Size) -> Bool {
  claim if result and @has_starts(answer) and @policy.tolerance is not none {
    is_copy(@wanted, first, second, @policy)
  }

  @policy.tolerance is none
    or in_order.matches(@text_of(answer, first), @text_of(answer, second), Policy {
      ..@policy,
      tolerance: none,
    })
}

// Visits each record that may have this hash, and returns the bucket and slot that are free after
// them.
pub inline fn LineIndex.probe(self, hash: u64, visit: fn(Size)) -> (Size, Size) {
  claim @buckets.get(result.0) is some(slots) and slots.get(result.1) == 0

  var at: Size = @table.bucket(hash)
  tag = @table.tag(hash)
  loop {
    bucket = @buckets[at]
    var tagged = u64(@table.tagged_slots(bucket, tag))
    while tagged != 0 {
      invariant every lane in 0..64 {
        if has_bit(tagged, lane) {
          lane < bucket_size and bucket[lane] -% tag < @table.offset_limit
        }
      }

      slot = bucket[masks.first_set_bit(tagged)]
      proof tag_leaves_record(@table, slot, tag)
      prove if @has_good_slots() { @has_record(slot -% tag) }
      visit(slot - tag)
      tagged = masks.clear_first_set_bit(tagged)
    }

    free = masks.bitmask_x16(lane => bucket[lane] == 0)
    if free != 0 { return (at, free.trailing_zeros()) }
    at = (at + 1) % @buckets.size
  }
}

pub inline fn LineIndex.line_of(self, record: Size) -> Size { @records.load_le32(unit * record) }

// An outline ends at its only line break, so one can't be the start of another.
inline fn LineIndex.has_outline(self, record: Size, keyed: KeyedLines, line: Size) -> Bool {
  claim if result and keyed.has_line(line) {
    appears_at(@records, keyed.outline_of(line), unit * record + header_size)
  }

  scanning.share_padded_prefix(
    @records[unit * record + header_size..],
    keyed.padded_outline(line),
    keyed.outline_size(line),
  )
}

pub type Fit = sure | doubtful | impossible

pub inline fn LineIndex.fit(self, record: Size, keyed: KeyedLines, line: Size) -> Fit {
  claim if result is :sure and @has_record(record) and @can_look_up(keyed) and line < keyed.count {
    @is_partner(number_at(@records, record), keyed, line)
  }

  if not @has_outline(record, keyed, line) { return :impossible }
  wanted = @records[unit * record + header_size + keyed.outline_size(line)..]
  var fit: Fit = :sure
  spec from = unit * record + header_size + keyed.outline_size(line)
  values = keyed.values(line)
  for column, found in values {
    invariant if fit is :sure {
      outline_facts.are_sure(@margins, floats_at(@records, from, column), values[..column])
    }

    expected = F64.from_bits(wanted.load_le64(8 * column))
    if (expected - found).abs() > @margins.reach(expected) { return :impossible }
    if not @margins.surely_allow(expected, found) { fit = :doubtful }
  }

  proof if fit is :sure and @has_record(record) and @can_look_up(keyed) and line < keyed.count {
    record_fits(self, record, floats_at(@records, from, values.size), keyed, line)
  }

  fit
}

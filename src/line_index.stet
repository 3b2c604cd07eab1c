// A hash table of an answer's lines. A line is known by its index among those that are outlined.
//
// Each distinct line has a record, which is its index, its outline and its estimates, so that one
// trip to memory is enough to check a match. A record is known by its offset, in units of eight
// bytes.
//
// A slot holds a record's offset in its low bits and a tag from its hash in the rest, or 0 if it's
// free.
import masks

part line_lookup

import ./batches
import ./estimates { Margins }
import ./in_order
import ./layouts { Layouts }
import ./lines
import ./keyed_lines { KeyedLines }
import ./outlines { block_size }
import ./policy { Policy }
import ./scanning

const bucket_size = 16
const lines_per_bucket = 7
const unit = 8
const header_size = 4

// Beyond this, offsets would crowd the tags out of the slots.
const max_answer_size = 1 << 28

// If more lines than this share a hash, they're too alike for an index to be quick.
const max_crowd = 32

type Bucket = [u32; bucket_size]

pub type LineIndex {
  pub readonly policy: Policy,
  pub readonly margins: Margins,
  pub readonly layouts: Layouts = Layouts(),
  table: Table,
  buckets: List<Bucket>,
  records: List<u8> = [],  // with a spare block at the end
  records_size: Size = 0,
  pub readonly starts: List<u32> = [],                // where each line starts in the answer
  pub readonly copies: Map<Size, List<u32>> = Map(),  // the later copies of each repeated line
}

// `offset_limit` is a power of two.
data Table { buckets: u32, offset_limit: u32 }

inline fn Table.bucket(self, hash: u64) -> u32 { u32(((hash >> 32) * @buckets) >> 32) }

// This is never 0, which a free slot would match.
inline fn Table.tag(self, hash: u64) -> u32 {
  max(u32.wrap(hash), @offset_limit) & (0 -% @offset_limit)
}

inline fn Table.tagged_slots(self, bucket: Bucket, tag: u32) -> u16 {
  masks.bitmask_x16(lane => bucket[lane] -% tag < @offset_limit)
}

// Returns none if the answer doesn't suit an index.
pub fn LineIndex.of(
  answer: [u8],
  policy: Policy,
  margins: Margins,
  batch_size: Size,
) -> LineIndex? {
  if answer.size > max_answer_size { return none }
  max_lines = scanning.count_line_breaks(answer) + 1
  max_values = if policy.tolerance is none { 0 } else { scanning.count_points(answer) }

  // Folding a letter's case can make it half as long again.
  max_outline_size = if policy.ignores_case { answer.size * 3 / 2 } else { answer.size }
  max_bytes = max_outline_size + 8 * max_values + (header_size + unit) * max_lines
  table = Table {
    buckets: u32(max_lines / lines_per_bucket + 1),
    offset_limit: u32(1) << u64(max_bytes / unit).bit_width(),
  }

  var index = LineIndex {
    policy,
    margins,
    table,
    buckets: List.filled(table.buckets, [0; bucket_size]),
  }

  index.records.reserve_exact(max_bytes + block_size)
  index.starts.reserve_exact(max_lines)

  var keyed = KeyedLines(policy, margins), at: Size = 0
  while at < answer.size {
    batch =
      answer[at..].first_items(batches.first_batch_size(answer[at..], batch_size) else answer.size)
    if batch.size > batches.max_outlined_size { return none }
    keyed.read(batch)
    for start in keyed.text_starts(batch) { index.starts.push(u32(at + start)) }
    if not index.add_lines(answer, keyed) { return none }
    at += batch.size
  }

  index
}

// Returns false if the lines don't suit an index.
simd fn LineIndex.add_lines(edit self, answer: [u8], keyed: KeyedLines) -> Bool {
  if keyed.outliner.estimates().any(value => value.abs() > estimates.max_size) { return false }
  for hash in keyed.hashes[..keyed.count] { @buckets.prefetch(@table.bucket(hash)) }
  contents = keyed.outliner.outline().size + 8 * keyed.outliner.estimates().size
  @records.grow_to(
    @records_size + contents + (header_size + unit - 1) * keyed.count + block_size,
    0,
  )
  for line, hash in keyed.hashes[..keyed.count] {
    if @policy.tolerance is not none and not @layouts.add(keyed.padded_outline(line)) {
      return false
    }

    number = @starts.size - keyed.count + line
    var original: Size? = none, crowd = 0
    (bucket, slot) = @probe(hash, record => {
      crowd += 1
      if @has_outline(record, keyed, line) and @are_copies(answer, @line_of(record), number) {
        original = @line_of(record)
      }
    })

    if crowd > max_crowd { return false }
    if original is some(first) {
      @copies.get_or_insert(first, []).push(u32(number))
      continue
    }

    record = @add_record(number, keyed, line)
    @buckets[bucket][slot] = @table.tag(hash) | record
    if keyed.other_hash(line) is some(other) {
      (other_bucket, other_slot) = @probe(other, _ => {})
      @buckets[other_bucket][other_slot] = @table.tag(other) | record
    }
  }

  true
}

inline fn LineIndex.add_record(edit self, number: Size, keyed: KeyedLines, line: Size) -> u32 {
  (start, size) = (@records_size, keyed.outline_size(line))
  outline = keyed.padded_outline(line)
  edit record = @records[start..]
  record.store_le32(0, u32(number))
  for at in 0..size by block_size {
    record[header_size + at..][..block_size].copy_from(outline[at..at + block_size])
  }

  values = keyed.values(line)
  for column, value in values {
    record.store_le64(header_size + size + 8 * column, value.bits())
  }

  @records_size += (header_size + size + 8 * values.size).round_up(unit)
  u32(start / unit)
}

pub fn LineIndex.text_of(self, answer: [u8], line: Size) -> [u8] {
  lines.line_at(answer, @starts[line])
}

// Whether two lines that have the same outline have the same digits too.
fn LineIndex.are_copies(self, answer: [u8], first: Size, second: Size) -> Bool {
  @policy.tolerance is none
    or in_order.matches(@text_of(answer, first), @text_of(answer, second), Policy {
      ..@policy,
      tolerance: none,
    })
}

// Visits each record that may have this hash, and returns the bucket and slot that are free after
// them.
pub inline fn LineIndex.probe(self, hash: u64, visit: fn(Size)) -> (Size, Size) {
  var at: Size = @table.bucket(hash)
  tag = @table.tag(hash)
  loop {
    bucket = @buckets[at]
    var tagged = u64(@table.tagged_slots(bucket, tag))
    while tagged != 0 {
      visit(bucket[masks.first_set_bit(tagged)] - tag)
      tagged = masks.clear_first_set_bit(tagged)
    }

    free = masks.bitmask_x16(lane => bucket[lane] == 0)
    if free != 0 { return (at, free.trailing_zeros()) }
    at = (at + 1) % @buckets.size
  }
}

pub inline fn LineIndex.line_of(self, record: Size) -> Size { @records.load_le32(unit * record) }

// An outline ends at its only line break, so one can't be the start of another.
inline fn LineIndex.has_outline(self, record: Size, keyed: KeyedLines, line: Size) -> Bool {
  scanning.share_padded_prefix(
    @records[unit * record + header_size..],
    keyed.padded_outline(line),
    keyed.outline_size(line),
  )
}

pub type Fit = sure | doubtful | impossible

pub inline fn LineIndex.fit(self, record: Size, keyed: KeyedLines, line: Size) -> Fit {
  if not @has_outline(record, keyed, line) { return :impossible }
  wanted = @records[unit * record + header_size + keyed.outline_size(line)..]
  var fit: Fit = :sure
  for column, found in keyed.values(line) {
    expected = F64.from_bits(wanted.load_le64(8 * column))
    if (expected - found).abs() > @margins.reach(expected) { return :impossible }
    if not @margins.surely_allow(expected, found) { fit = :doubtful }
  }

  fit
}

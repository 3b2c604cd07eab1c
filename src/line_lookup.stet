// Looks up a whole batch of lines in the index.
part of line_index

// These stand for a line's partner where `find_partners` doesn't find one.
pub const absent = u32.max_value()
pub const undecided = absent - 1

// The partners of a batch's lines, and the scratch space for finding them.
pub type Lookup {
  pub readonly partners: List<u32> = [],
  buckets: List<u32> = [],
  wanted_values: List<F64> = [],
}

pub fn Lookup.new() -> Lookup { Lookup {} }

// Finds the first line of the answer that matches each of the batch's, wherever that's quick. It
// works on three groups of lines at once, each at a different stage, and each stage prefetches what
// the next one needs.
pub simd fn Lookup.find_partners(edit self, index: LineIndex, keyed: KeyedLines) {
  (count, table, values) = (keyed.count, index.table, keyed.outliner.estimates())
  @partners.grow_to(count, 0)
  @buckets.grow_to(count, 0)
  @wanted_values.grow_to(values.size + value_lanes, 0.0)

  // Each item is a tag, then a record, and finally a partner.
  edit partners = @partners[..count]
  edit buckets = @buckets[..count]
  for line, hash in keyed.hashes[..count] {
    buckets[line] = table.bucket(hash)
    partners[line] = table.tag(hash)
  }

  (starts, value_starts) = (keyed.starts[..count + 1], keyed.value_starts[..count + 1])
  (records, outline) = (index.records[..], keyed.outliner.padded_outline())
  for newest in 0..count + 2 * group_size by group_size {
    (first, last) = group(newest, count)
    for bucket in buckets[first..last] { index.buckets[bucket].prefetch(0) }
    (low, high) = group(newest - group_size, count)
    find_records(table, index.buckets, records, buckets[low..high], edit partners[low..high])
    (start, end) = group(newest - 2 * group_size, count)
    if values.is_empty() {
      check_without_values(records, outline, starts[start..end + 1], edit partners[start..end])
    } else {
      check_with_values(
        records,
        outline,
        starts[start..end + 1],
        value_starts[start..end + 1],
        edit partners[start..end],
        edit @wanted_values,
      )
    }
  }

  if estimates.surely_allow_all(index.margins, @wanted_values[..values.size], values) { return }
  for line, edit partner in partners {
    for at in value_starts[line]..value_starts[line + 1] {
      if partner != absent and not index.margins.surely_allow(@wanted_values[at], values[at]) {
        partner = undecided
      }
    }
  }
}

const group_size = 32

// Returns the part of the group at `start` that's among the lines `0..count`.
inline fn group(start: Int, count: Size) -> (Size, Size) {
  (start.clamp(0, count), (start + group_size).clamp(0, count))
}

simd fn check_without_values(records: [u8], outline: [u8], starts: [u32], edit found: [u32]) {
  check_outlines(records, outline, starts, edit found, (_, _) => {})
}

simd fn check_with_values(
  records: [u8],
  outline: [u8],
  starts: [u32],
  value_starts: [u32],
  edit found: [u32],
  edit values: [F64],
) {
  require value_starts.size == found.size + 1

  check_outlines(records, outline, starts, edit found, (line, from) => {
    copy_values(records, from, edit values, value_starts[line], value_starts[line + 1])
  })
}

// Replaces each tag with the only record that has it.
simd fn find_records(table: Table, all: [Bucket], records: [u8], buckets: [u32], edit tags: [u32]) {
  require buckets.size == tags.size

  for line, edit tag in tags {
    bucket = all[buckets[line]]
    tagged = table.tagged_slots(bucket, tag)
    if tagged.count_ones() != 1 or bucket[bucket_size - 1] != 0 {
      tag = if tagged == 0 and bucket[bucket_size - 1] == 0 { absent } else { undecided }
      continue
    }

    tag ^= bucket[tagged.trailing_zeros()]
    records.prefetch(unit * Int(tag))
    records.prefetch(unit * Int(tag) + block_size)
  }
}

const value_lanes = 4

// Fills `values[start..end]`, and may overwrite a few more.
inline fn copy_values(records: [u8], from: Size, edit values: [F64], start: Size, end: Size) {
  copy_lanes(records, from, edit values, start)
  if end - start <= value_lanes { return }
  for done in value_lanes..end - start by value_lanes {
    copy_lanes(records, from + 8 * done, edit values, start + done)
  }
}

inline fn copy_lanes(records: [u8], from: Size, edit values: [F64], to: Size) {
  source = records[from..from + 8 * value_lanes]
  edit target = values[to..to + value_lanes]
  for lane in 0..value_lanes { target[lane] = F64.from_bits(source.load_le64(8 * lane)) }
}

// Replaces each record with its line, if it has the right outline. It then tells `on_match` the
// line of the batch, and where the record's estimates are.
inline fn check_outlines(
  records: [u8],
  outline: [u8],
  starts: [u32],
  edit found: [u32],
  on_match: fn(Size, Size),
) {
  require starts.size == found.size + 1

  for line, edit record in found {
    if record >= undecided { continue }
    (from, start) = (unit * Int(record), Int(starts[line]))
    size = starts[line + 1] - start
    (wanted, block) =
      (records[from..from + header_size + block_size], outline[start..start + block_size])
    if masks.bitmask_x64(lane => wanted[header_size + lane] != block[lane]).trailing_zeros()
        < size {
      if not scanning.share_padded_prefix(records[from + header_size..], outline[start..], size) {
        record = undecided
        continue
      }
    }

    record = wanted.load_le32(0)
    on_match(line, from + header_size + size)
  }
}

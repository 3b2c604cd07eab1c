// Looks up a whole batch of lines in the index.
part of line_index

// These stand for a line's partner where `find_partners` doesn't find one.
pub const absent = u32.max_value()
pub const undecided = absent - 1

// The partners of a batch's lines, and the scratch space for finding them.
pub type Lookup {
  pub readonly partners: List<u32> = [],
  buckets: List<u32> = [],
  wanted_values: List<F64> = [],
}

pub fn Lookup.new() -> Lookup { Lookup {} }

// Finds the first line of the answer that matches each of the batch's, wherever that's quick. It
// works on three groups of lines at once, each at a different stage, and each stage prefetches what
// the next one needs.
pub simd fn Lookup.find_partners(edit self, index: LineIndex, keyed: KeyedLines) {
  proved require keyed.is_split()
  claim keyed.count <= @partners.size
  claim if index.has_good_slots() and index.can_look_up(keyed) {
    every line, partner in @partners {
      line >= keyed.count or partner >= undecided or index.is_partner(partner, keyed, line)
    }
  }

  spec is_right = index.has_good_slots() and index.can_look_up(keyed)
  (count, table, values) = (keyed.count, index.table, keyed.outliner.estimates())
  @partners.grow_to(count, 0)
  @buckets.grow_to(count, 0)
  @wanted_values.grow_to(values.size + value_lanes, 0.0)

  // Each item is a tag, then a record, and finally a partner.
  edit partners = @partners[..count]
  edit buckets = @buckets[..count]
  for line, hash in keyed.hashes[..count] {
    invariant if is_right {
      every done in 0..line { table.is_tag(partners[done]) }
    }

    buckets[line] = table.bucket(hash)
    partners[line] = table.tag(hash)
  }

  (starts, value_starts) = (keyed.starts[..count + 1], keyed.value_starts[..count + 1])
  (records, outline) = (index.records[..], keyed.outliner.padded_outline())

  prove are_bounds(starts) and are_bounds(value_starts)
  for newest in 0..count + 2 * group_size by group_size {
    invariant if is_right {
      every line, item in partners {
        if line < newest - 2 * group_size {
          fits_if_close(index, keyed, line, item, part_of(@wanted_values, value_starts, line))
        } else if line < newest - group_size {
          item >= undecided or index.has_record(item)
        } else {
          table.is_tag(item)
        }
      }
    }

    (first, last) = group(newest, count)
    for bucket in buckets[first..last] { index.buckets[bucket].prefetch(0) }
    (low, high) = group(newest - group_size, count)
    find_records(table, index.buckets, records, buckets[low..high], edit partners[low..high])
    (start, end) = group(newest - 2 * group_size, count)
    spec (found_records, earlier_values) = (partners, @wanted_values)
    prove if is_right {
      every line in start..high {
        partners[line] >= undecided or index.has_record(partners[line])
      }
    }

    if values.is_empty() {
      check_without_values(records, outline, starts[start..end + 1], edit partners[start..end])
    } else {
      check_with_values(
        records,
        outline,
        starts[start..end + 1],
        value_starts[start..end + 1],
        edit partners[start..end],
        edit @wanted_values,
      )
    }

    proof bounds_rise(value_starts, start)
    prove every line in 0..start {
      identical(
        part_of(@wanted_values, value_starts, line),
        part_of(earlier_values, value_starts, line),
      )
    }

    prove every line in start..end {
      if is_right {
        fits_if_close(
          index,
          keyed,
          line,
          partners[line],
          part_of(@wanted_values, value_starts, line),
        )
      }
    } by {
      checked_fits(
        index,
        keyed,
        line,
        found_records[line],
        partners[line],
        part_of(@wanted_values, value_starts, line),
      )
    }
  }

  spec checked = partners
  prove every line, partner in checked {
    if is_right
        and partner < undecided
        and are_close(
          index.margins,
          @wanted_values,
          values,
          value_starts[line],
          value_starts[line + 1],
        ) {
      index.is_partner(partner, keyed, line)
    }
  } by {
    unfold fits_if_close(index, keyed, line, partner, part_of(@wanted_values, value_starts, line))
  }

  if estimates.surely_allow_all(index.margins, @wanted_values[..values.size], values) { return }
  for line in 0..count {
    if partners[line] == absent { continue }
    for at in Int(value_starts[line])..Int(value_starts[line + 1]) {
      invariant are_close(index.margins, @wanted_values, values, value_starts[line], at)

      if not index.margins.surely_allow(@wanted_values[at], values[at]) {
        partners[line] = undecided
        break
      }
    }
  }
}

const group_size = 32

// Returns the part of the group at `start` that's among the lines `0..count`.
inline fn group(start: Int, count: Size) -> (Size, Size) {
  (start.clamp(0, count), (start + group_size).clamp(0, count))
}

// Replaces each record with its line, if it has the right outline.
simd fn check_without_values(records: [u8], outline: [u8], starts: [u32], edit found: [u32]) {
  require starts.size == found.size + 1
  claim every line, partner in found {
    is_checked(records, (old found)[line], partner, part_of(outline, starts, line), [])
  }

  for line in 0..found.size {
    if found[line] >= undecided { continue }
    found[line] = line_with_outline(records, found[line], outline, starts[line], starts[line + 1])
      else undecided
  }
}

// The same, but it also copies each such record's targets to `values`.
simd fn check_with_values(
  records: [u8],
  outline: [u8],
  starts: [u32],
  value_starts: [u32],
  edit found: [u32],
  edit values: [F64],
) {
  require starts.size == found.size + 1, value_starts.size == found.size + 1
  proved require are_bounds(starts)
    and are_bounds(value_starts)
    and (found.size == 0 or value_starts[found.size] <= values.size)
  claim every line, partner in found {
    is_checked(
      records,
      (old found)[line],
      partner,
      part_of(outline, starts, line),
      part_of(values, value_starts, line),
    )
  }

  claim every at, value in values { at >= value_starts[0] or identical(value, (old values)[at]) }

  for line in 0..found.size {
    invariant every at, value in values {
      at >= value_starts[0] or identical(value, (old values)[at])
    }

    (record, start, end) = (found[line], Int(starts[line]), Int(starts[line + 1]))
    if record >= undecided { continue }
    partner = line_with_outline(records, record, outline, start, end) else {
      found[line] = undecided
      continue
    }

    found[line] = partner
    copy_values(
      records,
      unit * Int(record) + header_size + end - start,
      edit values,
      value_starts[line],
      value_starts[line + 1],
    )
    proof bounds_rise(value_starts, line)
  }
}

// Replaces each tag with the only record that has it.
simd fn find_records(table: Table, all: [Bucket], records: [u8], buckets: [u32], edit tags: [u32]) {
  require buckets.size == tags.size
  claim every line, record in tags {
    is_found(table, all, buckets[line], (old tags)[line], record)
  }

  for line in 0..tags.size {
    edit tag = tags[line]
    bucket = all[buckets[line]]
    tagged = table.tagged_slots(bucket, tag)
    if tagged.count_ones() != 1 or bucket[bucket_size - 1] != 0 {
      tag = if tagged == 0 and bucket[bucket_size - 1] == 0 { absent } else { undecided }
      continue
    }

    proof tag_leaves_record(table, bucket[tagged.trailing_zeros()], tag)
    tag ^= bucket[tagged.trailing_zeros()]
    records.prefetch(unit * Int(tag))
    records.prefetch(unit * Int(tag) + block_size)
  }
}

const value_lanes = 4

// Fills `values[start..end]`, and may overwrite a few more.
inline fn copy_values(records: [u8], from: Size, edit values: [F64], start: Size, end: Size) {
  claim if start <= end {
    end <= values.size and has_floats(records, from, values[start..end])
  }

  claim every at, value in values { at >= start or identical(value, (old values)[at]) }

  copy_lanes(records, from, edit values, start)
  if end - start <= value_lanes { return }
  for done in value_lanes..end - start by value_lanes {
    invariant start + done <= values.size and has_floats(records, from, values[start..start + done])

    copy_lanes(records, from + 8 * done, edit values, start + done)
  }
}

inline fn copy_lanes(records: [u8], from: Size, edit values: [F64], to: Size) {
  claim to + value_lanes <= values.size and has_floats(records, from, values[to..to + value_lanes])
  claim every at, value in values { at >= to or identical(value, (old values)[at]) }

  source = records[from..from + 8 * value_lanes]
  edit target = values[to..to + value_lanes]
  for lane in 0..value_lanes { target[lane] = F64.from_bits(source.load_le64(8 * lane)) }
}

// Returns the record's line, if it has the outline that's at `start..end`.
inline fn line_with_outline(
  records: [u8],
  record: u32,
  outline: [u8],
  start: Size,
  end: Size,
) -> u32? {
  claim if result is some(line) and start <= end {
    end <= outline.size
      and line == number_at(records, record)
      and appears_at(records, outline[start..end], unit * record + header_size)
  }

  (from, size) = (unit * Int(record), end - start)
  (wanted, block) =
    (records[from..from + header_size + block_size], outline[start..start + block_size])
  same = masks.bitmask_x64(lane => wanted[header_size + lane] != block[lane]).trailing_zeros()
  if same < size
      and not scanning.share_padded_prefix(records[from + header_size..], outline[start..], size) {
    return none
  }

  wanted.load_le32(0)
}

// Why the bytes that the masks keep are the batch's outline.
part of outlines

spec fn is_spaced(text: [u8], at: Int, end: Int, policy: Policy) -> Bool {
  if policy.ignores_spacing { means(:token_or_separator, text, at) } else { at < end }
}

// `end` is where the batch ends in the padded text, once it has its last line break.
spec fn is_kept(text: [u8], at: Int, end: Int, policy: Policy) -> Bool {
  is_spaced(text, at, end, policy) and (policy.tolerance is none or not is_cut_out(text, at))
}

spec fn kept_bytes(text: [u8], to: Int, end: Int, policy: Policy) -> [u8] {
  require to <= text.size

  if to <= 64 { return [] }
  kept_bytes(text, to - 1, end, policy)
    + if is_kept(text, to - 1, end, policy) { [tidied(text[to - 1], policy)] } else { [] }
}

proof fn packs_kept(kept: [u64], text: [u8], count: Int, end: Int, policy: Policy) {
  bytes = kept_bytes(text, 64 + count, end, policy)

  require 0 <= count <= text.size - 64,
    every at in 0..count { is_set(kept, at) == is_kept(text, 64 + at, end, policy) }

  claim bytes.size == set_bits(kept, count).size
    and every index, at in set_bits(kept, count) { bytes[index] == tidied(text[64 + at], policy) }

  if count > 0 { packs_kept(kept, text, count - 1, end, policy) }
}

spec fn is_token(text: [u8], from: Int, to: Int) -> Bool {
  from < to
    and is_gap(text, from - 1)
    and is_gap(text, to)
    and every at in from..to { not plain.is_space(text[at]) }
}

proof fn sees_points(text: [u8], from: Int, to: Int, at: Int) {
  require is_token(text, from, to), from <= at <= to
  claim is_after_point(text, at - 1) == text[from..at].has('.')

  if at > from { sees_points(text, from, to, at - 1) }
}

proof fn sees_later_points(text: [u8], from: Int, to: Int, at: Int) {
  require is_token(text, from, to), from <= at <= to
  decreases to - at
  claim is_before_point(text, at) == text[at..to].has('.')

  if at < to { sees_later_points(text, from, to, at + 1) }
}

proof fn keeps_token(text: [u8], from: Int, to: Int, at: Int, end: Int, policy: Policy) {
  require is_token(text, from, to), 64 <= from <= at <= to <= end
  claim kept_bytes(text, at, end, policy)
    == kept_bytes(text, from, end, policy)
      + if not is_decimal(text[from..to], policy) {
        plain_outlines.lowered(text[from..at], policy)
      } else if is_after_point(text, at - 1) {
        ['.']
      } else {
        []
      }

  if at == from { return }
  keeps_token(text, from, to, at - 1, end, policy)
  sees_points(text, from, to, at)
  sees_later_points(text, from, to, at)
}

// Whether the separator after the last token is still to be kept, when spacing is ignored.
spec fn is_owed(text: [u8], at: Int, policy: Policy) -> Bool {
  policy.ignores_spacing and not is_after_break(text, at - 1)
}

proof fn keeps_rest(text: [u8], at: Int, end: Int, policy: Policy) {
  rest = plain.split(text[at..end], policy.ignores_spacing, is_owed(text, at, policy))
  is_early = is_owed(text, at, policy) and at < end and is_in_token(text, at)

  require 64 <= at <= end <= text.size,
    text[end - 1] == '\n',
    is_gap(text, at - 1) or is_gap(text, at)
  decreases end - at

  // The space before a token is kept a byte sooner than `split` lists it.
  claim rest.size >= Int(is_early)
    and kept_bytes(text, end, end, policy)
      == kept_bytes(text, at, end, policy) + outline_of(rest[Int(is_early)..], policy)

  if at == end { return }
  size = max(plain.token_size(text[at..end]), 1)
  next = at + size
  prove text[at..end][size..] == text[next..end]
  later = plain.split(text[next..end], policy.ignores_spacing, is_owed(text, next, policy))
  if is_in_token(text, at) {
    finds_token(text, at, end)
    keeps_token(text, at, next, next, end, policy)
    sees_points(text, at, next, next)
    prove rest[Int(is_early)..] == [Atom.token(text[at..next])] + later
  }

  keeps_rest(text, next, end, policy)
  cases is_in_token(text, at), text[at] == '\n', policy.ignores_spacing, is_owed(text, at, policy)
}

proof fn finds_token(text: [u8], at: Int, end: Int) {
  size = plain.token_size(text[at..end])

  require 0 < at < end <= text.size,
    text[end - 1] == '\n',
    is_gap(text, at - 1),
    is_in_token(text, at)

  claim at + size < end
    and is_token(text, at, at + size)
    and text[at..end][..size] == text[at..at + size]
}

spec fn end_of(batch: [u8]) -> Int { 64 + ended(batch).size }

proof fn keeps_batch(batch: [u8], policy: Policy) {
  (text, end) = (padded(batch), end_of(batch))
  claim kept_bytes(text, text.size - 64, end, policy)
    == outline_of(plain.atoms(ended(batch), policy), policy)

  prove text[64..end] == ended(batch)
  keeps_rest(text, 64, end, policy)
  prove every at in end..text.size - 63 {
    kept_bytes(text, at, end, policy) == kept_bytes(text, end, end, policy)
  }
}

// Whether the masks of the batch's blocks keep the white space that they should.
spec fn are_spaced(kept: [u64], batch: [u8], policy: Policy) -> Bool {
  padded(batch).size == 64 * kept.size and every at in 64..64 * kept.size - 64 {
    is_set(kept, at) == is_spaced(padded(batch), at, end_of(batch), policy)
  }
}

spec fn are_kept(kept: [u64], batch: [u8], policy: Policy) -> Bool {
  padded(batch).size == 64 * kept.size and every at in 64..64 * kept.size - 64 {
    is_set(kept, at) == is_kept(padded(batch), at, end_of(batch), policy)
  }
}

proof fn separators_are_spaced(kept: [u64], batch: [u8], policy: Policy) {
  require policy.ignores_spacing, padded(batch).size == 64 * kept.size
  require every block in 1..kept.size - 1 {
    is_mask(kept[block], :token_or_separator, padded(batch), block)
  }

  claim are_spaced(kept, batch, policy)
}

proof fn all_is_spaced(kept: [u64], batch: [u8], policy: Policy) {
  last = all_bits >> (63 - batch.size % 64) >> Int(plain.is_line_start(batch, batch.size))

  require not policy.ignores_spacing, padded(batch).size == 64 * kept.size
  require every block, mask in kept {
    mask == if block == kept.size - 2 { last } else { all_bits }
  }

  claim are_spaced(kept, batch, policy)

  prove every lane in 0..64 {
    has_bit(all_bits, lane)
      and has_bit(last, lane) == (lane < batch.size % 64 + ended(batch).size - batch.size)
  }
}

proof fn cut_is_kept(whole: [u64], kept: [u64], batch: [u8], policy: Policy) {
  require policy.tolerance is not none, are_spaced(whole, batch, policy), kept.size == whole.size
  require every block in 1..kept.size - 1 {
    is_cut_mask(kept[block], whole[block], padded(batch), block)
  }

  claim are_kept(kept, batch, policy)
}

proof fn packs_outline(kept: [u64], copied: [u8], batch: [u8], policy: Policy) {
  outline = outline_of(plain.atoms(ended(batch), policy), policy)
  inner = kept[1..kept.size - 1]

  require are_kept(kept, batch, policy), is_tidy_copy(copied, padded(batch), policy)

  claim outline.size == set_bits(inner, 64 * inner.size).size
    and every index, at in set_bits(inner, 64 * inner.size) { outline[index] == copied[64 + at] }

  packs_kept(inner, padded(batch), 64 * inner.size, end_of(batch), policy)
  keeps_batch(batch, policy)
}

// The tokens of `copied` whose first points come before `to`.
spec fn decimals_before(text: [u8], copied: [u8], to: Int) -> [List<u8>] {
  if to <= 0 { return [] }
  decimals_before(text, copied, to - 1)
    + if means(:first_point, text, to - 1) { [estimates.token_at(copied, to - 1)] } else { [] }
}

proof fn lists_token(text: [u8], copied: [u8], from: Int, to: Int, at: Int, policy: Policy) {
  require is_token(text, from, to), from <= at <= to, is_tidy_copy(copied, text, policy)
  claim decimals_before(text, copied, at)
    == decimals_before(text, copied, from)
      + if is_after_point(text, at - 1) {
        [plain_outlines.lowered(text[from..to], policy)]
      } else {
        []
      }

  if at == from { return }
  lists_token(text, copied, from, to, at - 1, policy)
}

proof fn lists_rest(text: [u8], copied: [u8], at: Int, end: Int, policy: Policy, owes: Bool) {
  rest = plain.split(text[at..end], policy.ignores_spacing, owes)

  require 64 <= at <= end <= text.size,
    text[end - 1] == '\n',
    is_gap(text, at - 1) or is_gap(text, at)
  require is_tidy_copy(copied, text, policy), policy.tolerance is not none
  decreases end - at

  claim decimals_before(text, copied, end)
    == decimals_before(text, copied, at) + decimals_of(rest, policy)

  unfold decimals_of(rest, policy) 2
  if at == end { return }
  size = max(plain.token_size(text[at..end]), 1)
  prove text[at..end][size..] == text[at + size..end]
  if is_in_token(text, at) {
    finds_token(text, at, end)
    lists_token(text, copied, at, at + size, at + size, policy)
    sees_points(text, at, at + size, at + size)
  }

  lists_rest(text, copied, at + size, end, policy, false)
  lists_rest(text, copied, at + size, end, policy, true)
  cases is_in_token(text, at), text[at] == '\n', policy.ignores_spacing, owes
}

proof fn lists_points(points: [u64], text: [u8], copied: [u8], to: Int) {
  decimals = decimals_before(text, copied, to)

  require every at in 0..to { is_set(points, at) == means(:first_point, text, at) }

  claim decimals.size == set_bits(points, to).size and every index, at in set_bits(points, to) {
    decimals[index] == estimates.token_at(copied, at)
  }

  if to > 0 { lists_points(points, text, copied, to - 1) }
}

proof fn lists_decimals(points: [u64], copied: [u8], batch: [u8], policy: Policy) {
  (text, end) = (padded(batch), end_of(batch))
  decimals = decimals_of(plain.atoms(ended(batch), policy), policy)

  require are_masks(points, :first_point, text),
    is_tidy_copy(copied, text, policy),
    policy.tolerance is not none

  claim decimals.size == set_bits(points, 64 * points.size).size
    and every index, at in set_bits(points, 64 * points.size) {
      copied.get(at) == '.' and decimals[index] == estimates.token_at(copied, at)
    }

  lists_points(points, text, copied, text.size)
  lists_rest(text, copied, 64, end, policy, false)
  prove every at in 0..65 { decimals_before(text, copied, at).size == 0 }
  prove every at in end..text.size + 1 {
    decimals_before(text, copied, at) == decimals_before(text, copied, end)
  }
}

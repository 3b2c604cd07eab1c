part of rules

pub proof fn whole_is_a_number(token: [u8]) {
  require is_whole(token)
  claim is_number(token) and value_of(token) == whole_value(token) * plain_numbers.scale(0)

  unfold value_of(token)
  prove plain_numbers.mantissa(token) == plain_numbers.unsigned(token)
  prove plain_numbers.digits_in(plain_numbers.unsigned(token)) == plain_numbers.unsigned(token)
}

proof fn digits_have_one_case(whole: [u8], other: [u8]) {
  require is_whole(whole), plain.equal_in_any_case(whole, other)
  claim whole == other

  prove every byte in whole { byte <= '9' }
}

proof fn drops_spacing(expected: [u8], output: [u8], policy: Policy, is_owed: Bool) {
  (wanted, found) = (plain.split(expected, false, false), plain.split(output, false, false))

  require plain.all_match(wanted, found, policy)
  decreases expected.size

  claim plain.all_match(
    plain.split(expected, true, is_owed),
    plain.split(output, true, is_owed),
    policy,
  )

  if expected.size == 0 or output.size == 0 { return }
  (left, right) =
    (expected[max(plain.token_size(expected), 1)..], output[max(plain.token_size(output), 1)..])
  prove plain.piece_matches(wanted[0], found[0], policy)
  prove wanted == wanted[..1] + plain.split(left, false, false)
    and found == found[..1] + plain.split(right, false, false)
  splitting.joins_matches(
    wanted[..1],
    plain.split(left, false, false),
    found[..1],
    plain.split(right, false, false),
    policy,
  )
  drops_spacing(
    left,
    right,
    policy,
    if plain.is_blank(expected[0]) { is_owed } else { expected[0] != '\n' },
  )
  cases expected[0] == '\n', plain.is_space(expected[0])
}

spec fn tokens_among(pieces: [plain.Piece]) -> [List<u8>] {
  if pieces.size == 0 { return [] }
  if pieces[0] is :token(token) {
    [token] + tokens_among(pieces[1..])
  } else {
    tokens_among(pieces[1..])
  }
}

proof fn keeps_tokens(text: [u8], is_loose: Bool, is_owed: Bool) {
  decreases text.size
  claim tokens_among(plain.split(text, is_loose, is_owed)) == tokens(text)

  if text.size == 0 { return }
  rest = text[max(plain.token_size(text), 1)..]
  keeps_tokens(rest, is_loose, false)
  keeps_tokens(rest, is_loose, true)
  unfold tokens_among(plain.split(text, is_loose, is_owed)) 2
  cases text[0] == '\n', plain.is_space(text[0]), is_owed
}

proof fn pairs_tokens(expected: [plain.Piece], output: [plain.Piece], policy: Policy) {
  (wanted, found) = (tokens_among(expected), tokens_among(output))

  require plain.all_match(expected, output, policy)

  claim wanted.size == found.size
    and every at in 0..wanted.size { plain.token_matches(wanted[at], found[at], policy) }

  if expected.size == 0 { return }
  prove plain.piece_matches(expected[0], output[0], policy)
  pairs_tokens(expected[1..], output[1..], policy)
}

spec fn token_total(lines: [List<u8>]) -> Int { lines.sum(line => tokens(line).size) }

proof fn joins_tokens(text: [u8], at: Int) {
  require splitting.is_cut(text, at)
  decreases at
  claim tokens(text).size == tokens(text[..at]).size + tokens(text[at..]).size

  if at == 0 { return }
  size = max(plain.token_size(text), 1)
  prove size <= at and plain.token_size(text[..at]) == plain.token_size(text)
  joins_tokens(text[size..], at - size)
  prove text[..at][size..] == text[size..][..at - size] and text[size..][at - size..] == text[at..]
}

proof fn blanks_have_no_tokens(line: [u8]) {
  claim if plain.blanks_size(line) == line.size { tokens(line).size == 0 }

  if line.size > 0 { blanks_have_no_tokens(line[1..]) }
}

proof fn counts_by_line(text: [u8], policy: Policy) {
  decreases text.size
  claim tokens(text).size == token_total(plain.lines_of(text, policy))

  if text.size == 0 { return }
  line = line_facts.first_line(text)
  joins_tokens(text, line.size)
  prove tokens(text[line.size..]) == tokens(line_facts.later_lines(text))
  blanks_have_no_tokens(line)
  counts_by_line(line_facts.later_lines(text), policy)
}

proof fn pairs_keep_tokens(wanted: [List<u8>], found: [List<u8>], policy: Policy) {
  is_kept = token_total(wanted) == token_total(found) and every line in wanted {
    any other in found { plain.passes(line, other, policy) }
  }

  require plain.can_pair(wanted, found, policy)

  claim is_kept

  unfold plain.can_pair(wanted, found, policy)
  prove every order: plain.Order {
    if is_permutation(order.lines, wanted) and plain.lines_pass(order.lines, found, policy) {
      is_kept
    }
  } by {
    lines_keep_tokens(order.lines, found, policy)
    prove every line in wanted { order.lines.has(line) }
  }
}

proof fn lines_keep_tokens(wanted: [List<u8>], found: [List<u8>], policy: Policy) {
  require plain.lines_pass(wanted, found, policy)
  claim token_total(wanted) == token_total(found)

  if wanted.size == 0 { return }
  every_token_counts(wanted[0], found[0], policy)
  lines_keep_tokens(wanted[1..], found[1..], policy)
}

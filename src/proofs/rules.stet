part of rules

pub proof fn integer_is_whole(token: [u8]) {
  require is_integer(token)
  claim is_whole(token) and value_of(token) == integer_value(token) * plain_numbers.scale(0)

  unfold value_of(token)
}

proof fn stop_keeps_whole(count: [u8]) {
  (stopped, digits) = (count + ['.'], plain_numbers.unsigned(count))

  require is_integer(count)

  claim is_whole(stopped) and value_of(stopped) == integer_value(count) * scale(0)

  prove plain_numbers.mantissa(stopped) == digits + ['.']
  prove plain_numbers.digits_in(digits + ['.']) == digits
  unfold value_of(stopped)
}

proof fn drops_spacing(expected: [u8], output: [u8], policy: Policy, is_owed: Bool) {
  (wanted, found) = (plain.split(expected, false, false), plain.split(output, false, false))

  require plain.all_match(wanted, found, policy)
  decreases expected.size

  claim plain.all_match(
    plain.split(expected, true, is_owed),
    plain.split(output, true, is_owed),
    policy,
  )

  if expected.size == 0 or output.size == 0 { return }
  (left, right) =
    (expected[max(plain.token_size(expected), 1)..], output[max(plain.token_size(output), 1)..])
  drops_spacing(
    left,
    right,
    policy,
    if plain.is_blank(expected[0]) { is_owed } else { expected[0] != '\n' },
  )
}

spec fn tokens_among(atoms: [plain.Atom]) -> [List<u8>] {
  if atoms.size == 0 { return [] }
  if atoms[0] is :token(token) {
    [token] + tokens_among(atoms[1..])
  } else {
    tokens_among(atoms[1..])
  }
}

proof fn keeps_tokens(text: [u8], is_loose: Bool, is_owed: Bool) {
  decreases text.size
  claim tokens_among(plain.split(text, is_loose, is_owed)) == tokens(text)

  if text.size == 0 { return }
  rest = text[max(plain.token_size(text), 1)..]
  keeps_tokens(rest, is_loose, false)
  keeps_tokens(rest, is_loose, true)
  unfold tokens_among(plain.split(text, is_loose, is_owed)) 2
  cases text[0] == '\n', plain.is_space(text[0]), is_owed
}

proof fn pairs_tokens(expected: [plain.Atom], output: [plain.Atom], policy: Policy) {
  (wanted, found) = (tokens_among(expected), tokens_among(output))

  require plain.all_match(expected, output, policy)

  claim wanted.size == found.size
    and every at in 0..wanted.size { plain.token_matches(wanted[at], found[at], policy) }

  if expected.size == 0 { return }
  pairs_tokens(expected[1..], output[1..], policy)
}

spec fn token_total(lines: [List<u8>]) -> Int { lines.sum(line => tokens(line).size) }

pub proof fn joins_tokens(text: [u8], at: Int) {
  require splitting.is_cut(text, at)
  decreases at
  claim tokens(text).size == tokens(text[..at]).size + tokens(text[at..]).size

  if at == 0 { return }
  size = max(plain.token_size(text), 1)
  joins_tokens(text[size..], at - size)
}

proof fn counts_by_line(text: [u8], policy: Policy) {
  decreases text.size
  claim tokens(text).size == token_total(plain.lines_of(text, policy))

  if text.size == 0 { return }
  line = line_facts.first_line(text)
  joins_tokens(text, line.size)
  counts_by_line(line_facts.later_lines(text), policy)
}

proof fn pairs_keep_tokens(wanted: [List<u8>], found: [List<u8>], policy: Policy) {
  is_kept = token_total(wanted) == token_total(found) and every line in wanted {
    any other in found { plain.passes(line, other, policy) }
  }

  require plain.can_pair(wanted, found, policy)

  claim is_kept

  prove every order: plain.Order {
    if is_permutation(order.lines, wanted) and plain.lines_pass(order.lines, found, policy) {
      is_kept
    }
  } by {
    lines_keep_tokens(order.lines, found, policy)
  }
}

proof fn lines_keep_tokens(wanted: [List<u8>], found: [List<u8>], policy: Policy) {
  require plain.lines_pass(wanted, found, policy)
  claim token_total(wanted) == token_total(found)

  if wanted.size == 0 { return }
  every_token_counts(wanted[0], found[0], policy)
  lines_keep_tokens(wanted[1..], found[1..], policy)
}

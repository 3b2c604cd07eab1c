part of layouts

spec fn have_one_value(left: [u8], right: [u8]) -> Bool {
  is_number(left) and is_number(right) and value_of(left) == value_of(right)
}

spec fn is_ascii(text: [u8]) -> Bool {
  every byte in text { byte < 128 }
}

spec fn is_token(text: [u8]) -> Bool {
  every byte in text { not plain.is_space(byte) }
}

spec fn is_spelling(spelling: [u8], token: [u8]) -> Bool {
  is_token(spelling) and (token == spelling or have_one_value(token, spelling))
}

proof fn appends(first: [u8], first_copy: [u8], second: [u8], second_copy: [u8]) {
  require passes(first, first_copy, by_value), passes(second, second_copy, by_value)
  require splitting.is_cut(first + second, first.size),
    splitting.is_cut(first_copy + second_copy, first_copy.size)
  claim passes(first + second, first_copy + second_copy, by_value)

  splitting.cuts(first + second, first.size, false, false)
  splitting.cuts(first_copy + second_copy, first_copy.size, false, false)
}

proof fn appends_token(text: [u8], text_copy: [u8], token: [u8], spelling: [u8]) {
  require passes(text, text_copy, by_value), is_token(token), is_spelling(spelling, token)
  require token.size == 0
    or (plain.is_space(text.last() else ' ') and plain.is_space(text_copy.last() else ' '))
  claim passes(text + token, text_copy + spelling, by_value)

  appends(text, text_copy, token, spelling)
}

proof fn adds_point(token: [u8], end: Int) {
  spelling = token[..end] + ['.'] + token[end..]

  require is_number(token),
    not token.has('.'),
    end == (token.find_where(byte => byte is 'e' | 'E') else token.size)

  claim have_one_value(token, spelling)

  (digits, rest) = (plain_numbers.mantissa(token), plain_numbers.suffix(token))
  prove digits.size > 0 and end == token.size - rest.size and not digits.has('.')
  prove plain_numbers.unsigned(spelling) == digits + ['.'] + rest
  prove plain_numbers.mantissa(spelling) == digits + ['.']
    and plain_numbers.suffix(spelling) == rest
}

proof fn prints_integer(number: Int) {
  spelling = signed_decimal(number)

  require Int.min_value() < number <= Int.max_value()

  claim is_token(spelling)
    and is_number(spelling)
    and value_of(spelling) == number * plain_numbers.scale(0)

  decimal_back(number.abs())
  rules.integer_is_whole(spelling)
}

// A line matches whatever its respelling does.
pub proof fn respelling_is_safe(expected: [u8], line: [u8], respelled: [u8], policy: Policy) {
  require policy.tolerance is not none,
    passes(line, respelled, by_value),
    needs_no_folding(expected, policy)
  claim if passes(expected, respelled, policy) { passes(expected, line, policy) }

  if not passes(expected, respelled, policy) { return }
  line_outlines.tokens_need_no_folding(expected, policy, false)
  spaced = Policy { ..by_value, ignores_spacing: policy.ignores_spacing }
  rules.loosening_keeps_a_pass(line, respelled, by_value, spaced)
  (wanted, found, spelled) =
    (atoms(expected, policy), atoms(line, policy), atoms(respelled, policy))
  prove every at in 0..wanted.size { plain.atom_matches(wanted[at], found[at], policy) } by {
    if wanted[at] is :token(left)
        and found[at] is :token(right)
        and spelled[at] is :token(spelling) {
      unfold plain.token_matches(right, spelling, spaced)
      if right != spelling { only_value_counts(left, right, spelling, policy) }
    }
  }
}

proof fn only_value_counts(expected: [u8], token: [u8], spelling: [u8], policy: Policy) {
  require policy.tolerance is not none,
    have_one_value(token, spelling),
    plain.token_matches(expected, spelling, policy)
  require needs_no_folding(expected, policy)
  claim plain.token_matches(expected, token, policy)

  if expected.equals_no_case_ascii(spelling) { outline_facts.case_keeps_value(expected, spelling) }
}

proof fn number_is_ascii(token: [u8]) {
  require is_number(token)
  claim every byte in token { byte < 128 }
}

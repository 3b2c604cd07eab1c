part of rules

proof fn whole_is_a_number(token: [u8]) {
  require is_whole(token)
  claim is_number(token) and value_of(token) == whole_value(token) * plain_numbers.scale(0)

  unfold value_of(token)
  prove plain_numbers.mantissa(token) == plain_numbers.unsigned(token)
  prove plain_numbers.digits_in(plain_numbers.unsigned(token)) == plain_numbers.unsigned(token)
}

proof fn digits_have_one_case(whole: [u8], other: [u8]) {
  require is_whole(whole), plain.equal_in_any_case(whole, other)
  claim whole == other

  prove every byte in whole { byte <= '9' }
}

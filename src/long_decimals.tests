type Power = Int where 0 <= it <= 8

fn long(value: Int, exponent: Int = 0) -> LongDecimal {
  digits = "{value.abs()}".bytes.reversed().map(byte => byte - '0')
  LongDecimal { sign: value.sign(), digits, exponent }
}

test "a sum has the sign that integers give it" (terms: List<(i16, Power)>) {
  total = terms.sum(((value, power)) => value * 10.pow(power))
  decimals = terms.map(((value, power)) => long(value, power))
  expect sign_of_sum(decimals) == total.sign()
  for remainder in -1..=1 {
    expect sign_of_sum(decimals + [long(remainder - total)]) == remainder
  }
}

test "a product is the one that integers give" (left: i32, right: i16) {
  expect sign_of_sum([long(left, 3).times(long(right, -5)), long(-Int(left) * right, -2)]) == 0
}

test "exponents that are far apart cost nothing" {
  far = 999_999_999_999_999_999
  expect sign_of_sum([long(1, far), long(-1, far), long(-1, -far)]) == -1
  expect sign_of_sum([long(1, far), long(-9), long(-9, -far)]) == 1
}

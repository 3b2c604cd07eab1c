// Exact arithmetic on decimals of any length. The work depends on how many digits are written, and
// not on the exponents, so a token such as 1e999999999 costs no more than any other.

// The value is sign * digits * 10^exponent. The least significant digit comes first.
pub data LongDecimal { sign: Int, digits: List<u8>, exponent: Int }

pub fn LongDecimal.with_sign(self, sign: Int) -> LongDecimal { LongDecimal { ..self, sign } }

pub fn LongDecimal.negated(self) -> LongDecimal { @with_sign(-@sign) }

pub fn LongDecimal.times(self, other: LongDecimal) -> LongDecimal {
  var digits = List.filled(@digits.size + other.digits.size, u8(0))
  for place, digit in @digits {
    var carry = 0
    for other_place, other_digit in other.digits {
      carry += Int(digits[place + other_place]) + Int(digit) * other_digit
      digits[place + other_place] = u8(carry % 10)
      carry /= 10
    }

    digits[place + other.digits.size] = u8(carry)
  }

  LongDecimal { sign: @sign * other.sign, digits, exponent: @exponent + other.exponent }
}

// Returns the signed digit that counts 10^power, which is 0 outside the written digits.
fn LongDecimal.digit_at(self, power: Int) -> Int {
  @sign * Int(@digits.get(power - @exponent) else 0)
}

// Returns the highest power below `power` that has a written digit.
fn LongDecimal.next_power(self, power: Int) -> Int? {
  if power > @exponent { min(power, @exponent + @digits.size) - 1 } else { none }
}

// Returns -1, 0 or 1. It adds from the highest digit down, until the rest can't change the sign.
pub fn sign_of_sum(terms: [LongDecimal]) -> Int {
  var total = 0, power = Int.max_value()
  while total.abs() < terms.size {
    if total == 0 {
      power = terms.filter_map(term => term.next_power(power)).max() else return 0
    } else {
      power -= 1
    }

    total = total * 10 + terms.sum(term => term.digit_at(power))
  }

  total.sign()
}

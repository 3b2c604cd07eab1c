// Exact arithmetic on decimals of any length. The work depends on how many digits are written, and
// not on the exponents, so a token such as 1e999999999 costs no more than any other.
import ./plain_numbers { scale, ten_to }

part proofs/long_decimals

// The value is sign * digits * 10^exponent. The least significant digit comes first.
pub data LongDecimal { sign: Int, digits: List<u8>, exponent: Int }

// The number that the digits spell, divided by 10^place and rounded down.
pub spec fn digits_from(digits: [u8], place: Int) -> Int {
  decreases digits.size - place
  claim result >= 0

  if place >= digits.size { return 0 }
  (if place < 0 { 0 } else { Int(digits[place]) }) + 10 * digits_from(digits, place + 1)
}

pub spec fn LongDecimal.magnitude(self) -> Int { digits_from(@digits, 0) * scale(@exponent) }

pub spec fn LongDecimal.value(self) -> Int { @sign * @magnitude() }

// Every written digit counts a lower power of ten than this.
pub spec fn LongDecimal.top_power(self) -> Int { @exponent + @digits.size }

pub spec fn LongDecimal.is_valid(self) -> Bool {
  -1 <= @sign <= 1 and every digit in @digits { digit <= 9 }
}

pub fn LongDecimal.with_sign(self, sign: Int) -> LongDecimal { LongDecimal { ..self, sign } }

pub fn LongDecimal.negated(self) -> LongDecimal { @with_sign(-@sign) }

pub fn LongDecimal.times(self, other: LongDecimal) -> LongDecimal {
  proved require @is_valid() and other.is_valid()
  claim result.is_valid() and result.sign == @sign * other.sign
  claim result.magnitude() * scale(0) == @magnitude() * other.magnitude()
  claim result.top_power() == @top_power() + other.top_power()

  var digits = List.filled(@digits.size + other.digits.size, u8(0))
  for place, digit in @digits {
    invariant every sum in digits { sum <= 9 }
    invariant every at in place + other.digits.size..digits.size { digits[at] == 0 }
    invariant digits_below(digits, digits.size)
      == digits_below(@digits, place) * digits_below(other.digits, other.digits.size)

    spec earlier_rows = digits_below(digits, digits.size)
    var carry = 0
    for other_place, other_digit in other.digits {
      invariant digits_below(digits, digits.size) + carry * ten_to(place + other_place)
        == earlier_rows + digit * ten_to(place) * digits_below(other.digits, other_place)

      proof adds_product(digits, place, digit, other.digits, other_place, carry)
      carry += Int(digits[place + other_place]) + Int(digit) * other_digit
      digits[place + other_place] = u8(carry % 10)
      carry /= 10
    }

    proof replaces_digit(digits, place + other.digits.size, u8(carry), digits.size)
    digits[place + other.digits.size] = u8(carry)
  }

  proof {
    splits_at(digits, digits.size)
    splits_at(@digits, @digits.size)
    splits_at(other.digits, other.digits.size)
    if @exponent + other.exponent >= -(1 << 63) {
      plain_numbers.scales_multiply(@exponent, other.exponent)
    }
  }

  LongDecimal { sign: @sign * other.sign, digits, exponent: @exponent + other.exponent }
}

// Returns the signed digit that counts 10^power, which is 0 outside the written digits.
fn LongDecimal.digit_at(self, power: Int) -> Int {
  @sign * Int(@digits.get(power - @exponent) else 0)
}

// Writes a number that compares as this one does with any that fits in `places` digits on each side
// of the point. A single 0 or 1 at each end stands for all the digits beyond those.
pub fn LongDecimal.abridged(self, places: Int) -> Text {
  below = @digits[..(-places - @exponent).clamp(0, @digits.size)]
  above = @digits[(places - @exponent).clamp(0, @digits.size)..]
  var text = if @sign < 0 { "-" } else { "" }
  text.add_int(Int(above.any(digit => digit != 0)))
  for power in reverse -places..places { text.add_int(@digit_at(power).abs()) }
  text.add_int(Int(below.any(digit => digit != 0)))
  "{text}e-{places + 1}"
}

// Returns the highest power below `power` that has a written digit.
fn LongDecimal.next_power(self, power: Int) -> Int? {
  if power > @exponent { min(power, @exponent + @digits.size) - 1 } else { none }
}

// Returns -1, 0 or 1. It adds from the highest digit down, until the rest can't change the sign.
pub fn sign_of_sum(terms: [LongDecimal]) -> Int {
  proved require every term in terms { term.is_valid() and term.top_power() <= Int.max_value() }
  claim result == terms.sum(term => term.value()).sign()

  var total = 0, power = Int.max_value()
  while total.abs() < terms.size {
    invariant total == sum_from(terms, power)

    spec last_power = power
    if total == 0 {
      proof if every term in terms { power <= term.exponent } { sum_is_near(terms, power) }
      power = terms.filter_map(term => term.next_power(power)).max() else return 0
    } else {
      power -= 1
    }

    proof steps_down(terms, last_power, power)
    total = total * 10 + terms.sum(term => term.digit_at(power))
  }

  proof sum_is_near(terms, power)
  total.sign()
}

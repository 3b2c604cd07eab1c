part of long_decimals

spec fn digits_below(digits: [u8], place: Int) -> Int {
  require place <= digits.size
  claim if every digit in digits { digit == 0 } { result == 0 }

  if place <= 0 { return 0 }
  digits_below(digits, place - 1) + digits[place - 1] * ten_to(place - 1)
}

proof fn splits_at(digits: [u8], place: Int) {
  require 0 <= place <= digits.size
  claim digits_from(digits, 0)
    == digits_below(digits, place) + digits_from(digits, place) * ten_to(place)

  if place > 0 { splits_at(digits, place - 1) }
}

proof fn replaces_digit(digits: [u8], at: Int, digit: u8, place: Int) {
  require 0 <= at < digits.size, 0 <= place <= digits.size
  claim digits_below(digits.with_item_at(at, digit), place)
    == digits_below(digits, place)
      + if at < place { (Int(digit) - digits[at]) * ten_to(at) } else { 0 }

  if place > 0 { replaces_digit(digits, at, digit, place - 1) }
}

proof fn adds_product(
  digits: [u8],
  place: Int,
  digit: u8,
  other: [u8],
  other_place: Int,
  carry: Int,
) {
  at = place + other_place
  sum = carry + Int(digits[at]) + Int(digit) * other[other_place]

  require 0 <= place, 0 <= other_place < other.size, at < digits.size, carry >= 0

  claim digits_below(digits.with_item_at(at, u8(sum % 10)), digits.size)
      + sum / 10 * ten_to(at + 1)
      - digit * ten_to(place) * digits_below(other, other_place + 1)
    == digits_below(digits, digits.size)
      + carry * ten_to(at)
      - digit * ten_to(place) * digits_below(other, other_place)

  replaces_digit(digits, at, u8(sum % 10), digits.size)
  power_of_sum(10, place, other_place)
  prove ten_to(at + 1) == 10 * ten_to(at)
}

// How many times 10^power goes into the number, rounded toward 0.
spec fn LongDecimal.count_of(self, power: Int) -> Int {
  @sign * digits_from(@digits, power - @exponent)
}

spec fn sum_from(terms: [LongDecimal], power: Int) -> Int {
  terms.sum(term => term.count_of(power))
}

proof fn digits_are_near(digits: [u8], exponent: Int, power: Int) {
  rest =
    digits_from(digits, 0) * scale(exponent) - digits_from(digits, power - exponent) * scale(power)

  require min(exponent, power) >= -(1 << 63), every digit in digits { digit <= 9 }
  decreases (power - exponent).abs()

  claim 0 <= rest < scale(power)
  claim if power <= exponent { rest == 0 }

  if power < exponent {
    digits_are_near(digits, exponent, power + 1)
    plain_numbers.scale_up(power, power + 1)
  }

  if power > exponent {
    digits_are_near(digits, exponent, power - 1)
    plain_numbers.scale_up(power - 1, power)
    digit = digits_from(digits, power - 1 - exponent) - 10 * digits_from(digits, power - exponent)
    prove 0 <= digit <= 9
  }
}

// Each term's lower digits come to less than 10^power.
proof fn sum_is_near(terms: [LongDecimal], power: Int) {
  rest = terms.sum(term => term.value()) - sum_from(terms, power) * scale(power)

  require power >= -(1 << 63), every term in terms { term.is_valid() }

  claim rest.abs() <= terms.size * (scale(power) - 1)
  claim if every term in terms { power <= term.exponent } { rest == 0 }

  if terms.last() is some(last) {
    earlier = terms[..terms.size - 1]
    sum_is_near(earlier, power)
    digits_are_near(last.digits, last.exponent, power)
    prove sum_from(terms, power) == sum_from(earlier, power) + last.count_of(power)
  }
}

spec fn LongDecimal.has_no_digits(self, low: Int, high: Int) -> Bool {
  low >= high or high <= @exponent or @exponent + @digits.size <= low
}

proof fn adds_column(terms: [LongDecimal], power: Int) {
  claim sum_from(terms, power)
    == 10 * sum_from(terms, power + 1) + terms.sum(term => term.exact_digit(power))

  prove every term in terms {
    term.count_of(power) == 10 * term.count_of(power + 1) + term.exact_digit(power)
  }

  if terms.size > 0 { adds_column(terms[..terms.size - 1], power) }
}

spec fn LongDecimal.exact_digit(self, power: Int) -> Int {
  if 0 <= power - @exponent < @digits.size { @sign * @digits[power - @exponent] } else { 0 }
}

// While the total is 0, the columns that have no digits can be skipped.
proof fn steps_down(terms: [LongDecimal], from: Int, to: Int) {
  require to < from, to + 1 == from or sum_from(terms, from) == 0
  require every term in terms { term.has_no_digits(to + 1, from) }
  decreases from - to
  claim sum_from(terms, to) == 10 * sum_from(terms, from) + terms.sum(term => term.exact_digit(to))

  adds_column(terms, from - 1)
  if to + 1 < from { steps_down(terms, from - 1, to) }
}

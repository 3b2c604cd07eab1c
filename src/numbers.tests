import ./model
import ./samples

fn number(text: Str) -> Number { Number.parse(text) else panic("not a number") }

fn limit(text: Str) -> ShortDecimal { parse_limit(text) else panic("not a limit") }

fn is_close(expected: Str, found: Str, absolute: Str = "0", relative: Str = "0") -> Bool {
  tolerance = Tolerance { absolute: limit(absolute), relative: limit(relative) }
  tolerance.allows(number(expected), number(found))
}

test "the same tokens are numbers as in the model" {
  for text in samples.all_texts(["1", ".", "e", "-", "+"], 4)
      + ["nan", "inf", "0x1", "1_0", "1,5"] {
    expect (Number.parse(text) is none) == (model.value_of(text) is none)
  }
}

test "a number has the same value however it's written" {
  expect is_close("7", each("+7", "007", "7.", "7.000000000000000000000000", ".7E1", "700e-02"))
  expect is_close("0", each("-0", "0.0", "-0e99"))
}

test "an error that's exactly at the limit is allowed, and no more" {
  expect is_close("0.3", each("0.2", "0.4"), absolute: "0.1")
  expect not is_close("0.3", "0.4000000000000000000000000001", absolute: "0.1")
  expect not is_close("0.3", "0.19999999999999999", absolute: "0.1")
}

test "a relative error is a fraction of the expected number" {
  expect is_close("-200.0", each("-198", "-202"), relative: "0.01")
  expect not is_close("-198.0", "-200", relative: "0.01")
  expect not is_close("0.0", "1e-300", relative: "5")
}

test "whole numbers are exact at any length, whatever the tolerance" {
  digits = "9".repeat(each(0, 15, 17, 18, 19, 40, 400))
  expect is_close("{digits}1", "0{digits}1.0")
  expect not is_close("{digits}1", each("{digits}2", "{digits}1.001", "-{digits}1"), "1e9", "9")
}

test "huge exponents are compared exactly" {
  expect is_close("1e999999999999999999", "1.1e999999999999999999", relative: "0.1")
  expect not is_close("1.0", "1e999999999999999999", "1", "1")
  expect is_close("1.0", "1e-999999999999999999", absolute: "1")
  expect not is_close("1.0", "-1e-999999999999999999", absolute: "1")
  expect Number.parse(each("1e1000000000000000000", "1e-9223372036854775808")) is none
}

fn rounds_to(expected: Str, found: Str) -> Bool {
  Tolerance { allows_rounding: true }.allows(number(expected), number(found))
}

test "a rounded answer allows half a unit of its last digit, and no more" {
  // Each row has the answer, the two ends, and the start of a number that's just below the first.
  (expected, low, high, below) = each(
    ("2.33", "2.325", "2.335", "2.324"),
    ("2.50", "2.495", "2.505", "2.494"),
    ("1.5e3", "1450", "1550.", "1449."),
    ("15E+2", "1450", "1550.", "1449."),
    (".10e-1", "0.0095", "0.0105", "0.0094"),
    ("7e0", "6.5", "7.5", "6.4"),
    ("7.e0", "6.5", "7.5", "6.4"),
    ("1.{"0".repeat(30)}", "0.{"9".repeat(30)}5", "1.{"0".repeat(30)}5", "0.{"9".repeat(30)}4"),
  )

  (sign, run) = (each("", "-"), each(0, 12, 13, 14, 40))
  expect [low, high].all(found => rounds_to(sign + expected, sign + found))
  expect not rounds_to(sign + expected, "{sign}{below}{"9".repeat(run)}")
  expect not rounds_to(sign + expected, "{sign}{high}{"0".repeat(run)}1")
}

test "a rounded zero has a last digit too, at any exponent" {
  (sign, power) = (each("", "-"), each("", "e90", "e999999999999999999", "e-999999999999999999"))
  expect rounds_to("0.00{power}", "{sign}0.005{power}")
  expect not rounds_to("0.00{power}", "{sign}0.005{"0".repeat(each(0, 30))}1{power}")
}

test "a tail decides where the limit falls between two heads" {
  expect is_close("1.0", "1.0000000000000000001", absolute: "1e-19")
  expect not is_close("1.0", "1.0000000000000000002", absolute: "1e-19")
  expect is_close("1.0", "0.9999999999999999999", absolute: "1e-19")
  expect not is_close("1.0", "0.9999999999999999998", absolute: "1e-19")
  expect not is_close("0.9", "1.000000000000000005", absolute: "0.100000000000000002")
}

test "only the value of a student's number counts against a rounded answer" {
  expect rounds_to("2.50", "2.5") and not rounds_to("2.33", "2.3")
}

test "a whole number is exact in a rounded answer too" {
  whole = each("7", "7.")
  expect rounds_to(whole, each("7.0", "007"))
  expect not rounds_to(whole, each("7.4", "6.5", "7.00000000000000000001"))
}

// Runs of zeros and nines make carries, ties, and numbers either side of `head_digits` digits.
table Digits | text: Str {
  zero       | "0"
  one        | "1"
  two        | "2"
  five       | "5"
  nine       | "9"
  zeros      | "0000000000000000"
  nines      | "9999999999999999"
}

table Exponent | text: Str {
  absent       | ""
  up           | "e1"
  down         | "E-1"
  large        | "e+18"
  small        | "e-19"
}

table LimitText | text: Str {
  zero          | "0"
  one           | "1"
  tenth         | "0.1"
  tiny          | "1e-17"
  longest       | "0.999999999999999999"
  huge          | "2e40"
}

data Written { is_negative: Bool, whole: Digits, fraction: (Digits, Digits)?, exponent: Exponent }

fn Written.token(self) -> Text {
  fraction = if @fraction is some((first, second)) { ".{first.text}{second.text}" } else { "" }
  "{if @is_negative { "-" } else { "" }}{@whole.text}{fraction}{@exponent.text}"
}

test "closeness is what big integers say" (
  left: Written,
  right: Written,
  absolute: LimitText,
  relative: LimitText,
) {
  expected = left.token()
  for other in [
    right,
    Written { ..left, fraction: right.fraction },
    Written { ..left, whole: right.whole },
  ] {
    expect is_close(expected, other.token(), absolute.text, relative.text)
      == model.is_close(expected, other.token(), absolute.text, relative.text)
    expect rounds_to(expected, other.token()) == model.rounds_to(expected, other.token())
  }
}

test "numbers are ordered as big integers are" (left: Written, right: Written) {
  for other in [right, Written { ..left, fraction: right.fraction }] {
    left_value = model.value_of(left.token()) else panic("not a number")
    other_value = model.value_of(other.token()) else panic("not a number")
    expect number(left.token()).compare(number(other.token())) == left_value.compare(other_value)
  }
}

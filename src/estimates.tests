import ./samples

fn read_in_text(token: Str) -> F64 {
  padding = " ".repeat(64)
  var points = List.filled(1 + group_size, u32(64 + token.find_or_end('.')))
  var values = List.filled(1 + group_size, 0.0)
  estimate_all("{padding}{token} 77{padding}", 1, edit points, edit values)
  values[0]
}

fn check_estimate(token: Str) {
  value = read_in_text(token)
  expect value.is_nan() == (Number.parse(token) is none)
  if token.to_float() is some(nearest) {
    expect (value - nearest).abs() <= 2e-15 * (1.0 + nearest.abs())
  }
}

test "every short token with a point is estimated, or is no number" {
  for token in samples.all_texts(["9", ".", "-", "+", "e", ":", "/", "é"], 4) {
    if token.has('.') { check_estimate(token) }
  }
}

test "a number is estimated at any length, and a stray byte anywhere makes it a word" {
  digits = each("9".repeat(30), "123456789012345678901234567890")
  (start, end) = each(
    ("", ""),
    ("-", ""),
    ("x", ""),
    ("1-", ""),
    ("", "x"),
    ("-", "e-7"),
    ("", "E+12"),
    ("", "e+1x"),
  )
  for whole in 0..12 {
    for places in 0..30 {
      check_estimate("{start}{digits[..whole]}.{digits[..places]}{end}")
    }
  }
}

test "an estimate never allows an error that's just over the limit" (
  units: i32,
  exponent: u8,
  is_relative: Bool,
) {
  // The found number is larger by 1, or by a thousandth, and then by a hair.
  size = Int(units).abs() * 1000
  scale = "e{Int(exponent % 40) - 25}"
  limit = numbers.parse_limit(if is_relative { "1e-3" } else { "1{scale}" }) else panic("a limit")
  margins = Margins.of(
    if is_relative { Tolerance { relative: limit } } else { Tolerance { absolute: limit } },
    "",
  ) else panic("the limit is small")
  found = "{size + if is_relative { size / 1000 } else { 1 }}.00000000000000000001{scale}"
  expect not margins.surely_allow(read_in_text("{size}.0{scale}"), read_in_text(found))
}

// If this were false, the index would fail a right output. No proof covers that.
test "an error that's just at the limit is within reach" (
  units: u32,
  exponent: u8,
  is_relative: Bool,
) {
  size = Int(units) * 1000
  power = "e{Int(exponent) - 210}"
  limit = numbers.parse_limit(if is_relative { "1e-3" } else { "1{power}" }) else panic("a limit")
  margins = Margins.of(
    if is_relative { Tolerance { relative: limit } } else { Tolerance { absolute: limit } },
    "",
  ) else panic("the limit is small")
  expected = read_in_text("{size}.0{power}")
  found = read_in_text("{size + each(-1, 1) * if is_relative { size / 1000 } else { 1 }}.0{power}")
  expect (expected - found).abs() <= margins.reach(expected)
}

test "estimates allow numbers of up to 1e50, and leave larger ones to exact arithmetic" {
  relative = numbers.parse_limit("1e-3") else panic("a limit")
  margins = Margins.of(Tolerance { relative }, "") else panic("the limit is small")
  expect margins.surely_allow(read_in_text("9.0e49"), read_in_text("9.001e49"))
  expect not margins.surely_allow(read_in_text("2.0e50"), read_in_text("2.0e50"))
}

test "close numbers are in the same cell or the next" (units: u32, exponent: u8) {
  limit = numbers.parse_limit(each("0", "1e-12", "1e-6", "0.007", "3")) else panic("a limit")
  margins = Margins.of(each(Tolerance { absolute: limit }, Tolerance { relative: limit }), "")
    else panic("it's small")
  size = estimate("{units}e{Int(exponent % 40) - 25}")
  (grid, reach) = (Grid(margins), 2.0 * margins.reach(size))
  expect grid.cell(size + reach) - grid.cell(max(size - reach, 0.0)) <= 1
}

test "a rounded number's ends are within reach, and in its cell or the next" (
  units: i32,
  exponent: u8,
) {
  power = Int(exponent) - 210
  answer = "{units}.e{power}"
  margins = Margins.of(Tolerance { allows_rounding: true }, "7 {answer} 1.0e-300")
    else panic("the unit is small")
  (expected, grid) = (read_in_text(answer), Grid(margins))
  (size, reach) = (expected.abs(), margins.reach(expected))
  found = read_in_text("{10 * Int(units) + each(-5, 5)}.e{power - 1}")
  expect (expected - found).abs() <= reach
  expect grid.cell(size + 2.0 * reach) - grid.cell(max(size - 2.0 * reach, 0.0)) <= 1
}

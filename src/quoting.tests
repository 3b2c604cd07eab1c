test "white space, control codes and invisible characters are spelled out" {
  expect quote("école") == `"école"`
  expect quote("\t \r\n\"\\") == `"\t \r\n\"\\"`
  expect quote("\u{1b}[2J\u{9b}\u{202e}") == `"\u001b[2J\u009b\u202e"`
  expect quote("\u{feff}1\u{a0}2") == `"\ufeff1\u00a02"`
  expect quote([0x1b, 0xff]) == `"\x1b\xff"`
}

test "a character that draws nothing, or only a gap, is spelled out" {
  code = each(0x34f, 0x1680, 0x180e, 0x2062, 0x3164, 0xfe0f, 0xe0041)
  char = Char.of(u32(code)) else panic("these are all characters")
  expect quote("✔{char}") == "\"✔\\u{code.hex(4)}\""
}

test "a long text is cut around the focus, between characters" {
  expect quote("x".repeat(41)) == "\"{"x".repeat(40)}\"..."
  expect quote("x".repeat(99) + "y", 99) == "...\"{"x".repeat(20)}y\""
  expect quote("€".repeat(50), 75) == "...\"{"€".repeat(13)}\"..."
}

test "any bytes are safe to print" (bytes: List<u8>, text: Text) {
  for char in (quote(bytes, bytes.size / 2) + quote(text)).chars {
    expect not char.is_unsafe_to_print()
  }
}

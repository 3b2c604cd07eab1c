test "white space is the six ASCII bytes, and a line break isn't a blank" {
  for code in 0..256 {
    expect is_space(u8(code)) == [9, 10, 11, 12, 13, 32].has(code)
    expect is_blank(u8(code)) == [9, 11, 12, 13, 32].has(code)
  }
}

test "a shared prefix ends at the first difference, wherever that is in a block" {
  text = "aZ \n".repeat(25)
  expect shared_prefix(text, text) == 100
  for at in 0..100 {
    var changed = copy text.bytes
    changed[at] = '#'
    expect shared_prefix(text, changed) == at
    expect shared_prefix(text, text[..at]) == at
    expect shared_prefix_any_case(text.upper_ascii(), changed) == at
  }
}

test "only ASCII letters have another case" {
  for code in 0..256 {
    byte = u8(code)
    expect shared_prefix_any_case([byte; 40], [byte ^ 0x20; 40])
      == if byte.is_letter() { 40 } else { 0 }
  }
}

test "tokens and blanks of any length are found from both ends" {
  for size in 0..100 {
    token = "x".repeat(size)
    blanks = " ".repeat(size)
    expect token_end("a {token}\ny", 2) == 2 + size
    expect token_end(token, 0) == size
    expect token_start("a {token}", 2 + size) == 2
    expect token_start(token, size) == 0
    expect blanks_end("a{blanks}\n ", 1) == 1 + size
    expect space_end("a{blanks}\n b", 1) == 3 + size
    expect blanks_start(" \n{blanks}", 2 + size) == 2
    expect count_line_breaks("a\n".repeat(size)) == size
  }
}

test "set bits are listed in order" (mask: u64, block: u8) {
  var positions = [u32(0); 64]
  count = list_bits(mask, block, edit positions)
  all = List.filled_by(64, lane => u32(64 * Int(block) + lane))
  expect positions[..count] == all.filter(at => (mask >> Int(at % 64)) & 1 == 1)[..]
}

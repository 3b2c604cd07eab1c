import ./samples { Scrap }

fn tokens_in(text: [u8]) -> Size {
  spaced = punctuation.spaced(text)
  spaced.split_in(scanning.white_space).list().count(token => not token.is_empty())
}

fn expect_right_count(text: [u8], chunk_size: Size) {
  var count = SplitCount()
  wanted = tokens_in(text)
  for chunk in text.chunks(chunk_size) {
    count = count.followed_by(chunk)
    expect count.least() <= wanted and count.recent.size <= 2 * reach
  }

  expect count.total() == wanted
}

test "every short text is counted as it's cut, even a byte at a time" {
  for text in samples.all_texts(["1", ".", "-", "e", "°", "€"], 6) { expect_right_count(text, 1) }
}

test "any text is counted as it's cut" (scraps: List<Scrap>, bytes: List<u8>) {
  for chunk_size in [1, 2, 3, 1000] {
    expect_right_count(concat([samples.joined(scraps), bytes]), chunk_size)
  }
}

test "only an exponent's significant digits can make it a word" {
  digits = each("9".repeat(18), "1" + "0".repeat(17), "1" + "0".repeat(18), "9".repeat(40))
  expect_right_count("1e{each("", "-", "+000")}{digits}{each("m", ".", "m..")}", 1)
}

test "marks are counted as they come, but full stops may yet be one token" {
  expect SplitCount().followed_by("*".repeat(1000)).least() == 1000 - reach
  expect SplitCount().followed_by(".".repeat(1000)).least() == 1
}

import ./model
import ./samples { Scrap }

fn tokens(text: Str) -> List<Text> { spaced(text).words().map(word => word.utf8_lossy()) }

fn model_tokens(text: Str) -> List<Text> { text.words().list().flat_map(run => model.cut_run(run)) }

test "marks, full stops and units become tokens" {
  (text, cut) = each(
    ("x=-1.5e-3,", "x = -1.5e-3 ,"),
    ("5-3", "5 - 3"),
    ("5 -3", "5 -3"),
    ("78.54.", "78.54 ."),
    ("n=3.", "n = 3."),
    ("21.5°C.", "21.5 °C ."),
    ("1.2.3 v1.5", "1.2.3 v1.5"),
    ("5--3 -x e-1 3.E+.5", "5 - -3 - x e - 1 3.E+.5"),
    ("£-3.20 5€ 5¢", "£ -3.20 5 € 5 ¢"),
    ("3... ...a -.", "3. . . ...a - ."),
    ("1e 1e5e 3.cm 5m2 1e-", "1 e 1e5 e 3. cm 5m2 1 e -"),
    (
      "1e999999999999999999m 1e1000000000000000000m",
      "1e999999999999999999 m 1e1000000000000000000m",
    ),
  )

  expect tokens(text).join(" ") == cut
  expect model_tokens(text).join(" ") == cut
}

test "every character is cut as the model cuts it" {
  for code in 0..0x2100 {
    char = Char.of(u32(code)) else panic("there's no surrogate this low")
    if char == '\u{b}' { continue }  // `words` doesn't take this for white space.
    expect tokens("1{char}") == model_tokens("1{char}")
  }
}

test "every short text is cut as the model cuts it" {
  for text in samples.all_texts(["1", ".", "-", "e", "°", "€"], 5) {
    expect tokens(text) == model_tokens(text)
  }
}

test "any text is cut as the model cuts it" (scraps: List<Scrap>) {
  expect tokens(samples.joined(scraps)) == model_tokens(samples.joined(scraps))
}

test "spacing loses nothing" (scraps: List<Scrap>, bytes: List<u8>) {
  text = concat([samples.joined(scraps), bytes])
  expect unspaced(spaced(text)) == text
}

test "a number of any length can have a unit" {
  number = "7." + "7".repeat(200)
  expect tokens("{number}m.") == [number, "m", "."]
  expect model_tokens("{number}m.") == [number, "m", "."]
}

// Shows a student's bytes in a hint: briefly, visibly, and safely for a terminal.
import codec
import unicode

pub const max_quoted_bytes = 40
const context_bytes = 20

// These would make two different tokens look the same.
fn is_invisible(char: Char) -> Bool {
  unicode.is_default_ignorable(char) or not unicode.is_printable(char)
}

fn escaped(bytes: [u8]) -> Text {
  text = bytes.utf8() else return codec.escape_bytes(bytes)
  var shown = ""
  for char in text.chars {
    match char {
      '\t' => shown.add(`\t`)
      '\n' => shown.add(`\n`)
      '\r' => shown.add(`\r`)
      '"' | '\\' => shown.add("\\{char}")
      _ if char.is_unsafe_to_print() or is_invisible(char) => shown.add("\\u{Int(char).hex(4)}")
      else => shown.push_char(char)
    }
  }

  shown
}

// Moves `at` back to the start of the UTF-8 character that it's in.
fn char_start(bytes: [u8], at: Size) -> Size {
  var start = at
  while 0 < start < bytes.size and at - start < 3 and bytes[start] is 0x80..=0xbf { start -= 1 }
  start
}

// If there are too many bytes to show, this shows those around the offset `focus`.
pub fn quote(bytes: [u8], focus: Size = 0) -> Text {
  require focus <= bytes.size

  if bytes.size <= max_quoted_bytes { return "\"{escaped(bytes)}\"" }
  start = char_start(bytes, max(focus - context_bytes, 0))
  end = char_start(bytes, min(start + max_quoted_bytes, bytes.size))
  before = if start > 0 { "..." } else { "" }
  after = if end < bytes.size { "..." } else { "" }
  "{before}\"{escaped(bytes[start..end])}\"{after}"
}

// How a spaced text is made up of its parts.
import ../plain { is_line_start, is_space }
import ../plain_numbers { is_number }
import ../plain_punctuation { compared, cut, mark_size, spaced, spaced_after }
import ../policy { Policy }

pub proof fn number_has_one_point(text: [u8]) {
  claim if text.size >= 2 and text[text.size - 1] == '.' and text[text.size - 2] == '.' {
    not is_number(text)
  }
}

pub proof fn cuts_at_space(piece: [u8], before: [u8], space: u8, after: [u8]) {
  require is_space(space)
  decreases before.size
  claim spaced_after(piece, before + [space] + after)
    == spaced_after(piece, before) + [space] + spaced(after)

  if before.size == 0 { return }
  size = if is_space(before[0]) { 1 } else { mark_size(piece, before) }
  prove mark_size(piece, before + [space] + after) == mark_size(piece, before)
  if size == 0 {
    cuts_at_space(piece + [before[0]], before[1..], space, after)
  } else {
    cuts_at_space([], before[size..], space, after)
  }
}

pub proof fn joins_lines(first: [u8], second: [u8], policy: Policy) {
  require is_line_start(first, first.size)
  claim compared(first + second, policy) == compared(first, policy) + compared(second, policy)
  claim compared(first, policy).last() == first.last()

  if first.size == 0 { return }
  cuts_at_space([], first[..first.size - 1], '\n', second)
  cuts_at_space([], first[..first.size - 1], '\n', [])
}

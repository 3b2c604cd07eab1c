// When an output has too many lines that are close to one of the answer's, this chooses the one
// that a hint calls left over, just as `any_order` would. That pairs each shape of line separately,
// so only lines of the rivals' own shape have to be kept.
import ./any_order
import ./blame
import ./close_lines
import ./in_order
import ./lines { NumberedLine }
import ./outputs { Output }
import ./policy { Policy }
import ./scanning

// The lines of a text that have one shape, each with a line break, and their numbers in that text.
data Selection { text: List<u8> = [], numbers: List<Int> = [], lines_seen: Int = 0 }

fn write_shape(line: [u8], policy: Policy, edit shape: List<u8>) {
  _ = close_lines.write_shape(lines.normalized(line, policy), edit shape)
}

fn Selection.add(edit self, batch: [u8], shape: [u8], policy: Policy) {
  // A search for the shape's longest word passes over most other lines.
  words =
    shape.split_in(scanning.white_space).filter(word => word != "0" and not policy.ignores_case)
  word = words.max_by(word => word.size) else ""
  var at: Size = 0, counted: Size = 0, other_shape = List<u8>()
  while at < batch.size and batch[at..].find_bytes(word) is some(offset) {
    start = scanning.line_start(batch, at + offset)
    line = lines.line_at(batch, start)
    at = start + line.size + 1
    write_shape(line, policy, edit other_shape)
    if other_shape[..] != shape { continue }
    @lines_seen += scanning.count_line_breaks(batch[counted..start])
    counted = start
    @text.extend(line)
    @text.push('\n')
    @numbers.push(@lines_seen + 1)
  }

  @lines_seen += scanning.count_line_breaks(batch[counted..])
}

// The answer has `copies` of the line `contested`, and more of the output's lines than that match
// it and nothing else. Returns the first of those that's left over, or an earlier line that is.
pub fn first_left_over<E>(
  answer: [u8],
  policy: Policy,
  contested: [u8],
  copies: Size,
  read_at: fn(Size, edit [u8]) -> Size fails E,
) -> NumberedLine? {
  var shape = List<u8>(), output = Output(policy), found = Selection {}, wanted = Selection {}
  write_shape(contested, policy, edit shape)
  while not output.is_last() {
    invariant output.is_valid()

    output.advance(read_at)
    found.add(output.current(), shape, policy)
  }

  // If the rivals are all identical, there's no need to search for their partners.
  candidates = lines.split(found.text, 0, keeps_blank_lines: true)
  rivals = candidates.filter(line => in_order.matches(contested, line.text, policy))
  exactly = Policy { ..policy, tolerance: none }
  place = if rivals.all(line => in_order.matches(rivals[0].text, line.text, exactly)) {
    try blame.first_spare_copy(rivals, copies)
  } else {
    wanted.add(answer, shape, policy)
    match try any_order.first_difference(wanted.text, found.text, policy) {
      :missing_line(_, extra) => try extra
      :extra_line(extra) => extra
      :last_line_break => return none
    }
  }

  NumberedLine { text: candidates[place - 1].text, number: found.numbers[place - 1] }
}

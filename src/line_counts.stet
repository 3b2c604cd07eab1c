// Finds the number of a line in a long text without counting from its start.
import ./scanning

// `before[n]` is how many line breaks the first `n * stride` bytes have.
pub type LineCounts { stride: Size, before: List<Size> } where stride > 0

pub fn LineCounts.new(text: [u8], stride: Size) -> LineCounts {
  var before: List<Size> = [0]
  for index in 0..text.size / stride {
    before.push(before[index] + scanning.count_line_breaks(text.chunk(index, stride)))
  }

  LineCounts { stride, before }
}

pub fn LineCounts.breaks_before(self, text: [u8], at: Size) -> Size {
  @before[at / @stride] + scanning.count_line_breaks(text[at.round_down(@stride)..at])
}

// Returns the size of the longest line, less up to two strides.
pub fn LineCounts.longest_line(self) -> Size {
  var longest: Size = 0, run: Size = 0
  for index in 1..@before.size {
    run = if @before[index] == @before[index - 1] { run + @stride } else { 0 }
    longest = max(longest, run)
  }

  longest
}

test "every offset gets the plain count" (is_break: List<Bool>) {
  text = is_break.map(is_set => if is_set { u8('\n') } else { 'a' })
  counts = LineCounts(text, each(1, 3, 100))
  for at in 0..=text.size {
    expect counts.breaks_before(text, at) == is_break[..at].count(is_set => is_set)
  }
}

test "the longest line is found to within two strides" (sizes: List<u8>) {
  stride = each(1, 3, 100)
  found = LineCounts(sizes.map(size => "a".repeat(size)).join("\n"), stride).longest_line()
  expect found <= Int(sizes.max() else 0) < found + 2 * stride
}

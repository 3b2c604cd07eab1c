// Pairs lines that differ only by numeric errors.
//
// Only lines of the same shape can be paired: those with the same text around their numbers. Among
// them, each of the output's numbers is replaced by its rank in its column. An expected number
// allows a span of ranks, so a line of the output becomes a point and an expected line becomes a
// box, with no precision lost. `pairing` then gives each box a point.
import ./in_order
import ./lines { Line }
import ./matching { Matching }
import ./numbers { Number, Tolerance }
import ./pairing { Spaces }
import ./points { Space, Span }
import ./policy { Policy }
import ./scanning

// Writes the line with a 0 in place of each number, and returns how many numbers it has.
pub fn write_shape(line: [u8], edit shape: List<u8>) -> Size {
  var at: Size = 0, columns: Size = 0
  shape.clear()
  while at < line.size {
    start = scanning.blanks_end(line, at)
    end = scanning.token_end(line, start)
    if Number.parse(line[start..end]) is none {
      shape.extend(line[at..end])
    } else {
      shape.extend(line[at..start])
      shape.push('0')
      columns += 1
    }

    at = end
  }

  columns
}

// Returns the line's first number after `at`, and moves `at` past it.
fn next_number(line: [u8], edit at: Size) -> Number {
  while at < line.size {
    start = scanning.blanks_end(line, at)
    at = scanning.token_end(line, start)
    if Number.parse(line[start..at]) is some(number) { return number }
  }

  panic("a line has a number for each column of its shape")
}

// A number, and which of a group's lines it's from.
data Cell { number: Number, row: Size }

// Returns the next column of numbers, sorted. `cursors` says how far each line has been read.
fn next_column(all_lines: [Line], members: [Size], edit cursors: [Size]) -> List<Cell> {
  var cells = List<Cell>()
  cells.reserve(members.size)
  for row, member in members {
    cells.push(Cell { number: next_number(all_lines[member].text, edit cursors[row]), row })
  }

  // A radix sort does nearly all of the work.
  cells.sort_by_int(cell => cell.number.rough_order())
  cells.sort_with((a, b) => a.number.compare(b.number) < 0)
  cells
}

// Counts the steps in `0..limit` that are allowed, given that those come first. It's quickest when
// they're few.
inline fn count_allowed(limit: Size, is_allowed: fn(Int) -> Bool) -> Size {
  var low: Size = 0, high = limit
  while low < high {
    step = min(2 * low, (low + high) / 2)
    if is_allowed(step) { low = step + 1 } else { high = step }
  }

  low
}

// Returns the ranks among `within` that the tolerance allows. `rank` is where the number belongs.
fn allowed_span(
  number: Number,
  tolerance: Tolerance,
  values: [Number],
  rank: Size,
  within: Span,
) -> Span {
  below =
    count_allowed(rank - within.low, step => tolerance.allows(number, values[rank - 1 - step]))
  above = count_allowed(within.high - rank, step => tolerance.allows(number, values[rank + step]))
  Span { low: rank - below, high: rank + above }
}

// Fills in one axis from two sorted columns.
fn rank_column(
  edit spaces: Spaces,
  axis: Size,
  expected: [Cell],
  output: [Cell],
  tolerance: Tolerance,
) {
  var values = List<Number>()
  for cell in output {
    if not (values.last() is some(last) and last.equals(cell.number)) { values.push(cell.number) }
    at = cell.row * spaces.allowed.axes + axis
    spaces.allowed.coordinates[at] = values.size - 1
    spaces.rounded.coordinates[at] = values.size - 1
  }

  var rank: Size = 0
  for copies in expected.chunks_by(cell => cell.number) {
    number = copies[0].number
    while rank < values.size and values[rank].compare(number) < 0 { rank += 1 }
    allowed = allowed_span(number, tolerance, values, rank, Span { low: 0, high: values.size })
    rounded =
      allowed_span(number, Tolerance { absolute: number.half_unit() }, values, rank, allowed)
    for cell in copies {
      at = cell.row * spaces.allowed.axes + axis
      (spaces.allowed.spans[at], spaces.rounded.spans[at]) = (allowed, rounded)
    }
  }

  spaces.allowed.coarsen(axis, values.size)
  spaces.rounded.coarsen(axis, values.size)
}

// The indexes of the lines that have one shape.
data Group { columns: Size, expected: List<Size> = [], output: List<Size> = [] }

fn group_by_shape(expected: [Line], output: [Line]) -> Map<List<u8>, Group> {
  var groups = Map<List<u8>, Group>(), shape = List<u8>()
  for index, line in expected {
    columns = write_shape(line.text, edit shape)
    if columns > 0 {
      groups.get_or_insert(shape[..], Group { columns }).expected.push(index)
    }
  }

  for index, line in output {
    _ = write_shape(line.text, edit shape)
    if edit groups.get(shape) is some(group) { group.output.push(index) }
  }

  groups
}

fn Group.spaces(self, expected: [Line], output: [Line], tolerance: Tolerance) -> Spaces {
  blank = Space {
    axes: @columns,
    coordinates: List.filled(@columns * @output.size, 0),
    spans: List.filled(@columns * @expected.size, Span { low: 0, high: 0 }),
  }

  var spaces = Spaces { allowed: blank, rounded: blank, boxes_touch: tolerance.allows_rounding }
  var expected_cursors: List<Size> = List.filled(@expected.size, 0)
  var output_cursors: List<Size> = List.filled(@output.size, 0)
  for axis in 0..@columns {
    wanted = next_column(expected, @expected, edit expected_cursors)
    found = next_column(output, @output, edit output_cursors)
    rank_column(edit spaces, axis, wanted, found, tolerance)
  }

  spaces
}

// Adds to `pairs`, which are exact copies, until it has as many as the tolerance allows.
pub fn pair(expected: [Line], output: [Line], tolerance: Tolerance, edit pairs: Matching) {
  if not pairs.may_grow() { return }
  for _, group in group_by_shape(expected, output) {
    if group.expected.all(index => pairs.output_for[index] is not none) { continue }
    if group.output.all(index => pairs.expected_for[index] is not none) { continue }

    // Where each line has its own label, as in "ann 0.5", there's only one pair to try.
    if group.expected is [wanted] and group.output is [found] {
      mismatch =
        in_order.first_mismatch(expected[wanted].text, output[found].text, Policy { tolerance })
      if mismatch is none { pairs.pair(wanted, found) }
      continue
    }

    spaces = group.spaces(expected, output, tolerance)
    own = spaces.pair(pairs.select(group.expected, group.output))
    pairs.copy_pairs(own, group.expected, group.output)
  }
}

// Pairs lines that differ only by numeric errors.
//
// Only lines of the same shape can be paired: those with the same text around their numbers. Among
// them, each of the output's numbers is replaced by its rank in its column. An expected number
// allows a span of ranks, so a line of the output becomes a point and an expected line becomes a
// box, with nothing lost to rounding.
import ./flows
import ./in_order
import ./lines { Line }
import ./matching { Matching }
import ./numbers { Number, Tolerance }
import ./points { Space, Span }
import ./policy { Policy }
import ./scanning

// Writes the line with a 0 in place of each number, and returns how many numbers it has.
pub fn write_shape(line: [u8], edit shape: List<u8>) -> Size {
  var at: Size = 0, columns: Size = 0
  shape.clear()
  while at < line.size {
    start = scanning.blanks_end(line, at)
    end = scanning.token_end(line, start)
    if Number.parse(line[start..end]) is none {
      shape.extend(line[at..end])
    } else {
      shape.extend(line[at..start])
      shape.push('0')
      columns += 1
    }

    at = end
  }

  columns
}

// Returns the line's first number after `at`, and moves `at` past it.
fn next_number(line: [u8], edit at: Size) -> Number {
  while at < line.size {
    start = scanning.blanks_end(line, at)
    at = scanning.token_end(line, start)
    if Number.parse(line[start..at]) is some(number) { return number }
  }

  panic("a line has a number for each column of its shape")
}

// A number, and which of a group's lines it's from.
data Cell { number: Number, row: Size }

// Returns the next column of numbers, sorted. `cursors` says how far each line has been read.
fn next_column(all_lines: [Line], members: [Size], edit cursors: [Size]) -> List<Cell> {
  var cells = List<Cell>()
  cells.reserve(members.size)
  for row, member in members {
    cells.push(Cell { number: next_number(all_lines[member].text, edit cursors[row]), row })
  }

  // A radix sort does nearly all of the work.
  cells.sort_by_int(cell => cell.number.rough_order())
  cells.sort_with((a, b) => a.number.compare(b.number) < 0)
  cells
}

// Counts the steps in `0..limit` that are allowed, given that those come first. It's quickest when
// they're few.
inline fn count_allowed(limit: Size, is_allowed: fn(Int) -> Bool) -> Size {
  var low: Size = 0, high = limit
  while low < high {
    step = min(2 * low, (low + high) / 2)
    if is_allowed(step) { low = step + 1 } else { high = step }
  }

  low
}

// Fills in one axis of the space from two sorted columns.
fn rank_column(
  edit space: Space,
  axis: Size,
  expected: [Cell],
  output: [Cell],
  tolerance: Tolerance,
) {
  var values = List<Number>()
  for cell in output {
    if not (values.last() is some(last) and last.equals(cell.number)) { values.push(cell.number) }
    space.coordinates[cell.row * space.axes + axis] = values.size - 1
  }

  var rank: Size = 0
  for cell in expected {
    while rank < values.size and values[rank].compare(cell.number) < 0 { rank += 1 }
    below = count_allowed(rank, step => tolerance.allows(cell.number, values[rank - 1 - step]))
    above =
      count_allowed(values.size - rank, step => tolerance.allows(cell.number, values[rank + step]))
    space.spans[cell.row * space.axes + axis] = Span { low: rank - below, high: rank + above }
  }

  space.coarsen(axis, values.size)
}

// The indexes of the lines that have one shape.
data Group { columns: Size, expected: List<Size> = [], output: List<Size> = [] }

fn group_by_shape(expected: [Line], output: [Line]) -> Map<List<u8>, Group> {
  var groups = Map<List<u8>, Group>(), shape = List<u8>()
  for index, line in expected {
    columns = write_shape(line.text, edit shape)
    if columns > 0 {
      groups.get_or_insert(shape[..], Group { columns }).expected.push(index)
    }
  }

  for index, line in output {
    _ = write_shape(line.text, edit shape)
    if edit groups.get(shape) is some(group) { group.output.push(index) }
  }

  groups
}

fn Group.space(self, expected: [Line], output: [Line], tolerance: Tolerance) -> Space {
  var space = Space {
    axes: @columns,
    coordinates: List.filled(@columns * @output.size, 0),
    spans: List.filled(@columns * @expected.size, Span { low: 0, high: 0 }),
  }

  var expected_cursors: List<Size> = List.filled(@expected.size, 0)
  var output_cursors: List<Size> = List.filled(@output.size, 0)
  for axis in 0..@columns {
    wanted = next_column(expected, @expected, edit expected_cursors)
    found = next_column(output, @output, edit output_cursors)
    rank_column(edit space, axis, wanted, found, tolerance)
  }

  space
}

fn largest_matching(space: Space, tolerance: Tolerance) -> Matching {
  // With one axis, no line ever has to move aside.
  suits_flow = tolerance.allows_rounding and space.axes > 1
  if suits_flow and flows.largest_matching(space) is some(pairs) { return pairs }
  matching.largest_matching(space)
}

// Adds to `pairs` until it has as many as the tolerance allows. The lines that it has paired
// already stay paired, so a hint never blames a line that the student printed exactly.
pub fn pair(expected: [Line], output: [Line], tolerance: Tolerance, edit pairs: Matching) {
  if pairs.first_missing() is none or pairs.first_extra() is none { return }
  var close = Matching(expected.size, output.size)
  for _, group in group_by_shape(expected, output) {
    if group.expected.all(index => pairs.output_for[index] is not none) { continue }
    if group.output.all(index => pairs.expected_for[index] is not none) { continue }

    // Where each line has its own label, as in "ann 0.5", there's only one pair to try.
    if group.expected is [wanted] and group.output is [found] {
      mismatch =
        in_order.first_mismatch(expected[wanted].text, output[found].text, Policy { tolerance })
      if mismatch is none { close.pair(wanted, found) }
      continue
    }

    own = largest_matching(group.space(expected, output, tolerance), tolerance)
    for row, partner in own.output_for {
      if partner is some(other) { close.pair(group.expected[row], group.output[other]) }
    }
  }

  pairs.extend_by(close)
}

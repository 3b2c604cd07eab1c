// Pairs expected lines with lines of the output, each at most once. A line is known by its index.
import ./points { PointSet, Space }

pub type Matching { pub readonly output_for: List<Size?>, pub readonly expected_for: List<Size?> }

pub fn Matching.new(expected_count: Size, output_count: Size) -> Matching {
  Matching {
    output_for: List.filled(expected_count, none),
    expected_for: List.filled(output_count, none),
  }
}

// If either line had a partner, the caller has to give that partner a new one too.
pub fn Matching.pair(edit self, expected: Size, output: Size) {
  @output_for[expected] = output
  @expected_for[output] = expected
}

pub fn Matching.size(self) -> Size { @output_for.count(partner => partner is not none) }

pub fn Matching.is_perfect(self) -> Bool { @size() == max(@output_for.size, @expected_for.size) }

// Whether there's a line without a partner on each side.
pub fn Matching.may_grow(self) -> Bool { @size() < min(@output_for.size, @expected_for.size) }

// Returns the pairs of some lines, in which a line is known by its place in these lists. `output`
// is sorted, and has every partner of `expected`.
pub fn Matching.select(self, expected: [Size], output: [Size]) -> Matching {
  var part = Matching(expected.size, output.size)
  for row, line in expected {
    partner = @output_for[line] else continue
    part.pair(row, output.partition_point(other => other < partner))
  }

  part
}

// The opposite of `select`. Each of the lines that has a partner here needs one in `part` too.
pub fn Matching.copy_pairs(edit self, part: Matching, expected: [Size], output: [Size]) {
  for row, partner in part.output_for {
    if partner is some(other) { @pair(expected[row], output[other]) }
  }
}

pub fn unpaired(partners: [Size?]) -> List<Size> {
  var indexes = List<Size>()
  for index, partner in partners {
    if partner is none { indexes.push(index) }
  }

  indexes
}

// Grows this matching wherever `other` shows how to. A line that has a partner always keeps one.
pub fn Matching.extend_by(edit self, other: Matching) {
  var moves = List<(Size, Size)>()
  for missing in unpaired(@output_for) {
    var seeker: Size? = missing
    while seeker is some(expected) and other.output_for[expected] is some(output) {
      moves.push((expected, output))
      seeker = @expected_for[output]
    }

    if seeker is none {
      for (expected, output) in moves { @pair(expected, output) }
    }

    moves.clear()
  }
}

// In `space`, each expected line is a box, and may be paired with any line of the output whose
// point is inside it. The boxes that end first choose first, and take low points. With one axis,
// nothing is better.
pub fn pair_greedily(space: Space) -> Matching {
  var pairs = Matching(space.box_count(), space.point_count()), boxes = unpaired(pairs.output_for)
  var free = PointSet(space, space.box_widths(), unpaired(pairs.expected_for))
  boxes.sort_by_int(expected => space.box(expected)[0].high)
  for expected in boxes {
    if free.take_inside(space, expected) is some(output) { pairs.pair(expected, output) }
  }

  pairs
}

// Adds to `start` until as many lines as possible are paired.
//
// Taking the first line that fits isn't enough, since it may be the only fit for a later line. So
// this goes on to move lines aside, by Hopcroft and Karp's algorithm. Each round of that is costly,
// which makes a good start worth having.
pub fn pair_by_moving_aside(space: Space, take start: Matching) -> Matching {
  widths = space.box_widths()
  var pairs = start
  while pairs.may_grow() {
    missing = unpaired(pairs.output_for)
    layers = pairs.reachable_layers(space, widths, missing)
    if not layers.any(layer => layer.any(output => pairs.expected_for[output] is none)) { break }
    var untried = layers.map(layer => PointSet(space, widths, layer))
    for expected in missing { pairs.augment(space, edit untried, expected) }
  }

  pairs
}

// The first layer has the output lines that fit a missing line. Each later one has those that fit
// the partners of the layer before, and that weren't reached sooner.
fn Matching.reachable_layers(
  self,
  space: Space,
  widths: [Int],
  missing: [Size],
) -> List<List<Size>> {
  var unreached = PointSet(space, widths, List.filled_by(@expected_for.size, output => output))
  var layers = List<List<Size>>(), seekers = copy missing
  while not seekers.is_empty() {
    var layer = List<Size>()
    for expected in seekers {
      while unreached.take_inside(space, expected) is some(output) { layer.push(output) }
    }

    seekers = layer.filter_map(output => @expected_for[output])
    layers.push(layer)
  }

  layers
}

// Looks for a chain through the layers in which `missing` takes another line's partner, that line
// takes a third's, and so on until one takes a free line. If there is one, this makes those moves.
fn Matching.augment(edit self, space: Space, edit untried: [PointSet], missing: Size) {
  var moves = List<(Size, Size)>(), seeker = missing
  loop {
    if moves.size < untried.size
        and untried[moves.size].take_inside(space, seeker) is some(output) {
      moves.push((seeker, output))
      seeker = @expected_for[output] else break
    } else {
      seeker = (moves.pop() else return).0
    }
  }

  for (expected, output) in moves { @pair(expected, output) }
}

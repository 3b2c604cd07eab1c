import graph
import random
import ./points { Span }

type Count = Int where 0 <= it <= 40

fn fits(space: Space, expected: Size, output: Size) -> Bool {
  for axis, span in space.box(expected) {
    if not (span.low <= space.point(output)[axis] < span.high) { return false }
  }

  true
}

test "a whole chain of lines moves aside" {
  count = 100
  space = Space {
    axes: 1,
    coordinates: List.filled_by(count, index => index),
    spans: List.filled_by(count, index => Span { low: index, high: index + 2 }),
  }

  var pairs = Matching(count, count)
  for index in 1..count { pairs.pair(index - 1, index) }
  pairs.extend_by(pair_by_moving_aside(space, each(pairs, pair_greedily(space))))
  for index in 0..count { expect pairs.output_for[index] == index }
}

test "as many lines are paired as the graph library can pair" (
  seed: u16,
  boxes: Count,
  extra: Count,
) {
  points = (boxes + extra + 1) / 2
  var rng = random.new(seed)
  space = Space {
    axes: 2,
    coordinates: List.filled_by(2 * points, _ => 3 + rng.below(10)),
    spans: List.filled_by(2 * boxes, _ => {
      low = rng.below(12)
      Span { low, high: low + 5 }
    }),
  }

  var pairs = Matching(boxes, points), edges = List<(Int, Int)>()
  for expected in 0..boxes {
    for output in 0..points {
      if not fits(space, expected, output) { continue }
      edges.push((expected, boxes + output))
      is_free = pairs.output_for[expected] is none and pairs.expected_for[output] is none
      if is_free and rng.below(2) == 0 { pairs.pair(expected, output) }
    }
  }

  before = copy pairs
  pairs.extend_by(pair_by_moving_aside(space, each(before, pair_greedily(space))))
  network = graph.Network.undirected(boxes + points, edges) else panic("every node is in range")
  expect pairs.output_for.count(partner => partner is not none)
    == network.maximum_matching()[..boxes].count(partner => partner is not none)
  for expected, partner in pairs.output_for {
    match partner {
      some(output) =>
        expect fits(space, expected, output) and pairs.expected_for[output] == expected
      none => expect before.output_for[expected] is none
    }
  }
}

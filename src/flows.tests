import random
import ./points { Span }

type Count = Int where 0 <= it <= 60

test "as many lines are paired as by moving them aside, and equal ones in order" (
  seed: u16,
  boxes: Count,
  points: Count,
) {
  var rng = random.new(seed)
  space = Space {
    axes: 2,
    coordinates: List.filled_by(2 * points, _ => rng.below(5)),
    spans: List.filled_by(2 * boxes, _ => {
      low = rng.below(4)
      Span { low, high: low + rng.below(4) }
    }),
  }

  pairs = pair_in_bulk(space) else panic("a box has few kinds of point")
  expect pairs.output_for.count(partner => partner is none)
    == matching.pair_by_moving_aside(space, Matching(boxes, points)).output_for
      .count(partner => partner is none)
  for expected, partner in pairs.output_for {
    output = partner else continue
    expect pairs.expected_for[output] == expected
    for axis, span in space.box(expected) {
      expect span.low <= space.point(output)[axis] < span.high
    }

    for earlier in 0..expected {
      expect space.box(earlier) != space.box(expected) or pairs.output_for[earlier] is not none
    }

    for earlier in 0..output {
      expect space.point(earlier) != space.point(output) or pairs.expected_for[earlier] is not none
    }
  }
}

test "lines that each fit many others aren't listed, unless they're copies" {
  step = each(0, 1)
  space = Space {
    axes: 1,
    coordinates: List.filled_by(100, index => step * index),
    spans: List.filled_by(100, index => Span { low: 0, high: step * index + 1 }),
  }

  expect (pair_in_bulk(space) is none) == (step == 1)
}

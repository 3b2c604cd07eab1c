import random

type Axes = Int where 1 <= it <= 4
type Side = Int where 1 <= it <= 20

test "a box yields each point inside it once, unless another box took it" (
  seed: u8,
  count: u8,
  axes: Axes,
  side: Side,
) {
  var rng = random.new(seed), space = Space { axes, coordinates: [], spans: [] }
  for _ in 0..axes * count { space.coordinates.push(rng.below(side)) }
  for _ in 0..axes * 4 {
    low = rng.below(side)
    space.spans.push(Span { low, high: low + rng.below(side + 1) })
  }

  var left: List<Size> = List.filled_by(count, index => index)
  var set = PointSet(space, space.box_widths(), left)
  for box in 0..4 {
    var inside = copy left, taken = List<Size>()
    for axis, span in space.box(box) {
      inside.retain(point => span.low <= space.coordinates[point * axes + axis] < span.high)
    }

    expect set.inside(space, box).sorted() == inside
    while set.take_inside(space, box) is some(point) { taken.push(point) }
    expect taken.sorted() == inside
    left.retain(point => not inside.has(point))
  }
}

test "coarsening keeps each box's points, and leaves few coordinates" (seed: u8, side: Side) {
  var rng = random.new(seed), space = Space { axes: 2, coordinates: [], spans: [] }
  for at in 0..side { space.coordinates.extend([at, rng.below(side)]) }
  for _ in 0..2 * 3 {
    low = rng.below(side + 1)
    space.spans.push(Span { low, high: low + rng.below(side + 1 - low) })
  }

  var coarse = copy space
  for axis in 0..2 { coarse.coarsen(axis, side) }
  expect Set.of(List.filled_by(side, point => coarse.point(point)[0])).size <= 2 * 3 + 1
  for box in 0..3 {
    for point in 0..side {
      expect is_inside(coarse.point(point), coarse.box(box))
        == is_inside(space.point(point), space.box(box))
    }
  }
}

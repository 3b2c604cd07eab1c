// Finds a point inside a box, in any number of dimensions, without trying every point.
import sorted

const leaf_size = 8

// The coordinates `low..high` along one axis. A box has a Span for each axis.
pub data Span { low: Size, high: Size }

fn Span.joined(self, other: Span) -> Span {
  Span { low: min(@low, other.low), high: max(@high, other.high) }
}

// Some points and boxes, each known by its index. The lists have `axes` items for each of them.
pub data Space { axes: Size, coordinates: List<Size>, spans: List<Span> } where axes > 0

pub fn Space.point_count(self) -> Size { @coordinates.size / @axes }

pub fn Space.box_count(self) -> Size { @spans.size / @axes }

pub fn Space.point(self, index: Size) -> [Size] { @coordinates[index * @axes..][..@axes] }

pub fn Space.box(self, index: Size) -> [Span] { @spans[index * @axes..][..@axes] }

// A space of just these boxes and points.
pub fn Space.select(self, boxes: [Size], points: [Size]) -> Space {
  Space {
    axes: @axes,
    coordinates: points.flat_map(point => copy @point(point)),
    spans: boxes.flat_map(box => copy @box(box)),
  }
}

inline fn is_inside(point: [Size], box: [Span]) -> Bool {
  for axis, span in box {
    if not (span.low <= point[axis] < span.high) { return false }
  }

  true
}

inline fn overlap(left: [Span], right: [Span]) -> Bool {
  for axis, span in left {
    if max(span.low, right[axis].low) >= min(span.high, right[axis].high) { return false }
  }

  true
}

// Merges the coordinates in `0..limit` that no box tells apart along this axis, such as those of
// many zeros that each have a tiny error. Every box keeps the same points.
pub fn Space.coarsen(edit self, axis: Size, limit: Size) {
  var edges: List<Size> = List.filled(limit + 1, 0)
  for at in axis..@spans.size by @axes {
    edges[@spans[at].low] = 1
    edges[@spans[at].high] = 1
  }

  // A coordinate becomes the number of edges that are at or below it.
  for at in 1..edges.size { edges[at] += edges[at - 1] }
  for at in axis..@coordinates.size by @axes { @coordinates[at] = edges[@coordinates[at]] }
  for at in axis..@spans.size by @axes {
    @spans[at] = Span { low: edges[@spans[at].low], high: edges[@spans[at].high] }
  }
}

// Adds up how wide the boxes are along each axis.
pub fn Space.box_widths(self) -> List<Int> {
  var widths = List.filled(@axes, 0)
  for at, span in @spans { widths[at % @axes] += span.high - span.low }
  widths
}

// The points `members[start..start + remaining]` are what's left of a leaf. A branch's first child
// is the next node.
data Node { start: Size, remaining: Size, second_child: Size? }

// A k-d tree, from which each point can be taken once. `bounds` has a box around each node's
// points.
pub type PointSet { members: List<Size>, nodes: List<Node>, bounds: List<Span> }

// `box_widths` is what the Space's method returns.
pub fn PointSet.new(space: Space, box_widths: [Int], take members: List<Size>) -> PointSet {
  var set = PointSet { members, nodes: [], bounds: [] }
  if not set.members.is_empty() { set.add_node(space, box_widths, 0, set.members.size) }
  set
}

fn PointSet.add_node(edit self, space: Space, box_widths: [Int], start: Size, end: Size) {
  node = @nodes.size
  @nodes.push(Node { start, remaining: end - start, second_child: none })
  if end - start <= leaf_size {
    @members[start..end].sort_by(member => (space.point(member)[0], member))
    add_bounds(edit @bounds, space, @members[start..end], step: 1)
    return
  }

  // A sample is enough to choose an axis by. The children then supply the true bounds.
  add_bounds(edit @bounds, space, @members[start..end], step: (end - start) / leaf_size)
  axis = axis_to_split(@bounds[node * space.axes..], box_widths)
  half = (end - start) / 2
  sorted.select_nth(edit @members[start..end], half, (a, b) => space.is_before(a, b, axis))
  @add_node(space, box_widths, start, start + half)
  second_child = @nodes.size
  @nodes[node].second_child = second_child
  @add_node(space, box_widths, start + half, end)
  for offset in 0..space.axes {
    first = @bounds[(node + 1) * space.axes + offset]
    second = @bounds[second_child * space.axes + offset]
    @bounds[node * space.axes + offset] = first.joined(second)
  }
}

// Ties go by the other axes. Otherwise, where most points share a value, the rest would be
// scattered all over the tree, and no search could skip any of it.
inline fn Space.is_before(self, first: Size, second: Size, axis: Size) -> Bool {
  (left, right) = (@point(first), @point(second))
  if left[axis] != right[axis] { left[axis] < right[axis] } else { (left, first) < (right, second) }
}

// Appends a box around every `step`th of the points.
fn add_bounds(edit bounds: List<Span>, space: Space, points: [Size], step: Size) {
  for at in space.point(points[0]) { bounds.push(Span { low: at, high: at + 1 }) }
  edit box = bounds[bounds.size - space.axes..]
  for index in step..points.size by step {
    for axis, at in space.point(points[index]) {
      box[axis] = box[axis].joined(Span { low: at, high: at + 1 })
    }
  }
}

// Chooses the axis along which the fewest boxes are likely to cross a split.
fn axis_to_split(bounds: [Span], box_widths: [Int]) -> Size {
  var best: Size = 0, best_spread = 0.0
  for axis, span in bounds {
    spread = F64(span.high - span.low - 1) / F64(box_widths[axis] + 1)
    if spread > best_spread { (best, best_spread) = (axis, spread) }
  }

  best
}

// Lists the points that are inside the box, and removes none.
pub fn PointSet.inside(self, space: Space, box: Size) -> List<Size> {
  var found = List<Size>()
  if not @nodes.is_empty() { @list_below(0, space, space.box(box), edit found) }
  found
}

fn PointSet.list_below(self, node: Size, space: Space, box: [Span], edit found: List<Size>) {
  Node { start, remaining, second_child } = @nodes[node]
  if not overlap(box, @bounds[node * space.axes..]) { return }
  if second_child is some(second) {
    @list_below(node + 1, space, box, edit found)
    @list_below(second, space, box, edit found)
  } else {
    for member in @members[start..start + remaining] {
      if is_inside(space.point(member), box) { found.push(member) }
    }
  }
}

// Removes a point that's inside the box, and returns it. With one axis, it's the lowest one.
// Equal points are taken in order.
pub fn PointSet.take_inside(edit self, space: Space, box: Size) -> Size? {
  if @nodes.is_empty() { none } else { @take_below(0, space, space.box(box)) }
}

fn PointSet.take_below(edit self, node: Size, space: Space, box: [Span]) -> Size? {
  Node { start, remaining, second_child } = @nodes[node]
  if remaining == 0 or not overlap(box, @bounds[node * space.axes..]) { return none }
  point = if second_child is some(second) {
    try (@take_below(node + 1, space, box) else @take_below(second, space, box))
  } else {
    edit leaf = @members[start..start + remaining]
    found = try leaf.find_where(member => is_inside(space.point(member), box))
    for at in found + 1..remaining { leaf.swap(at - 1, at) }
    leaf[remaining - 1]
  }

  @nodes[node].remaining -= 1
  point
}

// Pairs lines in bulk, as a flow from each kind of box to the kinds of point inside it.
//
// The boxes of rounded numbers touch at their ends, and coarse ones cover fine ones. So lines have
// to move aside in long chains, which costs `matching` many rounds. But each point is in few
// distinct boxes, so all of the fits can be listed once.
import graph { Network }
import ./matching { Matching }
import ./points { PointSet, Space }

// Beyond either of these, a list of the fits would take too much memory.
const max_fits_per_line = 8
const max_fits = 1 << 22

// Gathers the rows that are equal, each of `width` items. A kind lists its rows from last to first.
fn kinds_of<T: Key + Copy>(items: [T], width: Size) -> List<List<Size>> {
  var kinds = Map<[T], List<Size>>()
  for row in reverse 0..items.size / width {
    kinds.get_or_insert(items.chunk(row, width), []).push(row)
  }

  kinds.values()
}

// Returns an edge for each fit, or none if there are over `limit`. The kinds of box are the first
// nodes, and the kinds of point come next.
fn list_fits(
  space: Space,
  boxes: [List<Size>],
  points: [List<Size>],
  limit: Size,
) -> List<(Int, Int)>? {
  distinct = space.select(boxes.map(kind => kind[0]), points.map(kind => kind[0]))
  all = PointSet(distinct, distinct.box_widths(), List.filled_by(points.size, point => point))
  var fits = List<(Int, Int)>()
  for box in 0..boxes.size {
    for point in all.inside(distinct, box) { fits.push((box, boxes.size + point)) }
    if fits.size > limit { return none }
  }

  fits
}

// Pairs as many lines as possible, or returns none if there are too many fits to list. Equal boxes
// are paired in order, and so are equal points.
pub fn pair_in_bulk(space: Space) -> Matching? {
  (box_count, point_count) = (space.box_count(), space.point_count())
  var boxes = kinds_of(space.spans, space.axes), points = kinds_of(space.coordinates, space.axes)
  limit = min(max_fits_per_line * (box_count + point_count), max_fits)
  var edges = try list_fits(space, boxes, points, limit)
  var capacities = edges.map(((box, _)) => u32(boxes[box].size))
  (fit_count, source) = (edges.size, boxes.size + points.size)
  sink = source + 1
  for box, kind in boxes {
    edges.push((source, box))
    capacities.push(u32(kind.size))
  }

  for point, kind in points {
    edges.push((boxes.size + point, sink))
    capacities.push(u32(kind.size))
  }

  network = Network.from_edges(sink + 1, edges) else panic("every node is in range")
  flow = network.max_flow(source, sink, capacities)
  var pairs = Matching(box_count, point_count)
  for fit, (box, node) in edges[..fit_count] {
    for _ in 0..flow.edge_flows[fit] {
      (some(expected), some(output)) = (boxes[box].pop(), points[node - boxes.size].pop())
        else panic("no more flows through a kind than it has lines")
      pairs.pair(expected, output)
    }
  }

  pairs
}

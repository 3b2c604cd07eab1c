// Chooses partners for lines of one shape, and so decides which of them a hint can name.
//
// The rule has three stages: exact copies, then as many lines as round to the answer's, and then as
// many as the policy allows. A line that has a partner keeps one through the later stages. No
// verdict depends on that order, since the last stage always ends with as many pairs as possible.
//
// Within a stage, the search is chosen for speed. `pair_greedily` is quickest, but may fall short.
// `pair_by_moving_aside` and `pair_in_bulk` both pair as many lines as possible. Where the rule
// leaves a tie they may leave different lines over, so a change of search can change such a hint.
import ./flows { pair_in_bulk }
import ./matching { Matching, pair_by_moving_aside, pair_greedily, unpaired }
import ./points { Space }

// Two sets of boxes around the same lines. One has all that the policy allows, and the other just
// the part of it that also rounds to the answer.
//
// The boxes of a rounded answer touch at their ends, which links its lines into long chains. A
// greedy pairing then tends to fall short, and moving lines aside takes many rounds. An error alone
// usually makes boxes that are either far apart, or have too many fits to pair in bulk.
pub data Spaces { allowed: Space, rounded: Space, boxes_touch: Bool }

pub fn Spaces.pair(self, take exact: Matching) -> Matching {
  // These two early returns only save time. In the first, the last stage has nothing to add, and a
  // greedy try would most likely be wasted. In the second, no line is left for a hint to name.
  if @boxes_touch and @allowed == @rounded { return @add_rounded(exact) }
  greedy = pair_greedily(@allowed)
  if greedy.is_perfect() { return greedy }

  @add_allowed(@add_rounded(exact), greedy)
}

// The second stage. An exact copy only changes partners if that lets more lines be paired.
fn Spaces.add_rounded(self, take exact: Matching) -> Matching {
  largest = pair_afresh(@rounded)
  if largest.is_perfect() or exact.size() == 0 { return largest }  // It leaves out no exact copy.
  var pairs = exact
  (boxes, points) = (unpaired(pairs.output_for), unpaired(pairs.expected_for))
  pairs.copy_pairs(pair_afresh(@rounded.select(boxes, points)), boxes, points)
  pairs.extend_by(largest)
  pairs
}

// The last stage.
fn Spaces.add_allowed(self, take earlier: Matching, take greedy: Matching) -> Matching {
  var pairs = earlier
  if pairs.may_grow() { pairs.extend_by(@pair_with_head_start(pairs, greedy)) }
  pairs
}

// The rest of this file chooses the searches.

// Pairs as many lines as possible in a space of rounded boxes, which usually have few fits.
fn pair_afresh(space: Space) -> Matching {
  try_in_bulk(space) else pair_by_moving_aside(space, pair_greedily(space))
}

// Pairs as many lines as the policy allows. Where they're crowded, `greedy` leaves thousands to be
// moved aside, while the `earlier` stages usually leave only the wrong ones.
fn Spaces.pair_with_head_start(self, earlier: Matching, take greedy: Matching) -> Matching {
  if @boxes_touch and greedy.may_grow() and try_in_bulk(@allowed) is some(pairs) { return pairs }
  pair_by_moving_aside(@allowed, if earlier.size() > greedy.size() { earlier } else { greedy })
}

// With one axis a flow isn't worth building, since a greedy pairing can't be bettered.
fn try_in_bulk(space: Space) -> Matching? {
  if space.axes > 1 { pair_in_bulk(space) } else { none }
}

// Compares an output with the expected answer when its lines may come in any order.
import ./blame
import ./checklists
import ./close_lines
import ./in_order
import ./lines { Line }
import ./long_numbers
import ./matching { Matching }
import ./plain { can_pair, lines_of }
import ./policy { Policy }
import ./proofs/line_facts
import ./scanning

// `missing` is the number of the first expected line that's left without a partner, and `extra` is
// that of the first such line of the output.
pub type Difference =
  | missing_line(missing: Int, extra: Int?)
  | extra_line(extra: Int)
  | last_line_break

// Pairs each line of the output with the earliest unpaired copy of it in the answer.
fn pair_equal_lines(expected: [Line], output: [Line]) -> Matching {
  var first_copy = Map<[u8], Size?>(), next_copy: List<Size?> = List.filled(expected.size, none)
  for index, line in reverse expected {
    next_copy[index] = replace(edit first_copy.get_or_insert(line.text, none), index)
  }

  var pairs = Matching(expected.size, output.size)
  for index, line in output {
    edit unpaired = first_copy.get(line.text) else continue
    partner = unpaired else continue
    pairs.pair(partner, index)
    unpaired = next_copy[partner]
  }

  pairs
}

// Compares each line of the output with its partner once more, as they were written. The search for
// partners isn't proved, so this has the last word on a pass.
fn confirms(pairs: Matching, expected: [u8], output: [u8], policy: Policy) -> Bool {
  claim if result {
    can_pair(lines_of(expected, policy), lines_of(output, policy), policy)
  }

  (wanted, found) = (lines.as_written(expected, policy), lines.as_written(output, policy))
  var taken = checklists.blank(wanted.size)
  proof line_facts.pairs_none(wanted, taken, policy)
  for index, line in found {
    invariant line_facts.are_paired(wanted, taken, found[..index], policy)

    spec before = taken
    partner = pairs.expected_for[index] else return false
    if not checklists.tick(edit taken, partner) { return false }
    if not in_order.matches(wanted[partner], line, policy) { return false }
    proof line_facts.pairs_one(wanted, before, taken, found[..index], partner, line, policy)
  }

  proof line_facts.pairs_all(wanted, taken)
  checklists.first_unticked(taken) >= wanted.size
}

fn unpaired_lines(expected: [u8], output: [u8], earlier_lines: Int, policy: Policy) -> Difference? {
  claim if result is none {
    can_pair(lines_of(expected, policy), lines_of(output, policy), policy)
  }

  expected_text = lines.normalized(expected, policy)
  var output_text = lines.normalized(output, policy)
  if policy.tolerance is some(tolerance) {
    long_numbers.shorten(edit output_text, expected_text, tolerance)
  }

  expected_lines = lines.split(expected_text, earlier_lines, not policy.ignores_spacing)
  output_lines = lines.split(output_text, earlier_lines, not policy.ignores_spacing)
  var pairs = pair_equal_lines(expected_lines, output_lines)
  if policy.tolerance is some(tolerance) {
    close_lines.pair(expected_lines, output_lines, tolerance, edit pairs)
  }

  extra = blame.first_unpaired(output_lines, pairs.expected_for)
  match (blame.first_unpaired(expected_lines, pairs.output_for), extra) {
    (some(missing), _) => :missing_line(missing, extra)
    (none, some(number)) => :extra_line(number)
    (none, none) if confirms(pairs, expected, output, policy) => none
    (none, none) => panic("lines were paired that don't match")
  }
}

pub fn first_difference(expected: [u8], output: [u8], policy: Policy) -> Difference? {
  // An exact match passes under every policy.
  claim if expected == output { result is none }

  // Ignoring line order never turns a pass into a failure.
  claim if in_order.first_mismatch(expected, output, policy) is none { result is none }

  // An output only passes if the plain comparison passes it.
  claim if result is none { plain.passes_in_any_order(expected, output, policy) }

  proof line_facts.order_can_stay(expected, output, policy)
  if in_order.first_mismatch(expected, output, policy) is none { return none }

  // The lines that both begin with can be left out, unless there's a tolerance. Then a line may
  // have to give up its exact copy to another that has no other fit.
  prefix = if policy.tolerance is none { scanning.shared_prefix(expected, output) } else { 0 }
  shared = scanning.line_start(expected, prefix)
  shared_lines = scanning.count_line_breaks(expected[..shared])
  proof line_facts.pairs_shared(expected, output, shared, policy)
  difference = unpaired_lines(expected[shared..], output[shared..], shared_lines, policy)
  if difference is not none or policy.ignores_spacing { return difference }
  if expected.ends_with("\n") == output.ends_with("\n") { none } else { :last_line_break }
}

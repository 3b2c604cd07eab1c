// An answer's outline, which lets a batch of an output be accepted without a look at its tokens.
// It never rejects one: a batch that it can't vouch for is left to `in_order`.
//
// A parameter named `earlier` is the output that has been accepted so far. Only proofs read it.
import ./batches
import ./estimates { Margins }
import ./outlines { Outliner }
import ./plain { Atom, is_line_start, atoms }
import ./plain_outlines { are_estimates, are_targets, decimals_of, outline_of }
import ./policy { Policy }
import ./proofs/outline_facts
import ./proofs/splitting
import ./scanning
import ./targets { Targets }

part proofs/sequence

// The start of a line in the outline.
pub data Position { outline_at: Size, value_at: Size }

fn Position.after(self, batch: Outliner) -> Position {
  Position {
    outline_at: @outline_at + batch.outline().size,
    value_at: @value_at + batch.estimates().size,
  }
}

// Where one of the answer's batches starts, in its text and in its outline.
data Mark { text_at: Size, position: Position }

// The last mark is at the end of the answer's whole lines, which are all that's outlined.
pub type Sequence {
  margins: Margins,
  outline: List<u8>,
  target_values: List<F64>,
  marks: List<Mark>,
  pub readonly answer: ProofOnly<List<u8>>,
  pub readonly policy: ProofOnly<Policy>,
}
  claim outline_facts.suits(@margins, @policy)
  claim @outline == outline_of(outlined(@answer, @policy), @policy)
  claim are_targets(@target_values, decimals_of(outlined(@answer, @policy), @policy))
  claim every mark in @marks { mark.is_right(@answer, @policy) }

// Whether an output's `earlier` lines are right so far, and reach this position.
pub spec fn Sequence.is_after(self, position: Position, earlier: [u8]) -> Bool {
  all = outlined(@answer, @policy)
  is_line_start(earlier, earlier.size)
    and plain.starts_well(@answer, earlier, @policy)
    and position.follows(all[..min(atoms(earlier, @policy).size, all.size)], @policy)
}

// Whether they reach this offset in the answer, leaving aside a last line that has no line break.
pub spec fn Sequence.is_offset(self, at: Int, earlier: [u8]) -> Bool {
  0 <= at <= @answer.size
    and is_line_start(@answer, at)
    and atoms(@answer[..at], @policy).size
      == min(atoms(earlier, @policy).size, outlined(@answer, @policy).size)
}

// Whether they reach this offset, and go beyond it only within the outline.
pub spec fn Sequence.has_moved_on(self, at: Int, earlier: [u8]) -> Bool {
  if not (0 <= at <= @answer.size) { return false }
  (start, count) = (atoms(@answer[..at], @policy).size, atoms(earlier, @policy).size)
  start <= count <= max(start, outlined(@answer, @policy).size)
}

// Returns none if a line is too long to outline.
pub fn Sequence.of(answer: [u8], policy: Policy, margins: Margins, batch_size: Size) -> Sequence? {
  proved require outline_facts.suits(margins, policy)
  claim if result is some(sequence) { sequence.answer == answer and sequence.policy == policy }

  var outline = List<u8>()
  var target_values = List<F64>()
  var marks = List<Mark>()
  var outliner = Outliner(policy)
  var mark = Mark { text_at: 0, position: Position { outline_at: 0, value_at: 0 } }
  outline.reserve_exact(answer.size)
  if policy.tolerance is not none { target_values.reserve_exact(scanning.count_points(answer)) }
  loop {
    invariant outliner.policy == policy and mark.is_right(answer, policy)
    invariant outline == outline_before(answer, mark.text_at, policy)
    invariant are_targets(target_values, decimals_of(atoms(answer[..mark.text_at], policy), policy))

    marks.push(mark)
    size = batches.first_batch_size(answer[mark.text_at..], batch_size) else break
    if size > batches.max_outlined_size { return none }
    proof outline_facts.grows(answer, mark.text_at, mark.text_at + size, policy)
    batch = answer[mark.text_at..][..size]
    outliner.read(batch)
    outline.extend(outliner.outline())
    added = Targets.of(batch, outliner.estimates())
    added.append_to(edit target_values)
    proof outline_facts.makes_targets(batch, outliner.estimates(), added.all(), policy)
    mark = Mark { text_at: mark.text_at + size, position: mark.position.after(outliner) }
  }

  Sequence {
    margins,
    outline,
    target_values,
    marks,
    answer: proof_only(answer),
    policy: proof_only(policy),
  }
}

// Returns the position after the outliner's batch, if that surely matches the lines at `start`.
pub fn Sequence.skip(
  self,
  start: Position,
  batch: Outliner,
  earlier: ProofOnly<List<u8>>,
) -> Position? {
  proved require @is_after(start, earlier)
    and batch.policy == @policy
    and is_line_start(batch.source, batch.source.size)
  claim if result is some(next) { @is_after(next, earlier + batch.source) }
  claim every at: Size {
    if result is not none and @has_moved_on(at, earlier) {
      @has_moved_on(at, earlier + batch.source)
    }
  }

  end = start.after(batch)
  is_match = scanning.starts_with(@outline[start.outline_at..], batch.outline())
    and estimates.surely_allow_all(
      @margins,
      @target_values[start.value_at..end.value_at],
      batch.estimates(),
    )
  proof if is_match {
    skips_batch(self, start, end, earlier, batch.source, batch.estimates())
  }

  if is_match { end } else { none }
}

// Only white space that the policy ignores may come between the start of a line and `text_at`.
pub fn Sequence.position_of(
  self,
  answer: [u8],
  text_at: Size,
  edit outliner: Outliner,
  earlier: ProofOnly<List<u8>>,
) -> Position {
  proved require answer == @answer
    and outliner.policy == @policy
    and is_line_start(earlier, earlier.size)
  proved require splitting.is_between_lines(answer, text_at, @policy)
    and plain.passes(answer[..text_at], earlier, @policy)
  claim @is_after(result, earlier) and outliner.policy == @policy

  mark = @marks[@marks.partition_point(mark => mark.text_at <= text_at) - 1]
  start = scanning.line_start(answer, text_at)
  outliner.read(answer[mark.text_at..start])
  proof outline_facts.grows(answer, mark.text_at, start, @policy)
  proof backs_up(answer, start, text_at, earlier, @policy)
  mark.position.after(outliner)
}

pub fn Sequence.offset_of(
  self,
  answer: [u8],
  position: Position,
  policy: Policy,
  earlier: ProofOnly<List<u8>>,
) -> Size {
  proved require answer == @answer and policy == @policy and @is_after(position, earlier)
  claim @is_offset(result, earlier)

  proof is_at_line(self, position, earlier)
  mark = @marks[@marks.partition_point(mark => mark.position.outline_at <= position.outline_at) - 1]
  var at = mark.text_at
  lines = scanning.count_line_breaks(@outline[mark.position.outline_at..position.outline_at])
  for _done in 0..lines {
    invariant at <= answer.size and is_line_start(answer, at)
    invariant outline_before(answer, at, policy).size <= position.outline_at
    invariant breaks_in(@outline[outline_before(answer, at, policy).size..position.outline_at])
      == lines - _done

    start = if policy.ignores_spacing { scanning.space_end(answer, at) } else { at }
    end = start + answer[start..].find_or_end('\n') + 1
    proof passes_line(self, at, start, end, position.outline_at)
    at = end
  }

  proof outline_gives_count(self, position, earlier, at)
  at
}

// An answer's outline, which lets a batch of an output be accepted without a look at its tokens.
// It never rejects one: a batch that it can't vouch for is left to `in_order`.
import ./batches
import ./estimates { Margins }
import ./outlines { Outliner }
import ./policy { Policy }
import ./scanning

// The start of a line in the outline.
pub data Position { outline_at: Size, value_at: Size }

fn Position.after(self, batch: Outliner) -> Position {
  Position {
    outline_at: @outline_at + batch.outline().size,
    value_at: @value_at + batch.estimates().size,
  }
}

// Where one of the answer's batches starts, in its text and in its outline.
data Mark { text_at: Size, position: Position }

// The last mark is at the end of the answer's whole lines, which are all that's outlined.
pub type Sequence {
  margins: Margins,
  outline: List<u8> = [],
  values: List<F64> = [],
  marks: List<Mark> = [],
}

// Returns none if a line is too long to outline.
pub fn Sequence.of(answer: [u8], policy: Policy, margins: Margins, batch_size: Size) -> Sequence? {
  var sequence = Sequence { margins }, outliner = Outliner(policy)
  var mark = Mark { text_at: 0, position: Position { outline_at: 0, value_at: 0 } }
  sequence.outline.reserve_exact(answer.size)
  if policy.tolerance is not none { sequence.values.reserve_exact(scanning.count_points(answer)) }
  loop {
    sequence.marks.push(mark)
    size = batches.first_batch_size(answer[mark.text_at..], batch_size) else return sequence
    if size > batches.max_outlined_size { return none }
    outliner.read(answer[mark.text_at..][..size])
    sequence.outline.extend(outliner.outline())
    sequence.values.extend(outliner.estimates())
    mark = Mark { text_at: mark.text_at + size, position: mark.position.after(outliner) }
  }
}

// Returns the position after the outliner's batch, if that surely matches the lines at `start`.
pub fn Sequence.skip(self, start: Position, batch: Outliner) -> Position? {
  end = start.after(batch)
  is_match = scanning.starts_with(@outline[start.outline_at..], batch.outline())
    and estimates.surely_allow_all(
      @margins,
      @values[start.value_at..end.value_at],
      batch.estimates(),
    )
  if is_match { end } else { none }
}

// Only white space that the policy ignores may come between the start of a line and `text_at`.
pub fn Sequence.position_of(
  self,
  answer: [u8],
  text_at: Size,
  edit outliner: Outliner,
) -> Position {
  mark = @marks[@marks.partition_point(mark => mark.text_at <= text_at) - 1]
  outliner.read(answer[mark.text_at..scanning.line_start(answer, text_at)])
  mark.position.after(outliner)
}

pub fn Sequence.offset_of(self, answer: [u8], position: Position, policy: Policy) -> Size {
  mark = @marks[@marks.partition_point(mark => mark.position.outline_at <= position.outline_at) - 1]
  var at = mark.text_at
  for _ in 0..scanning.count_line_breaks(@outline[mark.position.outline_at..position.outline_at]) {
    if policy.ignores_spacing { at = scanning.space_end(answer, at) }
    at += answer[at..].find_or_end('\n') + 1
  }

  at
}

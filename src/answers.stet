// An expected answer, with whatever can be worked out once for the whole class.
import ./batches
import ./estimates { Margins }
import ./line_counts { LineCounts }
import ./line_index { LineIndex }
import ./numbers { Tolerance }
import ./plain_punctuation { compared }
import ./policy { Policy }
import ./proofs/line_outlines { needs_no_folding }
import ./punctuation
import ./sequence { Sequence }

// A shortcut makes grading faster, and never changes a verdict or a hint. The answer is outlined or
// indexed once, at a few times its size, and outputs are streamed past that. For a single output in
// order, outlining may cost more than it saves.
//
// What a shortcut can't decide goes to the full comparison, which can be 40 times slower, and holds
// the whole output if line order is ignored. Counting `rounded answer` as an error, that's:
// - a line of more than 16 to 32 KB, or a relative error above 4
// - with an error, a line or a batch that has a decimal above 1e50, or where the answer has `7.`
// - in order, a batch that only passes by rounding
// - in any order, an answer of over 256 MB, or a line that's close to two different ones in it
// - in any order with an error, an output with spare copies of over eight lines, or an answer that
//   writes `007` or `1e-7`, has both `7` and `7.5` in a column, has a line of over 63 tokens, or
//   has over 32 lines that differ only in their middle decimals or in words with a point.
pub type Shortcut = sequence(Sequence) | index(LineIndex)

pub type Answer {
  pub readonly text: List<u8>,
  pub readonly policy: Policy,
  pub readonly shortcut: Shortcut?,
  spaced: List<u8>?,  // the text, if punctuation is split
  line_counts: LineCounts,
}
  claim (@spaced else @text) == compared(@text, @policy)
  claim is_shortcut_for(@shortcut, compared(@text, @policy), @policy)

spec fn is_shortcut_for(shortcut: Shortcut?, text: [u8], policy: Policy) -> Bool {
  match shortcut {
    some(:sequence(sequence)) => sequence.answer == text and sequence.policy == policy
    some(:index(index)) =>
      index.policy == policy and (index.is_true_of(text) or not needs_no_folding(text, policy))
    none => true
  }
}

pub fn Answer.new(
  take text: List<u8>,
  policy: Policy,
  batch_size: Size = batches.usual_size,
) -> Answer {
  claim result.text == text and result.policy == policy

  spaced = if policy.splits_punctuation { some(punctuation.spaced(text)) } else { none }
  shortcut = shortcut_for(spaced else text, policy, batch_size)
  line_counts = LineCounts(spaced else text, batch_size)
  Answer { text, policy, shortcut, spaced, line_counts }
}

// The shortcut's offsets are in this text, and so are those of the methods below.
pub fn Answer.as_compared(self) -> [u8] {
  claim result == compared(@text, @policy)

  if @spaced is some(spaced) { spaced[..] } else { @text[..] }
}

pub fn Answer.line_number(self, at: Size) -> Int {
  @line_counts.breaks_before(@as_compared(), at) + 1
}

// This may be too small by up to two batches.
pub fn Answer.longest_line(self) -> Size { @line_counts.longest_line() }

fn shortcut_for(text: [u8], policy: Policy, batch_size: Size) -> Shortcut? {
  claim is_shortcut_for(result, text, policy)

  margins = try Margins.of(policy.tolerance else Tolerance {}, text)
  if policy.ignores_line_order {
    return :index(try LineIndex.of(text, policy, margins, batch_size))
  }

  // The full comparison already races through differences in case.
  if not policy.ignores_spacing and policy.tolerance is none { return none }
  :sequence(try Sequence.of(text, policy, margins, batch_size))
}

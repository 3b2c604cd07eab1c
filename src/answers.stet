// An expected answer, with whatever can be worked out once for the whole class.
import ./batches
import ./policy { Policy }
import ./sequence { Sequence }

// A shortcut makes grading faster, and never changes a verdict or a hint.
pub type Shortcut = sequence(Sequence)

pub type Answer {
  pub readonly text: List<u8>,
  pub readonly policy: Policy,
  pub readonly shortcut: Shortcut?,
}

pub fn Answer.new(
  take text: List<u8>,
  policy: Policy,
  batch_size: Size = batches.usual_size,
) -> Answer {
  shortcut: Shortcut? = if policy.ignores_spacing and not policy.ignores_line_order {
    :sequence(Sequence(text, policy, batch_size))
  } else {
    none
  }

  Answer { text, policy, shortcut }
}

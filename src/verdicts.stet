// Gives an output its verdict, within a limit on memory.
import tasks
import ./answers { Answer }
import ./grading
import ./mistakes { Mistake }
import ./token_counts { Balance, TokenCount }

pub type Verdict = passed | failed(Mistake) | too_large(Balance) | missing | ungraded(reason: Text)

// The comparison needs more memory than it's allowed.
pub data TooLarge {}

pub fn compare<E>(answer: Answer, read_at: fn(Size, edit [u8]) -> Size fails E) -> Verdict {
  if grading.first_mistake(answer, read_at) is some(first) { :failed(first) } else { :passed }
}

// The comparison may use `memory` bytes, besides room to read the answer's longest line.
pub fn within_limit<E: Copy>(
  answer: Answer,
  memory: Size,
  comparison: concurrent fn() -> Verdict fails E,
) -> Verdict {
  // Even an exact match is read a whole line at a time, into a buffer that's copied as it doubles.
  // Splitting its punctuation may take twice the line's size again.
  copies = if answer.policy.splits_punctuation { 5 } else { 3 }
  limits = tasks.Limits { memory: memory + copies * answer.longest_line() }
  tasks.isolated(limits, comparison) catch tasks.StopReport { reason: :memory, .. } {
    fail TooLarge {}
  }
}

// Grades an output that `read_at` can read more than once.
pub fn of_output<E: Copy>(
  answer: Answer,
  memory: Size,
  read_at: concurrent fn(Size, edit [u8]) -> Size fails E,
) -> Verdict {
  // A verdict comes from the comparison, or else from the count.
  claim if succeeds {
    match result {
      :passed => grading.first_mistake returned none
      :failed(_) => grading.first_mistake returned some(_)
      :too_large(balance) => token_counts.balance returned balance
      :missing | :ungraded(_) => false
    }
  }

  within_limit(answer, memory, () => compare(answer, read_at)) catch TooLarge(_) {
    :too_large(
      token_counts.balance(answer.text, answer.policy, TokenCount("", answer.policy), read_at)
    )
  }
}

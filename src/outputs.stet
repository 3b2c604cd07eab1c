// Reads an output a batch at a time, in the form in which its policy compares it.
import ./batches { Batches, reads_gave }
import ./plain { is_line_start }
import ./plain_punctuation { compared }
import ./policy { Policy }
import ./proofs/spacing
import ./punctuation

pub type Output {
  pub readonly policy: Policy,
  written: Batches = Batches(),
  spaced: List<u8> = [],                                       // the batch, if punctuation is split
  pub readonly earlier: ProofOnly<List<u8>> = proof_only([]),  // the batches before this one
}

pub spec fn Output.is_valid(self) -> Bool {
  @written.is_valid()
    and is_line_start(@written.earlier, @written.earlier.size)
    and (@is_last() or is_line_start(@written.current(), @written.current().size))
    and @earlier == compared(@written.earlier, @policy)
    and @current() == compared(@written.current(), @policy)
}

pub spec fn Output.is_reading(self, text: [u8]) -> Bool { @written.is_reading(text) }

// Spacing a text a batch at a time gives the same as spacing it whole.
pub proof fn batches_add_up(output: Output, text: [u8]) {
  require output.is_valid(), output.is_reading(text)
  claim (output.earlier + output.current()).is_prefix_of(compared(text, output.policy))
  claim if output.is_last() {
    output.earlier + output.current() == compared(text, output.policy)
  }

  seen = output.written.earlier + output.written.current()
  spacing.joins_lines(output.written.earlier, output.written.current(), output.policy)
  if not output.is_last() { spacing.joins_lines(seen, text[seen.size..], output.policy) }
}

pub fn Output.new(policy: Policy) -> Output { Output { policy } }

pub fn Output.is_last(self) -> Bool { @written.is_last }

pub fn Output.current(self) -> [u8] {
  if @policy.splits_punctuation { @spaced[..] } else { @written.current() }
}

// `read_at` is as for `Batches.advance`.
pub fn Output.advance<E>(edit self, read_at: fn(Size, edit [u8]) -> Size fails E) {
  proved require @is_valid() and not @is_last()
  claim @policy == old @policy
  claim if succeeds { @is_valid() and @earlier == old @earlier + old @current() }
  claim if succeeds and not @is_last() { @current().last() == '\n' }
  claim every text: List<u8> {
    if succeeds and (old self).is_reading(text) and reads_gave(text) { @is_reading(text) }
  }

  proof spacing.joins_lines(@written.earlier, @written.current(), @policy)
  @earlier = proof_only(@earlier + @current())
  @spaced = []  // A long line's memory may be needed to read the next.
  @written.advance(read_at)
  if @policy.splits_punctuation { @spaced = punctuation.spaced(@written.current()) }
  proof if not @is_last() { spacing.joins_lines(@written.current(), [], @policy) }
}

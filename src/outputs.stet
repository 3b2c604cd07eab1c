// Reads an output a batch at a time, in the form in which its policy compares it.
import ./batches { Batches }
import ./policy { Policy }
import ./punctuation

pub type Output {
  pub readonly policy: Policy,
  written: Batches = Batches(),
  spaced: List<u8> = [],                                       // the batch, if punctuation is split
  pub readonly earlier: ProofOnly<List<u8>> = proof_only([]),  // the batches before this one
}

pub spec fn Output.is_valid(self) -> Bool { @written.is_valid() }

pub spec fn Output.is_reading(self, text: [u8]) -> Bool { @written.is_reading(text) }

pub fn Output.new(policy: Policy) -> Output { Output { policy } }

pub fn Output.is_last(self) -> Bool { @written.is_last }

pub fn Output.current(self) -> [u8] {
  if @policy.splits_punctuation { @spaced[..] } else { @written.current() }
}

// `read_at` is as for `Batches.advance`.
pub fn Output.advance<E>(edit self, read_at: fn(Size, edit [u8]) -> Size fails E) {
  @earlier = proof_only(@earlier + @current())
  @spaced = []  // A long line's memory may be needed to read the next.
  @written.advance(read_at)
  if @policy.splits_punctuation { @spaced = punctuation.spaced(@written.current()) }
}

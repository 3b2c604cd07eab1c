// Counts the tokens of a text that comes in chunks, and keeps none of it.
import ./batches { reads_gave }
import ./plain
import ./plain_punctuation { compared }
import ./policy { Policy }
import ./rules
import ./scanning
import ./split_counts { SplitCount }

part proofs/token_counts

// Counts the tokens that only white space separates.
pub type RunCount {
  pub readonly tokens: Size = 0,
  ends_in_token: Bool = false,
  pub readonly text: ProofOnly<List<u8>> = proof_only([]),
}
  claim @tokens == rules.tokens(@text).size and @ends_in_token == has_open_token(@text)

pub fn RunCount.new(text: [u8]) -> RunCount {
  claim result.text == text

  RunCount {}.followed_by(text)
}

pub simd fn RunCount.followed_by(self, chunk: [u8]) -> RunCount {
  claim result.text == @text + chunk

  proof adds_chunk(@text, chunk)
  last = chunk.last() else return self
  var starts = Int(not @ends_in_token and not scanning.is_space(chunk[0]))
  for at in 1..chunk.size {
    invariant starts == token_starts(@ends_in_token, chunk[..at])

    starts += Int(scanning.is_space(chunk[at - 1]) & (not scanning.is_space(chunk[at])))
  }

  RunCount {
    tokens: @tokens + starts,
    ends_in_token: not scanning.is_space(last),
    text: proof_only(@text + chunk),
  }
}

pub type TokenCount = runs(RunCount) | split(SplitCount)

pub spec fn TokenCount.text(self) -> [u8] {
  match self {
    :runs(count) => count.text
    :split(count) => count.text
  }
}

pub spec fn TokenCount.suits(self, policy: Policy) -> Bool {
  (self is :split(_)) == policy.splits_punctuation
}

pub fn TokenCount.new(text: [u8], policy: Policy) -> TokenCount {
  claim result.text() == text and result.suits(policy)

  if policy.splits_punctuation {
    :split(SplitCount().followed_by(text))
  } else {
    :runs(RunCount(text))
  }
}

pub fn TokenCount.followed_by(self, chunk: [u8]) -> TokenCount {
  claim result.text() == @text() + chunk and (result is :split(_)) == (self is :split(_))

  match self {
    :runs(count) => :runs(count.followed_by(chunk))
    :split(count) => :split(count.followed_by(chunk))
  }
}

// The text has at least this many tokens, however it goes on.
pub fn TokenCount.least(self) -> Size {
  match self {
    :runs(count) => count.tokens
    :split(count) => count.least()
  }
}

// How many it has if it ends here.
pub fn TokenCount.total(self) -> Size {
  match self {
    :runs(count) => count.tokens
    :split(count) => count.total()
  }
}

// How many tokens an output has, compared with the answer.
pub type Balance = more | fewer | as_many

pub spec fn balance_of(answer: [u8], output: [u8], policy: Policy) -> Balance {
  (wanted, found) =
    (rules.tokens(compared(answer, policy)).size, rules.tokens(compared(output, policy)).size)
  if found > wanted { :more } else if found < wanted { :fewer } else { :as_many }
}

// `earlier` counts the output's start, and `read_at` reads the rest. This stops at the first extra
// token, since the output may never end.
pub fn balance<E>(
  answer: [u8],
  policy: Policy,
  earlier: TokenCount,
  read_at: fn(Size, edit [u8]) -> Size fails E,
) -> Balance {
  proved require earlier.suits(policy)
  claim every rest: List<u8> {
    if succeeds and reads_gave(rest) { result == balance_of(answer, earlier.text() + rest, policy) }
  }

  // So an output that any policy would pass is never failed by its count.
  claim every rest: List<u8> {
    if succeeds and reads_gave(rest) and result != :as_many {
      not plain.passes(compared(answer, policy), compared(earlier.text() + rest, policy), policy)
        and not plain.passes_in_any_order(
          compared(answer, policy),
          compared(earlier.text() + rest, policy),
          policy,
        )
    }
  } by {
    rules.miscount_fails(compared(answer, policy), compared(earlier.text() + rest, policy), policy)
  }

  wanted = TokenCount(answer, policy).total()
  var count = earlier, at: Size = 0, chunk = List.filled(batches.max_read_size, u8(0))
  while count.least() <= wanted {
    invariant count.suits(policy)
    invariant every rest: List<u8> {
      if reads_gave(rest) {
        at <= rest.size and count.text() == earlier.text() + rest[..at]
      }
    }

    size = batches.read_chunk(at, edit chunk, read_at)
    if size == 0 {
      found = count.total()
      return if found > wanted { :more } else if found < wanted { :fewer } else { :as_many }
    }

    count = count.followed_by(chunk[..size])
    at += size
  }

  prove every rest: List<u8> {
    if reads_gave(rest) {
      rules.tokens(compared(earlier.text() + rest, policy)).size > wanted
    }
  } by {
    adds_chunk(count.text(), rest[at..])
  }

  :more
}

test "the count is the same wherever the text is cut" (chunks: List<List<u8>>) {
  var count = RunCount {}
  for chunk in chunks { count = count.followed_by(chunk) }
  words = chunks.flat_map(chunk => chunk).split_in(scanning.white_space).list()
  expect count.tokens == words.count(word => not word.is_empty())
}

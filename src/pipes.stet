// Grades an output that can only be read once, and that may never end.
//
// A stop at the memory limit loses all that the comparison holds. So the pipe is read, and its
// tokens are counted, by another task, which the comparison asks for each chunk.
import io
import queue { Queue }
import runtime
import tasks
import ./answers { Answer }
import ./batches
import ./exercises { Exercise }
import ./scanning
import ./token_counts { TokenCount }
import ./verdicts { TooLarge, Verdict }

const block_size = 64 << 10

// What the recording leaves free, for the comparison's buffers to grow into.
const spare_memory = 2 * batches.max_read_size

// `is_runaway` says that the output is sure to fail, but the comparison would read on to its end.
data Chunk { bytes: List<u8>, is_runaway: Bool }

// Lets the comparison read the output again, for as long as there's room to keep it. After that it
// keeps just the latest block, which is enough for most right outputs.
type Recording {
  shared: [u8],  // the output's start, as far as it's the answer's
  keeps_all: Bool,
  blocks: List<List<u8>> = [],
  blocks_start: Size,
}

fn Recording.add_block(edit self) {
  if runtime.read(:memory_left) is some(left) and left < spare_memory { @keeps_all = false }
  if not @keeps_all {
    @blocks_start += @blocks.size * block_size
    @blocks.clear()
  }

  var block = List<u8>()
  block.reserve(block_size)
  @blocks.push(block)
}

fn Recording.read_at<E>(
  edit self,
  at: Size,
  edit into: [u8],
  next_chunk: fn(Size) -> Chunk fails E,
) -> Size {
  if at < @shared.size { return batches.read_from(@shared, at, edit into) }
  if at < @blocks_start { fail TooLarge {} }
  if at == @blocks_start + @blocks.size * block_size { @add_block() }

  offset = (at - @blocks_start) % block_size
  edit block = @blocks[(at - @blocks_start) / block_size]
  if offset == block.size {
    chunk = next_chunk(block_size - offset)
    if chunk.is_runaway and not @keeps_all { fail TooLarge {} }
    block.extend(chunk.bytes)
  }

  batches.read_from(block, offset, edit into)
}

// The output is the answer's first `shared` bytes, and then the chunks.
fn compare<E>(answer: Answer, shared: Size, next_chunk: fn(Size) -> Chunk fails E) -> Verdict {
  var recording = Recording {
    shared: answer.text[..shared],
    keeps_all: answer.policy.ignores_line_order,
    blocks_start: shared,
  }

  verdicts.compare(answer, (at, edit into) => recording.read_at(at, edit into, next_chunk))
}

// `next_chunk` is called outside the limit. Nothing is read ahead, so a program that goes wrong
// and then hangs can still get its verdict.
fn compare_within_limit(
  answer: Answer,
  memory: Size,
  shared: Size,
  next_chunk: fn(Size) -> Chunk fails io.Error,
) -> Verdict {
  Queue<Size>.new(1).with_handle(sizes => Queue<Chunk>.new(1).with_handle(chunks => {
    (_, verdict) = tasks.all(
      () => {
        while queue.pop(sizes) is :ok(size) { _ = queue.put(chunks, next_chunk(size)) }
      },
      () => {
        verdict = verdicts.within_limit(answer, memory, () => compare(answer, shared, size => {
          _ = queue.put(sizes, size)

          // This is only canceled if a read has failed, and that's the failure that's reported.
          :ok(chunk) = queue.pop(chunks) else fail io.error("the output", :canceled)
          chunk
        }))

        queue.close(sizes)
        verdict
      },
    )

    verdict
  }))
}

// Returns up to `max_size` bytes, and only returns none of them at the end.
fn read_some(edit reader: io.Reader, max_size: Size) -> List<u8> {
  _ = reader.fill(1)
  bytes = copy reader.buffered().first_items(max_size)
  reader.skip(bytes.size)
  bytes
}

// Skips the chunks that are just as in the answer, and returns how many bytes they had.
fn skip_shared(answer: [u8], edit reader: io.Reader) -> Size {
  var shared: Size = 0
  while reader.fill(1) > 0 and scanning.starts_with(answer[shared..], reader.buffered()) {
    shared += reader.buffered().size
    reader.skip(reader.buffered().size)
  }

  shared
}

pub fn grade(take exercise: Exercise, memory: Size, take reader: io.Reader) -> Verdict {
  // An exact match needs neither a recording nor an index of the answer.
  shared = skip_shared(exercise.answer, edit reader)
  if shared == exercise.answer.size and reader.buffered().is_empty() { return :passed }

  answer = Answer(take exercise.answer, exercise.policy)

  // In order, the comparison itself stops at an extra token.
  max_tokens = if answer.policy.ignores_line_order {
    some(TokenCount(answer.text, answer.policy).total())
  } else {
    none
  }

  var count = TokenCount(answer.text[..shared], answer.policy)
  compare_within_limit(answer, memory, shared, size => {
    bytes = read_some(edit reader, size)
    count = count.followed_by(bytes)
    Chunk { bytes, is_runaway: max_tokens is some(most) and count.least() > most }
  }) catch TooLarge(_) {
    :too_large(token_counts.balance(answer.text, answer.policy, count, (_, edit into) => {
      batches.read_from(read_some(edit reader, into.size), 0, edit into)
    }))
  }
}

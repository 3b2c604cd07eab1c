// Cuts a text into batches of whole lines, each small enough to stay in the processor's cache.

pub const usual_size = 16 << 10

pub const max_outlined_size = 2 * usual_size
const first_read_size = 4 << 10
pub const max_read_size = 128 << 10
const cache_line = 64

// Returns the size of the whole lines that fit in `limit` bytes, or else of the first line.
pub fn first_batch_size(text: [u8], limit: Size) -> Size? {
  1 + try (text.first_items(limit).find_last('\n') else text.find('\n'))
}

// Reads an output through one buffer. The batch is `buffer[start..end]`, and the bytes from there
// to `filled` come next. The last batch is what follows the last line break, and is often empty.
pub type Batches {
  buffer: List<u8> = [],
  start: Size = 0,
  end: Size = 0,
  filled: Size = 0,
  bytes_read: Size = 0,
  pub readonly is_last: Bool = false,
  pub readonly earlier: ProofOnly<List<u8>> = proof_only([]),  // the batches before this one
}

// Every read goes through here, so that a claim can name the reads.
pub inline fn read_chunk<E>(
  at: Size,
  edit into: [u8],
  read_at: fn(Size, edit [u8]) -> Size fails E,
) -> Size {
  size = read_at(at, edit into)
  if size > into.size { panic("a read can't copy more than the buffer holds") }
  size
}

// Whether every read so far has given part of this text, and has only given nothing at its end.
pub spec fn reads_gave(text: [u8]) -> Bool {
  every read_chunk(at, into) returned size {
    if size == 0 {
      into.size == 0 or at >= text.size
    } else {
      size <= into.size and appears_at(text, into[..size], at)
    }
  }
}

pub spec fn Batches.is_valid(self) -> Bool {
  @start <= @end <= @filled <= @buffer.size and @bytes_read == @earlier.size + @filled - @start
}

// Whether all that has been read is the start of this text, and the whole of it by the last batch.
pub spec fn Batches.is_reading(self, text: [u8]) -> Bool {
  @is_valid()
    and (@earlier + @buffer[@start..@filled]).is_prefix_of(text)
    and (not @is_last or (@end == @filled and @bytes_read == text.size))
}

pub fn Batches.new() -> Batches { Batches {} }

pub fn Batches.current(self) -> [u8] { @buffer[@start..@end] }

// Moves on to the next batch. `read_at` copies some of the output, from an offset, into a buffer.
// It returns how many bytes it copied, which is 0 at the end. The offsets never skip or go back.
pub fn Batches.advance<E>(edit self, read_at: fn(Size, edit [u8]) -> Size fails E) {
  proved require @is_valid() and not @is_last
  claim if succeeds { @is_valid() and @earlier == old @earlier + old @current() }
  claim if succeeds and not @is_last { @current().last() == '\n' }
  claim every text: List<u8> {
    if succeeds and (old self).is_reading(text) and reads_gave(text) { @is_reading(text) }
  }

  @earlier = proof_only(@earlier + @current())
  @start = @end
  loop {
    if first_batch_size(@buffer[@end..@filled], usual_size) is some(size) {
      @end += size
      return
    }

    @end = @filled
    wanted = @bytes_read.clamp(first_read_size, max_read_size)
    @make_room(wanted)
    size = read_chunk(@bytes_read, edit @buffer[@filled..@filled + wanted], read_at)
    @bytes_read += size
    @filled += size
    if size == 0 {
      @is_last = true
      return
    }
  }
}

// Moves an unfinished line to the front. It ends on a cache line, where a read is quickest.
fn Batches.make_room(edit self, size: Size) {
  proved require @is_valid() and @end == @filled
  claim @is_valid() and @end == @filled and @current() == old @current()

  kept = @filled - @start
  end = kept.round_up(cache_line)
  if end < @filled {
    @buffer.copy_items(@start, end - kept, kept)
    (@start, @end, @filled) = (end - kept, end, end)
  }

  @buffer.grow_to(@filled + size, 0)
}

// A `read_at` for an output that's in memory.
pub fn read_from(text: [u8], at: Size, edit into: [u8]) -> Size {
  claim result == min(into.size, text.size - at) and appears_at(text, into[..result], at)

  chunk = text[at..].first_items(into.size)
  into[..chunk.size].copy_from(chunk)
  chunk.size
}

pub fn read_all<E>(read_at: fn(Size, edit [u8]) -> Size fails E) -> List<u8> {
  claim every whole: List<u8> {
    if succeeds and reads_gave(whole) { result == whole }
  }

  var text = List<u8>()
  loop {
    invariant every whole: List<u8> {
      if reads_gave(whole) { text.is_prefix_of(whole) }
    }

    at = text.size
    text.grow_by(at.clamp(first_read_size, max_read_size), 0)
    size = read_chunk(at, edit text[at..], read_at)
    text.truncate(at + size)
    if size == 0 { return text }
  }
}

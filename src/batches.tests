table LineSize       | bytes: Size {
  empty              | 0
  short              | 30
  medium             | 5000
  long               | 20_000
  longer_than_a_read | 150_000
}

type LineSizes = List<LineSize> where it.size <= 12

test "the batches are whole lines, and add up to the text" (sizes: LineSizes, read_size: u16) {
  text = sizes.map(size => "x".repeat(size.bytes)).join("\n")
  var output = Batches(), seen = List<u8>()
  while not output.is_last {
    output.advance(
      (at, edit into) => read_from(text, at, edit into.first_items(7 + Int(read_size)))
    )
    batch = output.current()
    expect if output.is_last { not batch.has('\n') } else { batch.ends_with("\n") }

    // The first line may have begun in an earlier read, and doesn't count toward the size.
    expect batch.size <= batch.find_or_end('\n') + usual_size
    seen.extend(batch)
  }

  expect seen[..] == text.bytes
}

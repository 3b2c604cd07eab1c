import ./numbers { Tolerance }

test "a line isn't accepted just because its tag is in the table" {
  margins = Margins.of(Tolerance {}, "") else panic("no error is allowed")
  start = "x".repeat(each(0, 62, 63, 64, 200))
  var index = LineIndex.of("{start}a\n", Policy {}, margins, 1000) else panic("it's short")
  var keyed = KeyedLines(Policy {}, margins), lookup = Lookup()
  keyed.read(start + each("b\n", "\n", "aa\n", "a".repeat(500)))

  // Forge a collision with the only record.
  index.buckets[0][0] = index.table.tag(keyed.hashes[0])
  lookup.find_partners(index, keyed)
  expect lookup.partners[0] == undecided
  expect index.fit(0, keyed, 0) == :impossible
}

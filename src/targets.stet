// Turns the answer's estimates into targets, which an output's estimates are judged against.
//
// A whole number with a point, such as `7.`, allows no error, but its estimate is like any other's.
// So in a part of the answer that may have one, every target is `estimates.unknown`.
import ./estimates
import ./plain_outlines { are_targets_for, is_whole_point }
import ./scanning

pub type Targets { values: [F64], are_unknown: Bool }

// `values` are the estimates of the decimals in `text`, which is a line or a batch of the answer.
pub inline fn Targets.of(text: [u8], values: [F64]) -> Targets {
  from values

  claim are_targets_for(result.all(), values, text)

  Targets { values, are_unknown: not values.is_empty() and has_whole_point(text) }
}

pub spec fn Targets.all(self) -> [F64] {
  if @are_unknown { @values.map(_ => estimates.unknown) } else { @values }
}

pub inline fn Targets.count(self) -> Size { @values.size }

pub inline fn Targets.get(self, at: Size) -> F64 {
  require at < @count()
  claim identical(result, @all()[at])

  if @are_unknown { estimates.unknown } else { @values[at] }
}

pub simd fn Targets.append_to(self, edit list: List<F64>) {
  claim identical(list, old list + @all())

  start = list.size
  list.grow_by(@count(), 0.0)
  for at in 0..@count() { list[start + at] = @get(at) }
}

simd fn has_whole_point(text: [u8]) -> Bool {
  claim result or every at in 0..text.size { not is_whole_point(text, at) }

  var found = text.size > 1 and text[text.size - 2].is_digit() and text.ends_with(".")
  for end in 2..text.size {
    found |= (text[end - 2] -% '0' <= 9) & (text[end - 1] == '.') & scanning.is_space(text[end])
  }

  found
}

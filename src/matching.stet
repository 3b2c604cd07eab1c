// Pairs expected lines with lines of the output, each at most once. A line is known by its index.

pub type Matching { pub readonly output_for: List<Size?>, pub readonly expected_for: List<Size?> }

pub fn Matching.new(expected_count: Size, output_count: Size) -> Matching {
  Matching {
    output_for: List.filled(expected_count, none),
    expected_for: List.filled(output_count, none),
  }
}

// If either line had a partner, the caller has to give that partner a new one too.
pub fn Matching.pair(edit self, expected: Size, output: Size) {
  @output_for[expected] = output
  @expected_for[output] = expected
}

pub fn Matching.first_missing(self) -> Int? { @output_for.find_where(partner => partner is none) }

pub fn Matching.first_extra(self) -> Int? { @expected_for.find_where(partner => partner is none) }

// The differences that a teacher excuses in one exercise.
import ./numbers { Tolerance }

// The default policy excuses nothing. Without a tolerance, a number is compared like any word.
pub data Policy {
  ignores_spacing: Bool = false,
  ignores_case: Bool = false,
  ignores_line_order: Bool = false,
  splits_punctuation: Bool = false,
  tolerance: Tolerance? = none,
}

pub table Problem | message: Str {
  unknown_rule    | "expected 'ignore spacing', 'ignore case', 'ignore line order', 'split punctuation', 'rounded answer', 'absolute error N' or 'relative error N'"
  invalid_limit   | "an error has to be a number from 0 up, with at most 18 significant digits"
  repeated_rule   | "this rule was given on an earlier line"
}

pub data InvalidPolicy { line_number: Int, problem: Problem }

pub fn Policy.with_rounding(self) -> Policy {
  errors = @tolerance else Tolerance {}
  Policy { ..self, tolerance: Tolerance { ..errors, allows_rounding: true } }
}

fn Policy.add_rule(edit self, words: [Str]) {
  match words {
    ["ignore", "spacing"] => @ignores_spacing = true
    ["ignore", "case"] => @ignores_case = true
    ["ignore", "line", "order"] => @ignores_line_order = true
    ["split", "punctuation"] => @splits_punctuation = true
    ["rounded", "answer"] => self = @with_rounding()
    ["absolute" | "relative", "error", size] => {
      limit = numbers.parse_limit(size) else fail Problem.invalid_limit
      var tolerance = @tolerance else Tolerance {}
      if words[0] == "absolute" { tolerance.absolute = limit } else { tolerance.relative = limit }
      @tolerance = tolerance
    }
    else => fail Problem.unknown_rule
  }
}

// Reads a policy file, which has a rule on each line. A `#` starts a comment.
pub fn Policy.parse(text: Str) -> Policy {
  var policy = Policy {}, seen = Set<Text>()
  for index, line in text.lines() {
    (rule, _) = line.cut('#')
    words = rule.words().list()
    if words.is_empty() { continue }
    if not seen.add(words.first_items(2).join(" ")) {
      fail InvalidPolicy { line_number: index + 1, problem: :repeated_rule }
    }

    policy.add_rule(words) catch problem { fail InvalidPolicy { line_number: index + 1, problem } }
  }

  policy
}

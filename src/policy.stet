// The differences that a teacher excuses in one exercise.

// The default policy excuses nothing.
pub data Policy { ignores_spacing: Bool = false, ignores_case: Bool = false }

pub table Problem | message: Str {
  unknown_rule    | "expected 'ignore spacing' or 'ignore case'"
}

pub data InvalidPolicy { line_number: Int, problem: Problem }

fn Policy.add_rule(edit self, words: [Str]) {
  match words {
    [] => {}
    ["ignore", "spacing"] => @ignores_spacing = true
    ["ignore", "case"] => @ignores_case = true
    else => fail Problem.unknown_rule
  }
}

// Reads a policy file, which has a rule on each line. A `#` starts a comment.
pub fn Policy.parse(text: Str) -> Policy {
  var policy = Policy {}
  for index, line in text.lines() {
    (rule, _) = line.cut('#')
    policy.add_rule(rule.words().list()) catch problem {
      fail InvalidPolicy { line_number: index + 1, problem }
    }
  }

  policy
}

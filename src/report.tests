import ./mistakes { Mistake }
import ./token_counts { Balance }

fn failure(student: Str, place: Place) -> Grade {
  Grade { student, verdict: :failed(Mistake { place, hint: "a hint for {student}" }) }
}

test "groups are listed by size, and then by their place in the answer" {
  grades = [
    failure("ann", :past_end),
    failure("bob", :token(10, 1)),
    failure("cy", :token(9, 2)),
    Grade { student: "dee", verdict: :passed },
    failure("eve", :token(10, 1)),
    failure("flo", :token(9, 1)),
    Grade { student: "gus", verdict: :missing },
  ]

  expect group_rows(grades).map(row => row.join(" | ")) == [
    "line 10, token 1 | 2 students | bob, eve",
    "line 9, token 1 | 1 student | flo",
    "line 9, token 2 | 1 student | cy",
    "after the last line | 1 student | ann",
  ]
}

test "an output that's too large gets its row from the count, and is in no group" {
  (balance, row) = each(
    (Balance.more, "FAIL  too large to compare, and has extra tokens"),
    (Balance.fewer, "FAIL  too large to compare, and has tokens missing"),
    (Balance.as_many, "UNGRADED  it needs more than --memory-mb allows"),
  )

  expect exercise_section("sum", [Grade { student: "ann", verdict: :too_large(balance) }])
    == "sum: 0 of 1 passed\n  ann  {row}\n\n"
}

test "no name can send control codes to the terminal, or forge a line" (name: Text) {
  hostile = "\u{1b}[2J\n{name}"
  section = exercise_section(hostile, [failure(hostile, :past_end)])
  expect section.count("\n") == 6
  for char in (section + totals_section(Map.of_pairs([(hostile, 0)]), 1)).chars {
    expect char == '\n' or not char.is_unsafe_to_print()
  }
}

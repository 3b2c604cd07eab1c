// Lays out the class's results for the teacher.
import printf
import unicode
import ./mistakes { Place }
import ./verdicts { Verdict }

pub data Grade { student: Text, verdict: Verdict }

pub fn cells(verdict: Verdict) -> List<Text> {
  match verdict {
    :passed => ["pass"]
    :failed(mistake) => ["FAIL", mistake.message()]
    :too_large(:more) => ["FAIL", "too large to compare, and has extra tokens"]
    :too_large(:fewer) => ["FAIL", "too large to compare, and has tokens missing"]
    :too_large(:as_many) => ["UNGRADED", "it needs more than --memory-mb allows"]
    :missing => ["MISSING"]
    :ungraded(reason) => ["UNGRADED", reason]
  }
}

fn Grade.row(self) -> List<Text> { [@student] + cells(@verdict) }

spec fn failed_at(grades: [Grade], place: Place) -> [Text] {
  grades
    .filter(grade => grade.verdict is :failed(mistake) and mistake.place == place)
    .map(grade => grade.student)
}

// Returns the students who failed, by where they first went wrong.
fn group_by_place(grades: [Grade]) -> Map<Place, List<Text>> {
  claim every place: Place { (result.get(place) else []) == failed_at(grades, place) }

  var groups = Map<Place, List<Text>>()
  for _done, grade in grades {
    invariant every place: Place {
      (groups.get(place) else []) == failed_at(grades[.._done], place)
    }

    if grade.verdict is :failed(mistake) {
      groups.get_or_insert(mistake.place, []).push(grade.student)
    }
  }

  groups
}

table position(place: Place) -> (Int, Int) {
  :token(line, token) => (line, token)
  :line(line)         => (line, 0)
  :past_end           => (Int.max_value(), 0)
}

// The largest group comes first.
fn group_rows(grades: [Grade]) -> List<List<Text>> {
  var groups = group_by_place(grades).entry_list()
  groups.sort_by(group => (-group.value.size, position(group.key)))
  groups.map(group => [
    group.key.label(),
    group.value.size.with_noun("student", "students"),
    group.value.join(", "),
  ])
}

// This also replaces any control characters in the cells.
fn indented_table(indent: Str, rows: [List<Text>]) -> Text {
  unicode.format_table(rows, []).lines().map(line => "{indent}{line}\n").join("")
}

pub fn exercise_section(name: Str, grades: [Grade]) -> Text {
  passes = grades.count(grade => grade.verdict is :passed)
  var section = "{printf.replace_control_chars(name)}: {passes} of {grades.size} passed\n"
  section += indented_table("  ", grades.map(grade => grade.row()))
  groups = group_rows(grades)
  if not groups.is_empty() {
    section += "\n  First went wrong\n" + indented_table("    ", groups)
  }

  section + "\n"
}

// `passes` says how many exercises each student passed.
pub fn totals_section(passes: Map<Text, Int>, exercise_count: Int) -> Text {
  "Exercises passed\n"
    + indented_table("  ", passes.map((student, count) => [student, "{count} of {exercise_count}"]))
}

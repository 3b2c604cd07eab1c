// Reads the class's folder, in which STUDENT/NAME.out is a student's output for the exercise NAME.
import cores
import io
import ./exercises { Exercise, SetupError }
import ./grading
import ./report { Grade, Verdict }

// A link counts as a student, so that the teacher is told that it wasn't followed.
pub fn list_students(class: io.Folder) -> List<Text> {
  students = class.list()
    .filter(entry => entry.stat.kind is :folder | :link and not entry.name.starts_with("."))
  if students.is_empty() {
    fail SetupError { message: "{class.name} has no students' folders" }
  }

  students.map(entry => entry.name)
}

fn grade_output(class: io.Folder, student: Str, exercise: Exercise) -> Verdict {
  file = class.open("{student}/{exercise.name}.out")
  var at = 0
  mistake = grading.first_mistake(exercise.answer, exercise.policy, (edit pending) => {
    old_size = pending.size
    has_more = file.read_more(at, edit pending)
    at += pending.size - old_size
    has_more
  })

  if mistake is some(first) { :failed(first) } else { :passed }
}

fn verdict_for(class: io.Folder, student: Str, exercise: Exercise) -> Verdict {
  grade_output(class, student, exercise) catch error {
    if error.reason is :missing { :missing } else { :ungraded(error.unquoted()) }
  }
}

pub fn grade_all(class: io.Folder, students: [Text], exercise: Exercise) -> List<Grade> {
  cores.map(students, student => Grade { student, verdict: verdict_for(class, student, exercise) })
}

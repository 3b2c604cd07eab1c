// Reads the class's folder, in which STUDENT/NAME.out is a student's output for the exercise NAME.
import cores
import file_details
import io
import tasks
import ./exercises { Exercise, SetupError }
import ./grading
import ./report { Grade, Verdict }

// A link counts as a student, so that the teacher is told that it wasn't followed.
pub fn list_students(class: io.Folder) -> List<Text> {
  students = class.list()
    .filter(entry => entry.stat.kind is :folder | :link and not entry.name.starts_with("."))
  if students.is_empty() {
    fail SetupError { message: "{class.name} has no students' folders" }
  }

  students.map(entry => entry.name)
}

fn grade_output(class: io.Folder, student: Str, exercise: Exercise) -> Verdict {
  file = class.open("{student}/{exercise.name}.out")

  // The folder follows no symbolic link, but a hard one could lead to the answer itself.
  if file_details.metadata_of(file).links > 1 { return :ungraded("it's a hard link") }
  mistake = grading.first_mistake(exercise.answer, (at, edit into) => file.read_at(at, edit into))
  if mistake is some(first) { :failed(first) } else { :passed }
}

// An output may be far larger than the machine's memory, and that mustn't stop the others' grading.
fn verdict_for(class: io.Folder, student: Str, exercise: Exercise, memory: Size) -> Verdict {
  tasks.isolated(
    limits: tasks.Limits { memory },
    () => grade_output(class, student, exercise),
  ) catch failure {
    match failure {
      io.Error(error) if error.reason is :missing => :missing
      io.Error(error) => :ungraded(error.unquoted())
      tasks.StopReport(stop) if stop.reason is :memory =>
        :ungraded("it needs more than --memory-mb allows")
      tasks.StopReport(stop) => :ungraded("the grader failed: {stop}")
    }
  }
}

// `memory` is how many bytes the grading of each output may use.
pub fn grade_all(
  class: io.Folder,
  students: [Text],
  exercise: Exercise,
  memory: Size,
) -> List<Grade> {
  cores.map(students, student => {
    Grade { student, verdict: verdict_for(class, student, exercise, memory) }
  })
}

// Reads the class's folder, in which STUDENT/NAME.out is a student's output for the exercise NAME.
import cores
import file_details
import io
import tasks
import ./answers { Answer }
import ./exercises { FileId, SetupError }
import ./grading
import ./report { Grade }
import ./verdicts { Verdict }

// A link counts as a student, so that the teacher is told that it wasn't followed.
fn list_students(class: io.Folder) -> List<Text> {
  students = class.list()
    .filter(entry => entry.stat.kind is :folder | :link and not entry.name.starts_with("."))
  if students.is_empty() {
    fail SetupError { message: "{class.name} has no students' folders" }
  }

  students.map(entry => entry.name)
}

// A student's account is the one that owns their folder.
fn account_of(class: io.Folder, student: Str) -> Int? {
  file_details.metadata_in(class, student)?.user
}

fn grade_output(class: io.Folder, student: Str, round: Round, memory: Size) -> Verdict {
  // Unless the limit stops the comparison, a student passes just if `first_mistake` finds none.
  claim if succeeds and result is not :too_large(_) {
    (result is :passed) == (grading.first_mistake returned none)
  }

  // Only a file in the class's folder is graded. If it has a second hard link, it has to be the
  // student's own, and not the answer.
  claim never uses files except [
    io.Folder.open,
    file_details.metadata_of,
    account_of,
    io.File.read_at,
  ]
  claim before io.File.read_at(_, _, _) {
    last file_details.metadata_of returned details
      and (details.links <= 1
        or ((details.device, details.inode) != round.answer_id
          and last account_of(_, student) returned account
          and account == details.user))
  }

  file = class.open("{student}/{round.name}.out")

  // The folder follows no symbolic link, but a hard one could lead to someone else's file. The
  // count alone can't tell, since it also goes up when someone else links to this student's.
  details = file_details.metadata_of(file)
  is_answer = (details.device, details.inode) == round.answer_id
  if details.links > 1 and (is_answer or account_of(class, student) != details.user) {
    return :ungraded("it's a hard link")
  }

  verdicts.of_output(round.answer, memory, (at, edit into) => file.read_at(at, edit into))
}

// No trouble with one output may stop the others' grading.
fn verdict_for(class: io.Folder, student: Str, round: Round, memory: Size) -> Verdict {
  grade_output(class, student, round, memory) catch failure {
    match failure {
      io.Error(error) if error.reason is :missing => :missing
      io.Error(error) => :ungraded(error.unquoted())
      tasks.StopReport(stop) => :ungraded("the grader failed: {stop}")
    }
  }
}

// Below this many bytes in the answer, a look at each output's size costs more than it saves.
const min_size_to_sort = 1 << 20

// An exercise, and the students' indexes in the order in which to grade them.
data Round { name: Text, answer: Answer, answer_id: FileId, order: List<Size> }

// The largest outputs go first, so that the cores finish at about the same time.
fn prepare(answers: Path, name: Str, class: io.Folder, students: [Text]) -> Round {
  exercise = exercises.load(answers, name)
  var round = Round {
    name,
    answer: Answer(take exercise.answer, exercise.policy),
    answer_id: exercise.answer_id,
    order: List.filled_by(students.size, index => index),
  }

  if round.answer.text.size >= min_size_to_sort {
    // Any trouble with an output is reported when it's graded.
    sizes =
      students.map(student => (class.stat("{student}/{name}.out") catch _ { none })?.size else 0)
    round.order.sort_by(index => -sizes[index])
  }

  round
}

type Job = prepare(name: Text) | grade(student: Size)
type Done = prepared(Round?) | graded(student: Size, Verdict)

// Passes each exercise's grades to `report`, in order. `memory` is how many bytes the grading of
// each output may use, besides room to read the answer's longest line.
//
// One core prepares the next exercise while the others start on this one. If that fails, it's tried
// again in its own turn, so that the earlier exercises are reported first.
pub fn grade_all(
  answers: Path,
  names: [Text],
  class: io.Folder,
  memory: Size,
  report: fn(Str, [Grade]) fails io.Error,
) {
  students = list_students(class)
  var next: Round? = none
  for number, name in names {
    round = next.take() else prepare(answers, name, class, students)
    var jobs = round.order.map(index => Job.grade(index))
    if names.get(number + 1) is some(later) { jobs.insert(0, :prepare(later)) }
    results = cores.map(jobs, job => match job {
      :prepare(later) =>
        Done.prepared(some(prepare(answers, later, class, students)) catch _ { none })
      :grade(index) => Done.graded(index, verdict_for(class, students[index], round, memory))
    })

    var grades = students.map(student => Grade { student, verdict: :missing })
    for done in take results {
      match take done {
        :prepared(later) => next = later
        :graded(index, verdict) => grades[index].verdict = verdict
      }
    }

    report(name, grades)
  }
}

import cli
import io
import system
import tasks
import ./answers { Answer }
import ./batches
import ./classroom
import ./exercises { Exercise, SetupError }
import ./pipes
import ./report
import ./verdicts { Verdict }

// Compares students' output with the expected answers, excusing only what each policy allows.
type Command =
  // grade every student on every exercise
  | class(answers: cli.File, students: cli.File, Options)
  // grade one file, or standard input
  | check(answers: cli.File, exercise: Text, output: cli.File?, Options)

data Options {
  memory_mb: Megabytes = 2048,  // the most memory to use on one output
}

type Megabytes = Int where 1 <= it <= 1 << 28

Command is cli.Cli
Options is cli.Cli

fn Options.memory(self) -> Size { @memory_mb << 20 }

table Outcome | exit_code: u8 {
  passed      | 0
  failed      | 1
  trouble     | 2
}

fn grade_class(answers: Path, class_folder: Path, options: Options) -> Outcome {
  names = exercises.list_names(answers)
  class = io.Folder.open_to_read(class_folder)
  var passes = Map<Text, Int>()
  classroom.grade_all(answers, names, class, options.memory(), (name, grades) => {
    io.write_stdout(report.exercise_section(name, grades))
    for grade in grades {
      passes.get_or_insert(grade.student, 0) += Int(grade.verdict is :passed)
    }
  })

  io.write_stdout(report.totals_section(passes, names.size))
  if passes.all((_, count) => count == names.size) { :passed } else { :failed }
}

// Returns none for a pipe or a terminal, which can only be read once.
fn open_plain_file(output: Path?) -> io.File? {
  path = output else return io.open_stdin()
  if io.stat(path)?.kind == :file { io.open(path) } else { none }
}

fn has_just(file: io.File, text: [u8]) -> Bool {
  if file.size() != text.size { return false }
  for at in 0..text.size by batches.max_read_size {
    chunk = text[at..].first_items(batches.max_read_size)
    if file.read_exact(at, chunk.size) != chunk { return false }
  }

  true
}

fn grade_one(take exercise: Exercise, output: Path?, memory: Size) -> Verdict {
  file =
    open_plain_file(output) else return pipes.grade(exercise, memory, io.reader_or_stdin(output))

  // This saves indexing the answer.
  if exercise.policy.ignores_line_order and has_just(file, exercise.answer) { return :passed }
  answer = Answer(take exercise.answer, exercise.policy)
  verdicts.of_output(answer, memory, (at, edit into) => file.read_at(at, edit into))
}

fn check_output(answers: Path, name: Str, output: Path?, options: Options) -> Outcome {
  exercise = exercises.load_alone(answers, name)
  verdict = grade_one(exercise, output, options.memory()) catch tasks.StopReport(_) {
    panic("the grader failed")
  }

  io.write_stdout(report.cells(verdict).join("  ") + "\n")
  if verdict is :passed { :passed } else { :failed }
}

fn run(command: Command) -> Outcome {
  match command {
    :class(answers, students, options) => grade_class(answers.path(), students.path(), options)
    :check(answers, name, output, options) =>
      check_output(answers.path(), name, output?.path(), options)
  }
}

fn main() -> u8 {
  command = cli.read<Command>("grader") catch e { return cli.report(e) }
  outcome = run(command) catch failure {
    message = match failure {
      io.Error(error) => error.unquoted()
      SetupError(error) => error.message
    }

    return io.report(Outcome.trouble.exit_code, "grader: {system.unquoted_line(message)}")
  }

  outcome.exit_code
}

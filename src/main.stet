import cli
import io
import system
import ./answers { Answer }
import ./batches
import ./classroom
import ./exercises { Exercise, SetupError }
import ./grading
import ./mistakes { Mistake }
import ./report

// Compares students' output with the expected answers, excusing only what each policy allows.
type Command =
  // grade every student on every exercise
  | class(answers: cli.File, students: cli.File, ClassOptions)
  // grade one file, or standard input
  | check(answers: cli.File, exercise: Text, output: cli.File?)

data ClassOptions {
  memory_mb: Megabytes = 2048,  // the most memory to use on one output
}

type Megabytes = Int where 1 <= it <= 1 << 28

Command is cli.Cli
ClassOptions is cli.Cli

table Outcome | exit_code: u8 {
  passed      | 0
  failed      | 1
  trouble     | 2
}

fn grade_class(answers: Path, class_folder: Path, options: ClassOptions) -> Outcome {
  names = exercises.list_names(answers)
  class = io.Folder.open_to_read(class_folder)
  var passes = Map<Text, Int>()
  classroom.grade_all(answers, names, class, options.memory_mb << 20, (name, grades) => {
    io.write_stdout(report.exercise_section(name, grades))
    for grade in grades {
      passes.get_or_insert(grade.student, 0) += Int(grade.verdict is :passed)
    }
  })

  io.write_stdout(report.totals_section(passes, names.size))
  if passes.all((_, count) => count == names.size) { :passed } else { :failed }
}

// The reader may be a pipe, which can only be read once.
fn first_mistake_in_stream(take exercise: Exercise, take reader: io.Reader) -> Mistake? {
  if exercise.policy.ignores_line_order {
    output = reader.read_all()
    if output == exercise.answer { return none }  // This saves indexing the answer.
    answer = Answer(take exercise.answer, exercise.policy)
    return grading.first_mistake(
      answer,
      (at, edit into) => batches.read_from(output, at, edit into),
    )
  }

  grading.first_mistake(Answer(take exercise.answer, exercise.policy), (_, edit into) => {
    _ = reader.fill(1)
    size = batches.read_from(reader.buffered(), 0, edit into)
    reader.skip(size)
    size
  })
}

fn check_output(answers: Path, name: Str, output: Path?) -> Outcome {
  exercise = exercises.load(answers, name)
  mistake = first_mistake_in_stream(exercise, io.reader_or_stdin(output))
  io.write_stdout(if mistake is some(first) { "FAIL  {first.message()}\n" } else { "pass\n" })
  if mistake is none { :passed } else { :failed }
}

fn run(command: Command) -> Outcome {
  match command {
    :class(answers, students, options) => grade_class(answers.path(), students.path(), options)
    :check(answers, name, output) => check_output(answers.path(), name, output?.path())
  }
}

fn main() -> u8 {
  command = cli.read<Command>("grader") catch e { return cli.report(e) }
  outcome = run(command) catch failure {
    message = match failure {
      io.Error(error) => error.unquoted()
      SetupError(error) => error.message
    }

    return io.report(Outcome.trouble.exit_code, "grader: {system.unquoted_line(message)}")
  }

  outcome.exit_code
}

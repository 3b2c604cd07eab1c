import cli
import io
import system
import ./exercises { SetupError }
import ./grading

// Compares students' output with the expected answers, excusing only what each policy allows.
type Command =
  // grade one file, or standard input
  | check(answers: cli.File, exercise: Text, output: cli.File?)

Command is cli.Cli

table Outcome | exit_code: u8 {
  passed      | 0
  failed      | 1
  trouble     | 2
}

fn check_output(answers: Path, name: Str, output: Path?) -> Outcome {
  exercise = exercises.load(answers, name)
  var reader = io.reader_or_stdin(output)
  mistake = grading.first_mistake(exercise.answer, exercise.policy, (edit pending) => {
    _ = reader.fill(1)
    size = reader.buffered().size
    pending.extend(reader.buffered())
    reader.skip(size)
    size > 0
  })

  io.write_stdout(if mistake is some(first) { "FAIL  {first.message()}\n" } else { "pass\n" })
  if mistake is none { :passed } else { :failed }
}

fn run(command: Command) -> Outcome {
  match command {
    :check(answers, name, output) => check_output(answers.path(), name, output?.path())
  }
}

fn main() -> u8 {
  command = cli.read<Command>("grader") catch e { return cli.report(e) }
  outcome = run(command) catch failure {
    message = match failure {
      io.Error(error) => error.unquoted()
      SetupError(error) => error.message
    }

    return io.report(Outcome.trouble.exit_code, "grader: {system.unquoted_line(message)}")
  }

  outcome.exit_code
}

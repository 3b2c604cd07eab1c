// These tests run the real main on a simulated machine.
import server/scenarios { CommandResult, run_command, write_file }

fn with_answers(scene: fn()) {
  scenarios.run(
    main,
    autostart: false,
    files: [
      ("answers/greeting.out", "Hello, world\n"),
      ("answers/greeting.policy", "ignore case\nignore spacing\n"),
      ("answers/squares.out", "1 1\n2 4\n3 9\n"),
    ],
    scene,
  )
}

fn trouble(message: Str) -> CommandResult {
  CommandResult { exit_code: 2, stderr: "grader: {message}\n" }
}

test "check grades a file or standard input by the exercise's policy" with scenarios {
  with_answers(() => {
    write_file("mine", "HELLO,   WORLD")
    expect run_command("check answers greeting mine") == CommandResult { stdout: "pass\n" }
    expect run_command("check answers squares", input: "1 1\n2 4\n3 6\n") == CommandResult {
      exit_code: 1,
      stdout: "FAIL  line 3, token 2: expected \"9\", but found \"6\"\n",
    }
  })
}

test "check gives no verdict without its files, or with a bad policy" with scenarios {
  with_answers(() => {
    expect run_command("check answers cubes")
      == trouble("answers/cubes.out: no such file or folder")
    expect run_command("check answers squares mine") == trouble("mine: no such file or folder")
    write_file("answers/squares.policy", "ignore everything")
    refused = run_command("check answers squares")
    expect refused.exit_code == 2 and refused.stdout == ""
    expect refused.stderr.starts_with("grader: squares.policy, line 1: expected 'ignore spacing'")
  })
}

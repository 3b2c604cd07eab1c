import sim
import system { FakeDisk, FakeStdin }
import ./expected_verdicts
import ./policy { Policy }
import ./tables

with Fs, Disk, FileInfo, FileControl = FakeDisk.new(), Stdin = FakeStdin { input: [] }

// The limits go down to nothing, so that the comparison is stopped at every stage. Repeating the
// table gives it a shared start, and then several blocks.
test "under any memory limit, a verdict is the usual one or is settled by the number of tokens" (
  seed: u32,
  room: u16,
) {
  sim.allow_panics(2)
  short = tables.any_table(Int(seed))
  copies = min(block_size / (short.output.size + 1), 100)
  table = tables.Table { ..short, answer: short.answer.repeat(3 * copies + 1) }
  output = short.answer.repeat(copies) + short.output.repeat(2 * copies + Int(room) % 3)
  io.save("output", output)
  exercise = Exercise { answer: table.answer.bytes, answer_id: (0, 0), policy: table.policy }
  usual = expected_verdicts.usual(table, output)
  settled = expected_verdicts.settled_by_count(table, output)
  expect grade(exercise, 1 << 30, io.reader("output")) == usual
  for memory in [Int(room), 16 * Int(room)] {
    expect [usual, settled].has(grade(exercise, memory, io.reader("output")))
  }
}

test "a read that fails isn't taken for the end of the output" {
  answer = Answer("".bytes, Policy { ignores_line_order: each(false, true) })
  expect compare_within_limit(
    answer,
    1 << 20,
    0,
    _ => fail io.error("pipe", :denied),
  ) fails io.Error { reason: :denied, .. }
}

import sim
import system { FakeDisk }
import ./expected_verdicts { settled_by_count, usual }
import ./tables

with Fs, Disk, FileInfo, FileControl = FakeDisk.new()

const accounts: List<Text> = ["ann", "bob", "cy"]

// Each student owns their folder and their output, which is right.
fn make_class() {
  io.make_folders("answers")
  io.save("answers/sum.out", "42\n")
  for index, student in accounts {
    io.make_folders("class/{student}")
    io.save("class/{student}/sum.out", "42\n")
    file_details.chown("class/{student}", 1000 + index, none)
    file_details.chown("class/{student}/sum.out", 1000 + index, none)
  }
}

fn verdicts(memory: Size = 1 << 24) -> List<Verdict> {
  var found = List<Verdict>()
  grade_all("answers", ["sum"], io.Folder.open_to_read("class"), memory, (_, grades) => {
    found = grades.map(grade => grade.verdict)
  })

  found
}

test "a student can't spoil a classmate's pass by linking to their output" {
  make_class()
  file_details.make_hard_link("class/ann/sum.out", "class/bob/mischief")
  expect verdicts() == [:passed, :passed, :passed]
}

test "a hard link only costs a verdict to a student who hands in someone else's file" {
  make_class()
  for name in ["private", "draft"] { io.save("./{name}", "42\n") }
  file_details.chown("draft", 1001, none)
  (source, is_bobs) = each(
    ("answers/sum.out", false),
    ("private", false),
    ("class/ann/sum.out", false),
    ("class/bob/sum.out", true),
    ("draft", true),
  )

  name = each("class/bob/sum.out", "class/bob/other", "backup")
  here = io.Folder.open_to_edit(".")
  file_details.make_hard_link_in(here, source, "link")
  here.rename("link", name)
  is_borrowed = name == "class/bob/sum.out" and not is_bobs
  bob: Verdict = if is_borrowed { :ungraded("it's a hard link") } else { :passed }
  expect verdicts() == [:passed, bob, :passed]
}

test "where one account owns every file, only a link to the answer is refused" {
  make_class()
  for student in accounts {
    file_details.chown("class/{student}", 0, none)
    io.remove("class/{student}/sum.out")
  }

  io.save("class/ann/sum.out", "42\n")
  file_details.make_hard_link("class/ann/sum.out", "class/bob/sum.out")
  file_details.make_hard_link("answers/sum.out", "class/cy/sum.out")
  expect verdicts() == [:passed, :passed, :ungraded("it's a hard link")]
}

// The limits go down to nothing, so that the comparison is stopped at every stage.
test "under any memory limit, a verdict is the usual one or is settled by the number of tokens" (
  seed: u32,
  memory: u16,
) {
  sim.allow_panics(3)
  table = tables.any_table(Int(seed))
  outputs = [table.output, table.output.repeat(2), table.output.first_bytes(table.output.size / 2)]
  make_class()
  io.save("answers/sum.out", table.answer)
  io.save("answers/sum.policy", table.rules)
  for index, student in accounts { io.save("class/{student}/sum.out", outputs[index]) }

  for index, verdict in verdicts(memory) {
    expect [usual(table, outputs[index]), settled_by_count(table, outputs[index])].has(verdict)
  }
}

import system { FakeDisk }

with Fs, Disk, FileInfo, FileControl = FakeDisk.new()

const accounts: List<Text> = ["ann", "bob", "cy"]

// Each student owns their folder and their output, which is right.
fn make_class() {
  io.make_folders("answers")
  io.save("answers/sum.out", "42\n")
  for index, student in accounts {
    io.make_folders("class/{student}")
    io.save("class/{student}/sum.out", "42\n")
    file_details.chown("class/{student}", 1000 + index, none)
    file_details.chown("class/{student}/sum.out", 1000 + index, none)
  }
}

fn verdicts() -> List<Verdict> {
  var found = List<Verdict>()
  grade_all("answers", ["sum"], io.Folder.open_to_read("class"), 1 << 24, (_, grades) => {
    found = grades.map(grade => grade.verdict)
  })

  found
}

test "a student can't spoil a classmate's pass by linking to their output" {
  make_class()
  file_details.make_hard_link("class/ann/sum.out", "class/bob/mischief")
  expect verdicts() == [:passed, :passed, :passed]
}

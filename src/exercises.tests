import file_details
import system { FakeDisk }

with Fs, Disk, FileInfo, FileControl = FakeDisk.new()

test "a policy that's a broken link isn't taken for no policy" {
  Fs.write_file("answers/sum.out", "42\n")
  file_details.make_symlink("common", "answers/sum.policy")
  expect list_names("answers") fails io.Error { reason: :missing, .. }
}

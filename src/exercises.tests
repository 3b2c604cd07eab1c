import file_details
import system { FakeDisk }

with Fs, Disk, FileInfo, FileControl = FakeDisk.new()

test "a policy that's a broken link isn't taken for no policy" {
  Fs.write_file("answers/sum.out", "42\n")
  file_details.make_symlink("common", "answers/sum.policy")
  expect list_names("answers") fails io.Error { reason: :missing, .. }
}

type Entry = absent | file | link | broken_link | looping_link | folder | denied | not_utf8

test "an exercise is only strict by default if nothing has its policy's name" {
  Fs.write_file("answers/sum.out", "42\n")
  Fs.write_file("answers/common", "ignore case")
  entry = each(Entry.all)
  match entry {
    :absent => {}
    :file | :denied => Fs.write_file("answers/sum.policy", "ignore case")
    :link => file_details.make_symlink("common", "answers/sum.policy")
    :broken_link => file_details.make_symlink("gone/common", "answers/sum.policy")
    :looping_link => file_details.make_symlink("sum.policy", "answers/sum.policy")
    :folder => io.make_folders("answers/sum.policy")
    :not_utf8 => Fs.write_file("answers/sum.policy", [0xff])
  }

  if entry == :denied { Fs.denied = ["answers/sum.policy"] }
  policy = some(load("answers", "sum").policy) catch _ { none }
  expect match entry {
    :absent => policy == Policy {}
    :file | :link => policy == Policy { ignores_case: true }
    else => policy is none
  }
}

import file_details
import system { FakeDisk }

with Fs, Disk, FileInfo, FileControl = FakeDisk.new()

test "a policy that's a broken link isn't taken for no policy" {
  Fs.write_file("answers/sum.out", "42\n")
  file_details.make_symlink("common", "answers/sum.policy")
  expect list_names("answers") fails io.Error { reason: :missing, .. }
}

type Entry = absent | file | link | broken_link | looping_link | folder | denied | not_utf8

test "an exercise is only strict by default if nothing has its policy's name" {
  Fs.write_file("answers/sum.out", "42\n")
  Fs.write_file("answers/common", "ignore case")
  entry = each(Entry.all)
  match entry {
    :absent => {}
    :file | :denied => Fs.write_file("answers/sum.policy", "ignore case")
    :link => file_details.make_symlink("common", "answers/sum.policy")
    :broken_link => file_details.make_symlink("gone/common", "answers/sum.policy")
    :looping_link => file_details.make_symlink("sum.policy", "answers/sum.policy")
    :folder => io.make_folders("answers/sum.policy")
    :not_utf8 => Fs.write_file("answers/sum.policy", [0xff])
  }

  if entry == :denied { Fs.denied = ["answers/sum.policy"] }
  policy = some(load("answers", "sum").policy) catch _ { none }
  expect match entry {
    :absent => policy == Policy {}
    :file | :link => policy == Policy { ignores_case: true }
    else => policy is none
  }
}

// Makes a letter a capital wherever `capitals` has a bit set.
fn in_mixed_case(text: Str, capitals: u16) -> Text {
  List
    .filled_by(text.size, at => {
      letter = text[at..at + 1]
      if (capitals >> at) & 1 == 1 { letter.upper_ascii() } else { "{letter}" }
    })
    .join("")
}

table Ending | text: Str         | is_policy: Bool {
  policy     | ".policy"         | true
  as_text    | ".policy.txt"     | true
  backup     | ".policy.bak"     | false
  twice      | ".policy.txt.txt" | false
  no_dot     | "policy.txt"      | false
  notes      | ".txt"            | false
}

table Stem | text: Str {
  plain    | "sum"
  capital  | "Sum"
  dotted   | "sum.v2"
  accented | "é"
}

test "an exercise is never strict just because its policy's ending is misspelled" (
  exercise: Stem,
  ending: Ending,
  capitals: u16,
  has_own: Bool,
) {
  (name, stem) = (exercise.text, each(Stem.all).text)
  file = stem + in_mixed_case(ending.text, capitals)
  for answer in [name, "other"] { Fs.write_file("answers/{answer}.out", "Yes\n") }
  Fs.write_file("answers/{file}", "ignore case")
  if has_own { Fs.write_file("answers/{name}.policy", "ignore case") }
  is_found = has_own or file == "{name}.policy"
  is_lost = stem == name and ending.is_policy and not is_found
  if is_lost {
    expect list_names("answers") fails SetupError { .. }
    expect load_alone("answers", name) fails SetupError { .. }
  } else if stem == name or file != "{stem}.policy" {
    expect list_names("answers").has(name)
    expect load_alone("answers", name).policy == Policy { ignores_case: is_found }
  }

  if file != "{stem}.policy" { expect load_alone("answers", "other").policy == Policy {} }
}

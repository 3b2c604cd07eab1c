// Reads the teacher's folder of answers. The exercise NAME has its expected answer in NAME.out, and
// may have a policy in NAME.policy.
import file_details
import io
import ./policy { Policy }

// A device and an inode, which are the same for each of a file's names.
pub type FileId = (Int, Int)

pub data Exercise { answer: List<u8>, answer_id: FileId, policy: Policy }

// Something that the teacher has to mend before anyone can be graded.
pub data SetupError { message: Text }

// A read would call a broken link missing too, but that doesn't mean that there's no policy.
fn has_policy(answers: Path, name: Str) -> Bool {
  file_details.metadata("{answers}/{name}.policy", follow: false) is not none
}

fn read_policy(answers: Path, name: Str) -> Policy {
  if not has_policy(answers, name) { return Policy {} }
  text = io.read_text("{answers}/{name}.policy")
  Policy.parse(text) catch invalid {
    fail SetupError {
      message: "{name}.policy, line {invalid.line_number}: {invalid.problem.message}",
    }
  }
}

pub fn load(answers: Path, name: Str) -> Exercise {
  file = io.open("{answers}/{name}.out")
  stat = file.stat()
  Exercise {
    answer: file.read_all(),
    answer_id: (stat.device, stat.inode),
    policy: read_policy(answers, name),
  }
}

fn list_files(answers: Path) -> List<Text> {
  io.list_names(answers).filter(file => not file.starts_with("."))
}

// A policy with a misspelled name would leave its exercise stricter than was meant.
fn require_answer(files: [Text], name: Str) {
  if not files.has("{name}.out") {
    fail SetupError { message: "{name}.policy has no {name}.out" }
  }
}

// So would one with a misspelled ending. This is for an exercise that has no policy.
fn refuse_wrong_ending(files: [Text], name: Str) {
  for file in files {
    ending = file.strip_prefix(name) else continue
    if ending.equals_no_case_ascii(".policy") or ending.equals_no_case_ascii(".policy.txt") {
      fail SetupError { message: "{file} has to be named {name}.policy" }
    }
  }
}

// Loads an exercise from a folder that `list_names` hasn't checked.
pub fn load_alone(answers: Path, name: Str) -> Exercise {
  exercise = load(answers, name)
  if not has_policy(answers, name) {
    // The exercise's own name may start with a dot.
    refuse_wrong_ending(io.list_names(answers), name)
    files = list_files(answers)
    for other in files.filter_map(file => file.strip_suffix(".policy")) {
      require_answer(files, other)
    }
  }

  exercise
}

// Returns the exercises' names. It checks every policy too, so that a bad one stops the run before
// any grading.
pub fn list_names(answers: Path) -> List<Text> {
  files = list_files(answers)
  names: List<Text> = files.filter_map(file => file.strip_suffix(".out"))
  if names.is_empty() {
    fail SetupError { message: "the folder of answers has no .out files" }
  }

  for name in names {
    if not has_policy(answers, name) { refuse_wrong_ending(files, name) }
  }

  for name in files.filter_map(file => file.strip_suffix(".policy")) {
    require_answer(files, name)
    _ = read_policy(answers, name)
  }

  names
}

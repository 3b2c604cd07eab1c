// Reads the teacher's folder of answers. The exercise NAME has its expected answer in NAME.out, and
// may have a policy in NAME.policy.
import file_details
import io
import ./policy { Policy }

// A device and an inode, which are the same for each of a file's names.
pub type FileId = (Int, Int)

pub data Exercise { answer: List<u8>, answer_id: FileId, policy: Policy }

// Something that the teacher has to mend before anyone can be graded.
pub data SetupError { message: Text }

// A read would call a broken link missing too, but that doesn't mean that there's no policy.
fn has_policy(answers: Path, name: Str) -> Bool {
  file_details.metadata("{answers}/{name}.policy", follow: false) is not none
}

fn read_policy(answers: Path, name: Str) -> Policy {
  if not has_policy(answers, name) { return Policy {} }
  text = io.read_text("{answers}/{name}.policy")
  Policy.parse(text) catch invalid {
    fail SetupError {
      message: "{name}.policy, line {invalid.line_number}: {invalid.problem.message}",
    }
  }
}

pub fn load(answers: Path, name: Str) -> Exercise {
  file = io.open("{answers}/{name}.out")
  stat = file.stat()
  Exercise {
    answer: file.read_all(),
    answer_id: (stat.device, stat.inode),
    policy: read_policy(answers, name),
  }
}

// Returns the names of the files that have this ending, without it. It skips hidden files.
fn names_ending_in(files: [Text], ending: Str) -> List<Text> {
  files.filter_map(file => if file.starts_with(".") { none } else { file.strip_suffix(ending) })
}

fn is_meant_as_policy(file: Str, name: Str) -> Bool {
  file.strip_prefix(name) is some(ending)
    and (ending.equals_no_case_ascii(".policy") or ending.equals_no_case_ascii(".policy.txt"))
}

// A misnamed policy would leave its exercise stricter than was meant. So this fails if one of the
// exercises in `names` only has a policy with the wrong ending, or if any policy has no answer.
// It passes the name of each other policy to `visit`, as it comes to it.
fn check_policy_names<E>(answers: Path, files: [Text], names: [Text], visit: fn(Str) fails E) {
  for name in names {
    if has_policy(answers, name) { continue }
    if files.first_where(file => is_meant_as_policy(file, name)) is some(misnamed) {
      fail SetupError { message: "{misnamed} has to be named {name}.policy" }
    }
  }

  for name in names_ending_in(files, ".policy") {
    if not files.has("{name}.out") {
      fail SetupError { message: "{name}.policy has no {name}.out" }
    }

    visit(name)
  }
}

// Loads an exercise from a folder that `list_names` hasn't checked.
pub fn load_alone(answers: Path, name: Str) -> Exercise {
  exercise = load(answers, name)
  if not has_policy(answers, name) {
    check_policy_names(answers, io.list_names(answers), [name], _ => {})
  }

  exercise
}

// Returns the exercises' names. It checks every policy too, so that a bad one stops the run before
// any grading.
pub fn list_names(answers: Path) -> List<Text> {
  files = io.list_names(answers)
  names = names_ending_in(files, ".out")
  if names.is_empty() {
    fail SetupError { message: "the folder of answers has no .out files" }
  }

  check_policy_names(answers, files, names, name => { _ = read_policy(answers, name) })
  names
}

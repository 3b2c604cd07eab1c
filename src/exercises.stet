// Reads the teacher's folder of answers. The exercise NAME has its expected answer in NAME.out, and
// may have a policy in NAME.policy.
import file_details
import io
import ./policy { Policy }

// A device and an inode, which are the same for each of a file's names.
pub type FileId = (Int, Int)

pub data Exercise { answer: List<u8>, answer_id: FileId, policy: Policy }

// Something that the teacher has to mend before anyone can be graded.
pub data SetupError { message: Text }

fn read_policy(answers: Path, name: Str) -> Policy {
  path: Path = "{answers}/{name}.policy"

  // A read would call a broken link missing too, but that doesn't mean that there's no policy.
  if file_details.metadata(path, follow: false) is none { return Policy {} }
  text = io.read_text(path)
  Policy.parse(text) catch invalid {
    fail SetupError {
      message: "{name}.policy, line {invalid.line_number}: {invalid.problem.message}",
    }
  }
}

pub fn load(answers: Path, name: Str) -> Exercise {
  file = io.open("{answers}/{name}.out")
  stat = file.stat()
  Exercise {
    answer: file.read_all(),
    answer_id: (stat.device, stat.inode),
    policy: read_policy(answers, name),
  }
}

// Returns the exercises' names. It checks every policy too, so that a bad one stops the run before
// any grading, and one with a misspelled name can't leave its exercise stricter than was meant.
pub fn list_names(answers: Path) -> List<Text> {
  files = io.list_names(answers).filter(file => not file.starts_with("."))
  names: List<Text> = files.filter_map(file => file.strip_suffix(".out"))
  if names.is_empty() {
    fail SetupError { message: "the folder of answers has no .out files" }
  }

  for name in files.filter_map(file => file.strip_suffix(".policy")) {
    if not names.has(name) {
      fail SetupError { message: "{name}.policy has no {name}.out" }
    }

    _ = read_policy(answers, name)
  }

  names
}

// Reads the teacher's folder of answers. The exercise NAME has its expected answer in NAME.out, and
// may have a policy in NAME.policy.
import io
import ./policy { Policy }

pub data Exercise { name: Text, answer: List<u8>, policy: Policy }

// Something that the teacher has to mend before anyone can be graded.
pub data SetupError { message: Text }

fn read_policy(answers: Path, name: Str) -> Policy {
  text = io.read_text("{answers}/{name}.policy") catch io.Error { reason: :missing, .. } { "" }
  Policy.parse(text) catch invalid {
    fail SetupError {
      message: "{name}.policy, line {invalid.line_number}: {invalid.problem.message}",
    }
  }
}

pub fn load(answers: Path, name: Str) -> Exercise {
  Exercise { name, answer: io.read("{answers}/{name}.out"), policy: read_policy(answers, name) }
}

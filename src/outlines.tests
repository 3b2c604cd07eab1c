import ./lines
import ./samples { Sample }

fn plain_outline(text: [u8], policy: Policy) -> List<u8> {
  lowered = if policy.ignores_case { text.lower_ascii() } else { copy text }
  normal = lines.normalized(lowered, Policy { ignores_spacing: policy.ignores_spacing })
  lines.split(normal, 0, not policy.ignores_spacing).flat_map(line => concat([line.text, "\n"]))
}

fn check_outline(edit outliner: Outliner, text: [u8]) {
  outliner.read(text)
  expect outliner.outline() == plain_outline(text, outliner.policy)[..]
  expect outliner.line_breaks == text.count(byte => byte == '\n')
}

test "an outline is the plain one" (
  sample: Sample,
  bytes: List<u8>,
  ignores_spacing: Bool,
  ignores_case: Bool,
) {
  var outliner = Outliner(Policy { ignores_spacing, ignores_case })
  (first, second) = sample.texts()
  for text in [first.bytes, bytes[..], second.bytes] { check_outline(edit outliner, text) }
}

test "a run may end anywhere in a block, and may cover whole blocks" {
  var outliner = Outliner(Policy { ignores_spacing: each(false, true) })
  (start, run, end) = each(
    ("a", " ", "b"),
    ("a\n", "\t", "b"),
    ("a", " ", "\nb"),
    ("", " ", ""),
    ("", "a", ""),
    ("a", "\n", " b\n"),
  )
  for size in 0..260 { check_outline(edit outliner, start + run.repeat(size) + end) }
}

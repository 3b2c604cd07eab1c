import ./lines
import ./model { Rules }
import ./samples { Sample }

// Splits a text into its tokens and the gaps between them.
fn runs(text: [u8]) -> List<[u8]> { text.chunks_by(byte => byte is 9..=13 | ' ') }

fn plain_outline(text: [u8], policy: Policy) -> List<u8> {
  cut = runs(text).flat_map(run => concat([
    if policy.tolerance is not none and run.has('.') { ".".bytes } else { run },
  ]))
  lowered = if policy.ignores_case { cut.lower_ascii() } else { cut }
  normal = lines.normalized(lowered, Policy { ignores_spacing: policy.ignores_spacing })
  lines.split(normal, 0, not policy.ignores_spacing).flat_map(line => concat([line.text, "\n"]))
}

fn check_outline(edit outliner: Outliner, text: [u8]) {
  outliner.read(text)
  expect outliner.outline() == plain_outline(text, outliner.policy)[..]
  expect outliner.line_breaks == text.count(byte => byte == '\n')
  if outliner.policy.tolerance is none { return }
  tokens = runs(text).filter(run => run.has('.'))
  expect outliner.estimates().size == tokens.size
  for index, value in outliner.estimates() {
    plain = estimates.estimate(tokens[index])
    expect value.bits() == plain.bits() or (value - plain).abs() <= 4e-15 * (1.0 + plain.abs())
  }
}

test "an outline is the plain one" (sample: Sample, bytes: List<u8>, rules: Rules) {
  var outliner = Outliner(samples.policy_of(rules))
  (first, second) = sample.texts()
  for text in [first.bytes, bytes[..], second.bytes] { check_outline(edit outliner, text) }
}

test "a run may end anywhere in a block, and may cover whole blocks" {
  var outliner = Outliner(Policy {
    ..Policy.parse(each("", "absolute error 1")),
    ignores_spacing: each(false, true),
  })

  (start, run, end) = each(
    ("a", " ", "b"),
    ("a\n", "\t", "b"),
    ("a", " ", "\nb"),
    ("", " ", ""),
    ("", "a", ""),
    ("a 1", "1", ".5 b"),
    ("a 1.", "1", " b"),
    (".", "a", ". ."),
    ("a", "\n", " b\n"),
  )
  for size in 0..260 { check_outline(edit outliner, start + run.repeat(size) + end) }
}

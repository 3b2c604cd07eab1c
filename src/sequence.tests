import ./numbers { Tolerance }

test "ordinary differences are accepted without the full comparison" {
  policy = Policy.parse("ignore spacing\nignore case\nabsolute error 1e-6")
  margins = Margins.of(policy.tolerance else Tolerance {}, "") else panic("the error is small")
  answer = "a 1\n\nb 2.5\nc -3.0\nd 4"
  sequence = Sequence.of(answer, policy, margins, each(1, 100)) else panic("the lines are short")
  var outliner = Outliner(policy)
  start = sequence.position_of(answer, 5, edit outliner, proof_only(answer.bytes[..5]))
  outliner.read(" B\t2.5000009\r\n\nC  -2.9999999999999996 \n")
  end = sequence.skip(start, outliner, proof_only(answer.bytes[..5])) else panic("the lines match")
  earlier: ProofOnly<List<u8>> = proof_only(answer.bytes[..5] + outliner.source)
  expect answer[sequence.offset_of(answer, end, policy, earlier)..] == "d 4"
  expect sequence.skip(end, outliner, earlier) is none
}

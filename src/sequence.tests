test "ordinary differences are accepted without the plain comparison" {
  policy = Policy { ignores_spacing: true, ignores_case: true }
  answer = "a 1\n\nb 2\nc 3\nd 4"
  sequence = Sequence(answer, policy, each(1, 100))
  var outliner = Outliner(policy)
  start = sequence.position_of(answer, 5, edit outliner)
  outliner.read(" B\t2\r\n\nC  3 \n")
  end = sequence.skip(start, outliner) else panic("the lines match")
  expect answer[sequence.offset_of(answer, end, policy)..] == "d 4"
  expect sequence.skip(end, outliner) is none
}

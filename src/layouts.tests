fn respelled(line: Str, points: u64) -> Text? { (try respell(line, points)).into_text() }

test respelled {
  "a 7.0\t7 ", 0b001             => "a 7\t7. "
  "-007 -0.0 2e1 x", 0           => "-7 0 20 x"
  "1E-7 1.5 2nd", 0b111          => "1.E-7 1.5 2nd"
  "7.5 100000000000000000001", 0 => "7.5 100000000000000000001"
  "999999999999999999.0", 0      => "999999999999999999"
  "1e18", 0                      => none
}

test "an answer has to spell each pattern in one plain way" {
  var layouts = Layouts()
  expect layouts.add("a 1 .\n") and layouts.add("a b .\n") and layouts.add(" 2nd -1 0\n")
  expect not layouts.add(each("a . 1\n", "007\n", "-0\n", "+1\n", "1e3\n", "a ".repeat(64) + "\n"))
}

test "only a line that could match under another outline is respelled" {
  var layouts = Layouts()
  expect layouts.add("a 1 .\n") and layouts.add("end\n")
  expect layouts.points_to_respell(each("b 2 .\n", "b c .\n", "b 2\n")) is none
  expect layouts.points_to_respell(each("b 2 3\n", "b . .\n", "b 02 .\n")) == 0b001
}

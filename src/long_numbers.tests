import ./policy { Policy }
import ./tokens

type Length = Int where 0 <= it <= 1500

// In each number, `_` stands for a run of zeros and `~` for a run of nines.
test "a shortened number is allowed just if the number was" (length: Length) {
  (expected, rule, spellings) = each(
    ("1.0", "absolute error 0.001", "1.001_ 1.001_1 1.000~ 0.999_ 0.998~ _1 1_1 1_ 1e-_0"),
    ("0.0", "absolute error 0", "0._ 0._1 _0 1_ 1_e999999999999999999"),
    ("7", "absolute error 1", "7._ 7._1 6.~ _7 1_7"),
    ("1.0e-90", "absolute error 1", "1._ 1._1 1.{"0".repeat(89)}1_ 1.{"0".repeat(89)}1_1"),
    ("1.0", "absolute error 1e200", "1_ 1._1e200 0.~e200"),
    ("1.0e90", "relative error 1e90", "1_ 1._1e180 1.{"0".repeat(89)}1_e180"),
    ("1.0e-90", "relative error 1e-90", "1._1e-90 1.{"0".repeat(89)}1_1e-90"),
    ("0.{"3".repeat(150)}", "absolute error 0", "0.{"3".repeat(150)}_ 0.{"3".repeat(150)}_1"),
    ("2.50", "rounded answer", "2.505_ 2.505_1 2.504~ 2.495_ 2.494~"),
    ("0.0e-200", "rounded answer", "5._e-202 5._1e-202 4.~e-202"),
    ("0e200", "rounded answer", "5._e199 5._1e199 4.~e199 1_"),
  )

  policy = Policy.parse(rule)
  tolerance = policy.tolerance else panic("each rule gives an error")
  for run in [length, 1500] {
    for number in spellings.replace("_", "0".repeat(run)).replace("~", "9".repeat(run)).words() {
      for (wanted, found) in [("", ""), ("-", "-"), ("", "-")].map(((left, right)) => {
        ("{left}{expected}", "{right}{number}")
      }) {
        var short = copy found.bytes
        shorten(edit short, wanted, tolerance)
        expect tokens.matches(wanted, short, policy) == tokens.matches(wanted, found, policy)
        expect short.size < 600
      }
    }
  }
}

test "words, spacing and short numbers are left as they are" {
  text = " 1.50\t{"9".repeat(500)}x \r\n\n007"
  var output = copy text.bytes
  shorten(edit output, "1.5", Tolerance {})
  expect output[..] == text.bytes
}

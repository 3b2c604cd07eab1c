test "a text's targets are its estimates, unless it has a whole number with a point" {
  (ending, are_unknown) = each(("7.0", false), ("7.e0", false), ("7.", true), ("7. x", true))
  values = [1.5, 7.0]
  var list: List<F64> = [2.0]
  Targets.of("1.5 {ending}", values).append_to(edit list)
  expect list.map(target => target.is_nan()) == [false, are_unknown, are_unknown]
  expect are_unknown or list == [2.0, 1.5, 7.0]
}

test "of identical lines, the later is named, whichever was paired" {
  all = lines.split("a\nb\na\nb\n", 0, keeps_blank_lines: true)
  expect first_unpaired(all, [none, 0, 1, 2]) == 3
  expect first_unpaired(all, [0, none, none, 1]) == 3
  expect first_unpaired(all, [none, 0, none, 1]) == 1
  expect first_unpaired(all, [3, 2, 1, 0]) is none
}

test "both ways of naming a copy agree" (partners: List<u8?>) {
  copies = lines.split("a\n".repeat(partners.size), 0, keeps_blank_lines: true)
  expect first_unpaired(copies, partners.map(partner => partner.map(line => Size(line))))
    == first_spare_copy(copies, partners.count(partner => partner is not none))
}

// Chooses the line that a hint names, once it's known how many have partners.
//
// Identical lines could swap partners, so it doesn't matter which of them a search paired. The
// partners count as the earliest copies', and the next copy is blamed.
import ./lines { Line }

// Returns the number of the first line that's left over, out of identical ones.
pub fn first_spare_copy(copies: [Line], partner_count: Size) -> Int? {
  copies.get(partner_count)?.number
}

// The same, out of any lines. `partners` has an item for each.
pub fn first_unpaired(all: [Line], partners: [Size?]) -> Int? {
  if partners.all(partner => partner is not none) { return none }
  var paired = Map<[u8], Int>()
  for index, line in all {
    if partners[index] is not none { paired.increment(line.text) }
  }

  for line in all {
    edit copies = paired.get(line.text) else return line.number
    if copies == 0 { return line.number }
    copies -= 1
  }

  panic("some line has more copies than partners")
}

// Shortens an output's overlong numbers. When line order is ignored, one number may be compared
// with every other, and each comparison reads all of its digits.
import ./numbers { Number, Tolerance }
import ./scanning

// Tokens up to this size are always left alone, so most outputs are never rewritten.
const short_size = 128

// Every number in the answer allows the same tokens afterward as it did before. No number is left
// much longer than the answer's own digits call for.
pub fn shorten(edit output: List<u8>, expected: [u8], tolerance: Tolerance) {
  if output.split('\n').all(line => line.size <= short_size) { return }
  var places = short_size / 2
  for token in expected.split_in(scanning.white_space) {
    if Number.parse(token) is some(number) { places = max(places, tolerance.places_for(number)) }
  }

  var shortened = List<u8>(), at: Size = 0
  while at < output.size {
    start = scanning.space_end(output, at)
    shortened.extend(output[at..start])
    at = scanning.token_end(output, start)
    token = output[start..at]
    if token.size / 2 > places and Number.parse(token) is some(number) {
      shortened.extend(number.long().abridged(places))
    } else {
      shortened.extend(token)
    }
  }

  output = shortened
}

// Says how near a float has to be to an exact value. Only claims use this, so it's never run.
import ./plain_numbers { is_number, is_whole, scale, value_of }

// The prover only relates floats to Ints, so a size is given as its whole part and its fraction,
// each of 18 digits.
pub const limb = 1_000_000_000_000_000_000

pub spec fn is_near_parts(size: F64, whole: Int, fraction: Int) -> Bool {
  if whole < 0 or whole >= limb or fraction < 0 or fraction >= limb { return false }
  0.0 <= size <= 2e18
    and (size - (F64(whole) + F64(fraction) * 1e-18)).abs() <= 2e-15 * (1.0 + size)
}

pub spec fn is_near(size: F64, count: Int) -> Bool {
  count >= 0 and is_near_parts(size, count / limb, count % limb)
}

// A size that's too large for that is first divided by a power of ten.
pub table Zoom | power: Int | factor: F64 {
  usual        | 0          | 1.0
  large        | 17         | 1e-17
  huge         | 34         | 1e-34
}

// A value's size after that division, in units of 10^-18.
pub spec fn units(value: Int, zoom: Zoom) -> Int {
  spec unit = scale(zoom.power - 18)
  claim result >= 0 and result * unit <= value.abs() < (result + 1) * unit

  value.abs() / scale(zoom.power - 18)
}

pub spec fn is_estimate_at(estimate: F64, value: Int, zoom: Zoom) -> Bool {
  estimate.abs() * zoom.factor > 9e17 or is_near(estimate.abs() * zoom.factor, units(value, zoom))
}

// Of an estimate above 9e51, this only says that it has the right sign.
pub spec fn is_estimate(estimate: F64, value: Int) -> Bool {
  (if value < 0 { estimate <= 0.0 } else { estimate >= 0.0 })
    and every zoom: Zoom { is_estimate_at(estimate, value, zoom) }
}

pub spec fn estimates_token(estimate: F64, token: [u8]) -> Bool {
  opaque

  if is_number(token) { is_estimate(estimate, value_of(token)) } else { estimate.is_nan() }
}

// Whether an output's estimate may be judged against this one. NaN allows nothing.
pub spec fn is_target(estimate: F64, token: [u8]) -> Bool {
  opaque

  estimate.is_nan() or (estimates_token(estimate, token) and not is_whole(token))
}

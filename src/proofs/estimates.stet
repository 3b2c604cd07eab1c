part of estimates

// Whether two sizes are within a limit of each other, with room for their errors. If they have
// opposite signs, it's their sum that counts.
spec fn has_room(expected: F64, found: F64, is_opposite: Bool, limit: F64, room: F64) -> Bool {
  if is_opposite {
    (expected + found) * (1.0 + room) + room <= limit
  } else {
    expected * (1.0 + room) + room <= found + limit
      and found * (1.0 + room) + room <= expected + limit
  }
}

// The most that two values can differ by, given their sizes in whole units.
spec fn widest(wanted: Int, got: Int, is_opposite: Bool) -> Int {
  2 + if is_opposite { wanted + got } else { (wanted - got).abs() }
}

spec data Parts { whole: Int, fraction: Int }

spec fn Parts.count(self) -> Int { @whole * limb + @fraction }

spec fn Parts.are_near(self, size: F64) -> Bool { is_near_parts(size, @whole, @fraction) }

spec fn parts_of(value: Int, zoom: Zoom) -> Parts {
  claim result.count() == units(value, zoom)

  Parts { whole: units(value, zoom) / limb, fraction: units(value, zoom) % limb }
}

proof fn slack_leaves_room(expected: F64, found: F64, is_opposite: Bool, limit: F64) {
  require expected.abs() <= max_sure_size, 0.0 <= limit <= 5.0 * max_sure_size
  require (expected >= 0.0 and (if is_opposite { found <= 0.0 } else { found >= 0.0 }))
    or (expected <= 0.0 and (if is_opposite { found >= 0.0 } else { found <= 0.0 }))
  require (expected - found).abs() <= limit * (1.0 - slack) - slack * (expected.abs() + 1.0)
  claim found.abs() <= 1e51 and has_room(expected.abs(), found.abs(), is_opposite, limit, 4.5e-14)

  prove found.abs() <= 1e51
}

proof fn zoom_keeps_room(expected: F64, found: F64, is_opposite: Bool, limit: F64, factor: F64) {
  require 0.0 <= expected <= 1e51,
    0.0 <= found <= 1e51,
    0.0 <= limit <= 1e51,
    1e-34 <= factor <= 1.0
  require has_room(expected, found, is_opposite, limit, 4.5e-14)
  require factor == 1.0 or expected * factor >= 3.9 or limit * factor >= 3.9
  claim has_room(expected * factor, found * factor, is_opposite, limit * factor, 3e-14)
}

proof fn gap_within_absolute(
  high: F64,
  low: F64,
  limit: F64,
  larger: Parts,
  smaller: Parts,
  exact: Parts,
) {
  require larger.are_near(high), smaller.are_near(low), exact.are_near(limit)
  claim if high * (1.0 + 3e-14) + 3e-14 <= low + limit {
    larger.count() + 2 <= smaller.count() + exact.count()
  }

  claim if (high + low) * (1.0 + 3e-14) + 3e-14 <= limit {
    larger.count() + smaller.count() + 2 <= exact.count()
  }
}

proof fn gap_within_relative(
  expected: F64,
  found: F64,
  limit: F64,
  wanted: Parts,
  got: Parts,
  exact: Int,
) {
  most = exact * wanted.count()

  require wanted.are_near(expected), got.are_near(found), 0 <= exact <= 5 * limb
  require 0.0 <= limit <= (F64(exact) * 1e-18 * (1.0 + 4e-15) + 4e-15) * expected + 1e-16

  claim if expected * (1.0 + 3e-14) + 3e-14 <= found + limit {
    (wanted.count() - got.count() + 2) * limb <= most
  }

  claim if found * (1.0 + 3e-14) + 3e-14 <= expected + limit {
    (got.count() - wanted.count() + 2) * limb <= most
  }

  claim if (expected + found) * (1.0 + 3e-14) + 3e-14 <= limit {
    (wanted.count() + got.count() + 2) * limb <= most
  }
}

spec fn zoom_for(size: F64) -> Zoom {
  claim if 0.0 <= size <= 1e51 {
    size * result.factor <= 4.1e17 and (result is :usual or size * result.factor >= 3.9)
  }

  if size <= 4e17 { :usual } else if size <= 4e34 { :large } else { :huge }
}

proof fn fits_zoom(expected: F64, found: F64, is_opposite: Bool, limit: F64) {
  factor = zoom_for(if expected < limit { limit } else { expected }).factor

  require 0.0 <= expected <= 1e51, 0.0 <= found <= 1e51, 0.0 <= limit <= 1e51
  require has_room(expected, found, is_opposite, limit, 4.5e-14)

  claim expected * factor <= 9e17 and found * factor <= 9e17 and limit * factor <= 9e17
}

proof fn bounds_relative(relative: F64, exact: Parts, size: F64, factor: F64) {
  require 0.0 <= relative <= max_relative,
    exact.are_near(relative.abs() * 1.0),
    0.0 <= size <= 1e51,
    1e-34 <= factor <= 1.0
  claim 0 <= exact.count() <= 5 * limb
    and 0.0
      <= relative * size * factor
      <= (F64(exact.count()) * 1e-18 * (1.0 + 4e-15) + 4e-15) * (size * factor) + 1e-16

  prove 0 <= exact.count() <= 5 * limb
  prove relative * (1.0 + 1e-15) <= F64(exact.count()) * 1e-18 * (1.0 + 4e-15) + 4e-15
}

proof fn units_are_within(wanted: Int, got: Int, absolute: Int, relative: Int, zoom: Zoom) {
  error = widest(units(wanted, zoom), units(got, zoom), (wanted < 0) != (got < 0))

  require absolute >= 0, relative >= 0
  require error <= units(absolute, zoom)
    or error * limb <= units(relative, :usual) * units(wanted, zoom)

  claim plain_numbers.is_within(wanted, got, absolute, relative)

  unit = scale(zoom.power - 18)
  prove (got - wanted).abs() <= error * unit
  if error <= units(absolute, zoom) {} else {
    plain_numbers.scale_up(-18, 0)
    prove units(relative, :usual) * scale(-18) * (units(wanted, zoom) * unit)
      <= relative * wanted.abs()
    prove error * limb * (scale(-18) * unit)
      <= units(relative, :usual) * units(wanted, zoom) * (scale(-18) * unit)
    prove (got - wanted).abs() * scale(0) <= error * unit * scale(0)
  }
}

proof fn sure_means_within(margins: Margins, expected: F64, found: F64, wanted: Int, got: Int) {
  (absolute, relative) = (margins.tolerance.absolute.value(), margins.tolerance.relative.value())

  require is_estimate(expected, wanted),
    is_estimate(found, got),
    margins.surely_allow(expected, found)

  claim plain_numbers.is_within(wanted, got, absolute, relative)

  (size, is_opposite) = (expected.abs(), (wanted < 0) != (got < 0))
  limit = margins.limit(size)
  prove 0.0 <= limit <= 5.0 * max_sure_size
  slack_leaves_room(expected, found, is_opposite, limit)
  zoom = zoom_for(if size < limit { limit } else { size })
  factor = zoom.factor
  fits_zoom(size, found.abs(), is_opposite, limit)
  zoom_keeps_room(size, found.abs(), is_opposite, limit, factor)
  prove is_estimate_at(expected, wanted, zoom) and is_estimate_at(found, got, zoom)
  (wanted_parts, got_parts) = (parts_of(wanted, zoom), parts_of(got, zoom))
  if margins.relative * size > margins.absolute {
    prove is_estimate_at(margins.relative, relative, :usual)
    bounds_relative(margins.relative, parts_of(relative, :usual), size, factor)
    gap_within_relative(
      size * factor,
      found.abs() * factor,
      limit * factor,
      wanted_parts,
      got_parts,
      units(relative, :usual),
    )
  } else {
    prove is_estimate_at(margins.absolute, absolute, zoom)
    gap_within_absolute(
      size * factor,
      found.abs() * factor,
      limit * factor,
      wanted_parts,
      got_parts,
      parts_of(absolute, zoom),
    )
    gap_within_absolute(
      found.abs() * factor,
      size * factor,
      limit * factor,
      got_parts,
      wanted_parts,
      parts_of(absolute, zoom),
    )
  }

  units_are_within(wanted, got, absolute, relative, zoom)
}
